// Reads a CSV file that was saved from a spreadsheet.
import csv
import unicode
import ./typed

// Something that the secretary has to correct in a file.
pub data Mistake { line: Size, message: Text }

pub data Row { line: Size, cells: List<Text> }

// The cells are tidied, and every row has as many as the header.
pub data Sheet { header: Row, rows: List<Row> }

pub fn Row.mistake(self, take message: Text) -> Mistake { Mistake { line: @line, message } }

// `explain` is given the header and a row of another size, and may add to that row's message.
pub fn Sheet.read(text: Str, explain: fn(Row, Row) -> Text? = no_explanation) -> Sheet {
  var rows = filled_rows(text)
  if rows.is_empty() { fail Mistake { line: 1, message: "the file is empty" } }
  header = rows.remove(0)
  for row in rows {
    if row.cells.size != header.cells.size {
      found = row.cells.size.with_noun("cell", "cells")
      cause = explain(header, row).map(explanation => ": {explanation}") else ""
      fail row.mistake("this row has {found}, but the header has {header.cells.size}{cause}")
    }
  }

  Sheet { header, rows }
}

pub fn no_explanation(_header: Row, _row: Row) -> Text? { none }

// Returns the position of the one column that has this heading.
pub fn Sheet.column(self, heading: Str) -> Size {
  claim if succeeds {
    result < @header.cells.size and every at, cell in @header.cells {
      (typed.key(cell) == typed.key(heading)) == (at == result)
    }
  }

  keys = @header.cells.map(cell => typed.key(cell))
  wanted = typed.key(heading)
  at = keys.find(wanted) else fail @header.mistake("there's no column called \"{heading}\"")
  if keys[at + 1..].has(wanted) { fail @header.mistake("two columns are called \"{heading}\"") }
  at
}

// Returns the headings of the other columns, apart from blank ones.
pub fn Sheet.headings_except(self, columns: [Size]) -> List<Text> {
  claim every at, heading in @header.cells {
    columns.has(at) or typed.is_blank(heading) or result.has(heading)
  }

  var headings = List<Text>()
  for at, heading in @header.cells {
    if not columns.has(at) and not typed.is_blank(heading) { headings.push(heading) }
  }

  headings
}

// Each line is parsed by itself, so that no stray quote can join two rows.
fn filled_rows(text: Str) -> List<Row> {
  (lines, separator) = (text.lines(), find_separator(text))
  var rows = List<Row>()
  for at, written in lines {
    line = at + 1
    var reader = csv.reader_with_blank_lines(written, separator)
    _ = reader.next() catch e {
      if e.kind is :unclosed_quote and line < lines.size { fail spans_lines(line) }
      fail Mistake { line, message: "{e.kind.message()}" }
    }

    // `lines` doesn't split at a lone CR, though an editor does.
    if reader.row.any(cell => cell.has('\r')) { fail spans_lines(line) }
    cells = reader.row.map(cell => typed.tidy(cell))
    if cells.any(cell => not typed.is_blank(cell)) { rows.push(Row { line, cells }) }
  }

  rows
}

// Quotes can mislead the library's guess, so it gives way if only another separator fits the
// header.
fn find_separator(text: Str) -> csv.Separator {
  guess = csv.guess_separator(text)
  lines = text.lines()
  header = lines.first_where(line => line.chars.any(unicode.is_letter)) else return guess
  candidates: List<csv.Separator> = [guess, ',', ';', '\t', '|']
  candidates.first_where(separator => fits_header(header, separator)) else guess
}

// It splits the line into headings, and leaves no quote in the middle of one.
fn fits_header(line: Str, separator: csv.Separator) -> Bool {
  rows = csv.rows(line, separator) catch e { return e.kind is :unclosed_quote }
  rows.any(cells => cells.count(cell => not typed.is_blank(cell)) > 1)
}

fn spans_lines(line: Size) -> Mistake {
  message = `a quote isn't closed on this line, so a cell spans lines. Look for a stray "`
  Mistake { line, message }
}
