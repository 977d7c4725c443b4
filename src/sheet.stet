// Reads a CSV file that was saved from a spreadsheet.
import csv
import unicode
import ./typed

// Something that the secretary has to correct in a file.
pub data Mistake { line: Size, message: Text }

pub data Row { line: Size, cells: List<Text> }

// The cells are tidied.
pub data Sheet { header: Row, rows: List<Row> }

pub fn Row.mistake(self, take message: Text) -> Mistake { Mistake { line: @line, message } }

// A ragged sheet may lack the column, or this row may end before it.
pub fn Row.cell_or_blank(self, column: Int?) -> Str {
  if column is some(at) and @cells.get(at) is some(cell) { cell } else { "" }
}

// Every row has to have as many cells as the header.
pub fn Sheet.read(text: Str) -> Sheet {
  sheet = Sheet.read_ragged(text)
  for row in sheet.rows {
    if sheet.wrong_size(row) is some(fault) { fail row.mistake(fault) }
  }

  sheet
}

// The rows may be of any size.
pub fn Sheet.read_ragged(text: Str) -> Sheet {
  var rows = filled_rows(text)
  if rows.is_empty() { fail Mistake { line: 1, message: "the file is empty" } }
  header = rows.remove(0)
  Sheet { header, rows }
}

pub fn Sheet.wrong_size(self, row: Row) -> Text? {
  if row.cells.size == @header.cells.size { return none }
  found = row.cells.size.with_noun("cell", "cells")
  "this row has {found}, but the header has {@header.cells.size}"
}

// Returns the position of the one column that has this heading.
pub fn Sheet.column(self, heading: Str) -> Size {
  claim if succeeds {
    result < @header.cells.size and every at, cell in @header.cells {
      (typed.key(cell) == typed.key(heading)) == (at == result)
    }
  }

  at = @find_column(heading) else fail @header.mistake("there's no column called \"{heading}\"")
  wanted = typed.key(heading)
  if @header.cells[at + 1..].any(cell => typed.key(cell) == wanted) {
    fail @header.mistake("two columns are called \"{heading}\"")
  }

  at
}

// Fails unless just one column has this heading.
pub fn Sheet.check_column(self, heading: Str) { _ = @column(heading) }

// Returns the position of the first column that has this heading.
pub fn Sheet.find_column(self, heading: Str) -> Size? {
  wanted = typed.key(heading)
  @header.cells.find_where(cell => typed.key(cell) == wanted)
}

// Returns the headings of the other columns, apart from blank ones.
pub fn Sheet.headings_except(self, columns: [Size]) -> List<Text> {
  claim every at, heading in @header.cells {
    columns.has(at) or typed.is_blank(heading) or result.has(heading)
  }

  var headings = List<Text>()
  for at, heading in @header.cells {
    if not columns.has(at) and not typed.is_blank(heading) { headings.push(heading) }
  }

  headings
}

// Each line is parsed by itself, so that no stray quote can join two rows.
fn filled_rows(text: Str) -> List<Row> {
  (lines, separator) = (text.lines(), find_separator(text))
  var rows = List<Row>()
  for at, written in lines {
    line = at + 1
    var reader = csv.reader_with_blank_lines(written, separator)
    _ = reader.next() catch e {
      if e.kind is :unclosed_quote and line < lines.size { fail spans_lines(line) }
      fail Mistake { line, message: "{e.kind.message()}" }
    }

    // `lines` doesn't split at a lone CR, though an editor does.
    if reader.row.any(cell => cell.has('\r')) { fail spans_lines(line) }
    cells = reader.row.map(cell => typed.tidy(cell))
    if cells.any(cell => not typed.is_blank(cell)) { rows.push(Row { line, cells }) }
  }

  rows
}

// Quotes can mislead the library's guess, so it gives way if only another separator fits the
// header.
fn find_separator(text: Str) -> csv.Separator {
  guess = csv.guess_separator(text)
  lines = text.lines()
  header = lines.first_where(line => line.chars.any(unicode.is_letter)) else return guess
  candidates: List<csv.Separator> = [guess, ',', ';', '\t', '|']
  candidates.first_where(separator => fits_header(header, separator)) else guess
}

// It splits the line into headings, and leaves no quote in the middle of one.
fn fits_header(line: Str, separator: csv.Separator) -> Bool {
  rows = csv.rows(line, separator) catch e { return e.kind is :unclosed_quote }
  rows.any(cells => cells.count(cell => not typed.is_blank(cell)) > 1)
}

fn spans_lines(line: Size) -> Mistake {
  message = `a quote isn't closed on this line, so a cell spans lines. Look for a stray "`
  Mistake { line, message }
}
