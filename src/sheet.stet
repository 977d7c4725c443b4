// Reads a CSV file that was saved from a spreadsheet.
import csv
import ./typed

// Something that the secretary has to correct in a file.
pub data Mistake { line: Size, message: Text }

pub data Row { line: Size, cells: List<Text> }

// The cells are tidied, and every row has as many as the header.
pub data Sheet { header: Row, rows: List<Row> }

pub fn Row.mistake(self, take message: Text) -> Mistake { Mistake { line: @line, message } }

pub fn Sheet.read(text: Str) -> Sheet {
  var rows = filled_rows(text) catch e {
    fail Mistake { line: e.line, message: "{e.kind.message()}" }
  }

  if rows.is_empty() { fail Mistake { line: 1, message: "the file is empty" } }
  header = rows.remove(0)
  for row in rows {
    if row.cells.size != header.cells.size {
      found = row.cells.size.with_noun("cell", "cells")
      fail row.mistake("this row has {found}, but the header has {header.cells.size}")
    }
  }

  Sheet { header, rows }
}

// Returns the position of the one column that has this heading.
pub fn Sheet.column(self, heading: Str) -> Size {
  keys = @header.cells.map(cell => typed.key(cell))
  wanted = typed.key(heading)
  at = keys.find(wanted) else fail @header.mistake("there's no column called \"{heading}\"")
  if keys[at + 1..].has(wanted) { fail @header.mistake("two columns are called \"{heading}\"") }
  at
}

fn filled_rows(text: Str) -> List<Row> {
  var reader = csv.reader(text, csv.guess_separator(text)), rows = List<Row>()
  while reader.next() {
    cells = reader.row.map(cell => typed.tidy(cell))
    if cells.any(cell => not typed.is_blank(cell)) { rows.push(Row { line: reader.line, cells }) }
  }

  rows
}
