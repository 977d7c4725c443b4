test "a spreadsheet's byte-order mark, semicolons, line endings and blank rows are accepted" {
  sheet = Sheet.read("\u{feff}Name;Region\r\n;\r\n\r\n\"Adel, Mona\"; Cairo \r\n")
  expect sheet.column("name") == 0 and sheet.column("REGION") == 1
  expect sheet.rows == [Row { line: 4, cells: ["Adel, Mona", "Cairo"] }]
}

expect Sheet.read("\n") fails Mistake { line: 1, message: "the file is empty" }

expect Sheet.read("a,b\n1,2\n3\n") fails Mistake {
  line: 3,
  message: "this row has 1 cell, but the header has 2",
}

expect Sheet.read("a,b\n1,\"2\n") fails Mistake { line: 2, message: "a quote isn't closed" }

expect Sheet.read("a,b\n").column("c") fails Mistake {
  line: 1,
  message: "there's no column called \"c\"",
}

expect Sheet.read("a,A\n").column("a") fails Mistake {
  line: 1,
  message: "two columns are called \"a\"",
}

test "a cell that spans lines is refused at the start of its row, wherever it is" {
  var rows: List<List<Text>> = [["a", "b", ""], ["1", `"2"`, "3"], ["", "", ""], ["4", "5", "6"]]
  (row, column) = (each(0..4), each(0..3))
  line_break = each("\n", "\r\n", "\r")
  rows[row][column] = each("\"{line_break}\"", "\"x{line_break}{line_break}y\"")

  (separator, ending) = (each(",", ";", "\t", "|"), each("\n", "\r\n"))
  file = ending + rows.map(cells => cells.join(separator)).join(ending)
  expect spanning_line(file) == row + 2
}

test "the first ditto mark is reported, whatever quotes come after it" {
  later = each("x", `"`, `" `, `"x y"`, `x"`)
  file = "a,b\n1,\"\n2,{later}\n3,{each("x", `"`)}\n"
  expect spanning_line(file.replace(",", each(",", ";", "\t", "|"))) == 2
}

fn spanning_line(file: Str) -> Size? {
  _ = Sheet.read(file) catch mistake {
    if mistake.message.contains("spans lines") { return mistake.line }
  }

  none
}

test "tabs inside quoted cells aren't taken for separators" {
  expect Sheet.read("\"name\",\"\tregion\"\n\"Mona\",\"\tCairo\"\n").rows
    == [Row { line: 2, cells: ["Mona", "Cairo"] }]
}

test "a quoted cell may hold any of the separators, even in the header" {
  (separator, inside) = (each(",", ";", "\t", "|"), each(",", ";", "\t", "|"))
  var cells: List<Text> = ["a", "b", "c"]
  (at, quotes_all) = (each(0..3), each(false, true))
  cells[at] += "{inside}x".repeat(each(1, 2, 5))
  line = cells
    .map(cell => if quotes_all or cell.size > 1 { "\"{cell}\"" } else { copy cell })
    .join(separator)
  sheet = Sheet.read("{separator}\n{line}\n{line}\n")
  expect sheet.rows == [Row { line: 3, cells: cells.map(cell => cell.replace("\t", " ")) }]
}

test "a stray quote in the header spans lines with any separator" {
  expect spanning_line("a,\"\n1,2\n".replace(",", each(",", ";", "\t", "|"))) == 1
}

test "a ditto mark doesn't turn the commas in later quoted cells into separators" {
  file = "region|note|name\nCairo|\"|V0\nCairo|\"a, b\"|V1\nCairo|\"a, b\"|V2\nCairo||V3"
  expect spanning_line(file.replace("|", each(",", ";", "\t", "|"))) == 2
}
