test "a spreadsheet's byte-order mark, semicolons, line endings and blank rows are accepted" {
  sheet = Sheet.read("\u{feff}Name;Region\r\n;\r\n\r\n\"Adel, Mona\"; Cairo \r\n")
  expect sheet.column("name") == 0 and sheet.column("REGION") == 1
  expect sheet.rows == [Row { line: 4, cells: ["Adel, Mona", "Cairo"] }]
}

expect Sheet.read("\n") fails Mistake { line: 1, message: "the file is empty" }

expect Sheet.read("a,b\n1,2\n3\n") fails Mistake {
  line: 3,
  message: "this row has 1 cell, but the header has 2",
}

expect Sheet.read("a,b\n1,\"2\n") fails Mistake { line: 2, message: "a quote isn't closed" }

expect Sheet.read("a,b\n").column("c") fails Mistake {
  line: 1,
  message: "there's no column called \"c\"",
}

expect Sheet.read("a,A\n").column("a") fails Mistake {
  line: 1,
  message: "two columns are called \"a\"",
}
