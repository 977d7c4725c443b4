// Lines up a report's columns, and keeps them in order beside Arabic.
import unicode

// `unicode.format_table` won't do, since it drops the marks. Every row has the same number of
// cells, and any columns past the end of `alignments` are aligned left.
pub fn format_table(rows: [List<Text>], alignments: [unicode.Align]) -> Text {
  var widths = List.filled(rows[0].size, 0), text = ""
  for row in rows {
    for at, cell in row { widths[at] = max(widths[at], unicode.display_width(cell)) }
  }

  for row in rows {
    var line = ""
    for at, cell in row {
      padding = " ".repeat(widths[at] - unicode.display_width(cell))
      shown = marked(cell)
      line.add(
        if alignments.get(at) == :right { "{padding}{shown}  " } else { "{shown}{padding}  " }
      )
    }

    text.add("{line.trim_end()}\n")
  }

  text
}

// Without left-to-right marks around it, an Arabic cell draws its neighbors into its own direction.
fn marked(cell: Str) -> Text {
  if cell.chars.any(is_arabic) { "\u{200e}{cell}\u{200e}" } else { cell }
}

fn is_arabic(c: Char) -> Bool {
  c is '\u{600}'..='\u{8ff}' | '\u{fb50}'..='\u{fdff}' | '\u{fe70}'..='\u{fefc}'
}
