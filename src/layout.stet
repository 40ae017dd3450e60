// Lays out text for a plain terminal.
import unicode

// Lines up the rows' cells in indented columns.
pub fn columns(rows: [List<Text>], alignments: [unicode.Align] = []) -> Text {
  unicode.format_table(rows, alignments).lines().map(line => "  {line}").join("\n")
}

expect columns([["a", "b"], ["ccc", "d"]]) == "  a    b\n  ccc  d"
