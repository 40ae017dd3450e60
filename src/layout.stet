// Lays out text for a plain terminal.
import unicode
import unicode/wrapping

const line_width = 78
const bar_width = 20

pub fn paragraph(text: Str) -> Text {
  wrapping.at_spaces(text, F64(line_width), word => F64(word.size)).join("\n")
}

pub fn row(cells: [Str]) -> List<Text> { cells.map(cell => "{cell}") }

// Lines up the rows' cells in indented columns.
pub fn columns(rows: [List<Text>], alignments: [unicode.Align] = []) -> Text {
  unicode.format_table(rows, alignments).lines().map(line => "  {line}").join("\n")
}

// Joins items as in "a, b and c".
pub fn in_words(items: [Text]) -> Text {
  last = items.last() else return ""
  if items.size == 1 { last } else { "{items[..items.size - 1].join(", ")} and {last}" }
}

pub fn rounded_percent(part: Int, whole: Int) -> Int {
  require whole > 0

  (200 * part + whole) / (2 * whole)
}

// Rounds to the nearest percent, but never shows something as nothing, or a part as the whole.
pub fn percent(part: Int, whole: Int) -> Text {
  rounded = rounded_percent(part, whole)
  if rounded == 0 and part > 0 { return "<1%" }
  if rounded == 100 and part < whole { ">99%" } else { "{rounded}%" }
}

pub fn bar(part: Int, whole: Int) -> Text {
  "#".repeat((2 * bar_width * part + whole) / (2 * whole))
}

expect [0, 1, 5, 994, 999, 1_000].map(it => percent(it, 1_000))
  == ["0%", "<1%", "1%", "99%", ">99%", "100%"]

expect columns([["a", "b"], ["ccc", "d"]]) == "  a    b\n  ccc  d"
expect in_words(["a"]) == "a" and in_words(["a", "b", "c"]) == "a, b and c"
