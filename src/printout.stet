// Lays out the report's sections. Their words may come from the parent's list, so this is also
// where they're all made safe to show in a terminal.
import printf

// One line of a section, or for a doubt, two.
pub type Item =
  | plain(words: Text)                           // at the margin, as a heading is
  | indented(words: Text)                        // under a heading
  | cited(line: Int, words: Text)                // after the number of a line of the list
  | doubt(line: Int, words: Text, remark: Text)  // the same, with a remark below

// It ends with a line break.
pub fn Item.printed(self) -> Text {
  // A doubt has its line's number and its remark.
  claim if self is :doubt(line, _, remark) {
    result.starts_with("  line {line}: ") and result.ends_with("\n    {safe(remark)}\n")
  }

  match self {
    :plain(words) => "{safe(words)}\n"
    :indented(words) => "  {safe(words)}\n"
    :cited(line, words) => "  line {line}: {safe(words)}\n"
    :doubt(line, words, remark) => {
      // With both parts ready, the result is allocated once, which shows on a long list.
      (quoted, below) = (safe(words), safe(remark))
      "  line {line}: {quoted}\n    {below}\n"
    }
  }
}

fn safe(words: Str) -> Text { printf.replace_control_chars(words) }

// Adds any heading, and an item for each row, with a blank line after the section before. A section
// with no rows is left out. Each item is printed as it's made, since a list may have very many.
pub fn with_section<T>(
  take report: Text,
  heading: Str?,
  rows: [T],
  item_of: fn(T) -> Item,
) -> Text {
  claim result.starts_with(old report)
  claim every row in rows { result.contains(item_of(row).printed()) }

  if rows.is_empty() { return report }
  var longer = report
  if not longer.is_empty() { longer.add("\n") }
  if heading is some(words) { longer.add(Item.plain(words).printed()) }
  for row in rows { longer.add(item_of(row).printed()) }
  longer
}
