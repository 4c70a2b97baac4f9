// Lays out the report's sections. Their words may come from the parent's list, so this is also
// where they're all made safe to show in a terminal.
import printf

// A section is a list of these.
pub type Item =
  | plain(words: Text)                           // at the margin, as a heading is
  | indented(words: Text)                        // under a heading
  | cited(line: Int, words: Text)                // after the number of a line of the list
  | doubt(line: Int, words: Text, remark: Text)  // the same, with a remark below

// It ends with a line break.
pub fn Item.printed(self) -> Text {
  // A doubt has its line's number and its remark.
  claim if self is :doubt(line, _, remark) {
    result.starts_with("  line {line}: ") and result.ends_with("\n    {safe(remark)}\n")
  }

  match self {
    :plain(words) => "{safe(words)}\n"
    :indented(words) => "  {safe(words)}\n"
    :cited(line, words) => "  line {line}: {safe(words)}\n"
    :doubt(line, words, remark) => {
      // With both parts ready, the result is allocated once, which shows on a long list.
      (quoted, below) = (safe(words), safe(remark))
      "  line {line}: {quoted}\n    {below}\n"
    }
  }
}

fn safe(words: Str) -> Text { printf.replace_control_chars(words) }

// Sections have a blank line between them, and one that's empty is left out.
pub fn with_section(take report: Text, section: [Item]) -> Text {
  claim result.starts_with(old report)
  claim every item in section { result.contains(item.printed()) }

  var longer = report
  if not longer.is_empty() and not section.is_empty() { longer.add("\n") }
  for item in section { longer.add(item.printed()) }
  longer
}
