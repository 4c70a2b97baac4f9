// Decides when two names are the same child's.
import unicode

const dot_above = '\u{307}'

// Names match if their keys are equal. Case doesn't matter, but accents do. Turkish pairs I with ı
// and İ with i, where other languages pair I with i, so those four count as one letter.
pub fn key(name: Str) -> Text {
  folded = unicode.name_key(name)
  if folded.is_ascii() { return folded }

  // In NFD, İ is an i and a dot, though an accent that goes below may come between them.
  var plain = "", is_on_i = false
  for char in unicode.nfd(folded).replace("ı", "i").chars {
    if unicode.category(char) is not :nonspacing_mark { is_on_i = char == 'i' }
    if not (is_on_i and char == dot_above) { plain.push_char(char) }
  }

  plain
}
