fn with_items(report: Str, heading: Str?, items: [Item]) -> Text {
  with_section(report, heading, items, item => item)
}

test "sections have one blank line between them, and an empty one leaves no trace" {
  first = with_items(with_items("", "Z:", []), "A:", [:indented("b"), :cited(3, "c")])
  expect with_items(with_items(first, "Z:", []), none, [:doubt(4, "d", "e")])
    == "A:\n  b\n  line 3: c\n\n  line 4: d\n    e\n"
}

test "no words can add a line or a control character" (words: Text) {
  risky = "{words}\n\t\u{1b}\u{202e}"
  items: List<Item> = [:plain(risky), :indented(risky), :cited(1, risky), :doubt(2, risky, risky)]
  expect with_items("", risky, items).char_list().filter(char => char.is_unsafe_to_print())
    == List.filled(6, '\n')
}
