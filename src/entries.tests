import ./samples { Line }

const fifth_of_march = time.Date { year: 2019, month: 3, day: 5 }

test "the ways to write a mark" {
  line = each("Ann,2019-03-05,104.5", " Ann , 5 Mar 2019 , 104.5 cm", "Ann\t5 march 2019\t104.5")
  expect parse_line(line, :cm)
    == :mark(Mark { name: "Ann", date: fifth_of_march, height: 1_045_000 })
}

expect parse_line("Ann, 2019-03-05, Born", :cm)
  == :birth(Birth { name: "Ann", date: fifth_of_march })

expect parse_line("Ann, 2019-03-05", :cm) == :unreadable(:wrong_shape)
expect parse_line("Ann, 2019-03-05, 104,5", :cm) == :unreadable(:wrong_shape)
expect parse_line(", 2019-03-05, 104", :cm) == :unreadable(:no_name)
expect parse_line("Ann, 2019-03-05, smudged", :cm) == :unreadable(:bad_height)

test "three cells read back, however they're joined" (written: [Text; 3]) {
  joint = each("\t", " \t ", ",", ", ", ",\t", ", \t", "\t, ", ",\t\t")

  // A cell can hold any text but its own separator.
  row = written.map(text => {
    inside = text.replace("\t", " ")
    if joint.has(',') { "({inside.replace(",", " ")})" } else { "({inside})" }
  })

  expect cells(row.join(joint)).map(cell => copy cell) == row
}

test "dates that are unclear or don't exist" {
  expect parse_date(each("5/3/2019", "2019-02-29", "31 Apr 2019", "5 Ma 2019", "5 Mar 19")) is none
}

test "only blank lines, comments and headings are passed over" {
  text = "\u{feff}Name,Date,Height\r\n\r\n# the left side\r\nAnn, 2019-03-05, 104\r\nsmudge"
  expect parse(text, :cm).map(entry => entry.line) == [4, 5]
}

test "a line that only looks like a comment or a heading is an entry" {
  line =
    each("Ann #2, 2019-03-05, 104", "Name, 2019-03-05, 104", "name, date", "name, date, height, 9")
  expect parse(line, :cm).map(entry => entry.text) == [line]
}

test "a child's lines are entries, whatever they're called" {
  name = "{Char(u8(each(33..127)))}{each("2", "Ann", "2 Ann")}"
  (separator, value) = (each(", ", ",", "\t"), each("born", "104", "smudged"))
  line = [name, "2019-03-05", value].join(separator)
  expect parse(line, :cm).map(entry => entry.text) == [line]
}

test "comments of every usual shape are passed over" {
  expect parse(
    each("#", "#left side", "#-----", "## Left, by the fridge", "# Ann, 2019-03-05, 104"),
    :cm,
  ).is_empty()
}

test "a comment ends with its line, whichever way lines end" {
  ending = each("\n", "\r\n", "\r", "\u{2028}", "\u{2029}", "\u{b}")
  text = "# the left side{ending}Ann, 2019-03-05, 104{ending}{ending}smudge{ending}"
  expect parse(text, :cm).map(entry => "{entry.line} {entry.text}")
    == ["2 Ann, 2019-03-05, 104", "4 smudge"]
}

test "a comment hides just what Unicode puts on its line" {
  for code in 0..0x3100 {
    char = Char.of(u32(code)) else panic("the surrogates come later")

    // Any whitespace that doesn't move along the line starts a new one.
    ends_line = char.is_space() and char != '\t' and unicode.category(char) is not :space_separator
    entries = parse("# the left side{char}Ann, 2019-03-05, 104", :cm)
    expect (code, entries.map(entry => entry.line)) == (code, if ends_line { [2] } else { [] })
  }
}

test "two lists that are joined say what they said apart" (first: List<Line>, second: List<Line>) {
  start = each("", "\u{feff}")
  files = [first, second].map(lines => "{start}{samples.list_of(lines)}")
  expect parse(files.join(""), :cm).map(entry => entry.content)
    == files.flat_map(file => parse(file, :cm).map(entry => entry.content))
}

test "any text can be read" (text: Text, units: Units) {
  lone_endings = text.char_list()
      .count(char => char is '\u{b}'..='\r' | '\u{85}' | '\u{2028}' | '\u{2029}')
    - text.count("\r\n")
  expect parse(text, units).size <= text.lines().size + lone_endings
}
