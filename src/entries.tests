import ./samples { Line }

const fifth_of_march = time.Date { year: 2019, month: 3, day: 5 }

test "the ways to write a mark" {
  line = each("Ann,2019-03-05,104.5", " Ann , 5 Mar 2019 , 104.5 cm", "Ann\t5 march 2019\t104.5")
  expect parse_line(line, :cm)
    == :mark(Mark { name: "Ann", date: :on(fifth_of_march), height: 1_045_000 })
}

expect parse_line("Ann, 2019-03-05, Born", :cm)
  == :birth(Birth { name: "Ann", date: fifth_of_march })

test "a birth needs a full date" {
  date = each("Mar 2019", "2019-03", "2019", "age 0", "1st birthday", "5/3/2019")
  expect parse_line("Ann, {date}, born", :cm) == :unreadable(:bad_birth)
}

expect parse_line("Ann, Mar 19, smudged", :cm) == :unreadable(:bad_date)
expect parse_line("Ann, 2019-03-05", :cm) == :unreadable(:wrong_shape)
expect parse_line("Ann, 2019-03-05, 104,5", :cm) == :unreadable(:wrong_shape)
expect parse_line(", 2019-03-05, 104", :cm) == :unreadable(:no_name)
expect parse_line("Ann, 2019-03-05, smudged", :cm) == :unreadable(:bad_height)

// The height in micrometers of a mark that's written like this, or why it can't be used.
fn reading_of(height: Str, units: Units) -> Text {
  match parse_line("Ann, 2019-03-05, {height}", units) {
    :mark(mark) => "{mark.height}"
    :unreadable(flaw) => flaw.message
    :birth(_) => panic("a height isn't a birth")
  }
}

// Every eighth of an inch up to two feet, as a decimal and as a fraction, with how many it is.
fn written_inches() -> List<(Text, Int)> {
  var written = List<(Text, Int)>()
  for eighths in 0..=24 * 8 {
    written.push(("{F64(eighths) / 8.0}", eighths))
    written.push(("{eighths / 8} {eighths % 8}/8", eighths))
  }

  written
}

const use_whole_feet =
  "feet must be a whole number, with under 12 inches after them: write it as 5 ft 4 in"

test "feet are used just if they're whole, with under 12 inches" (feet: u8, units: Units) {
  decimals = each("", ".", ".0", ".4", ".11")
  (foot_sign, inch_sign) = each((" ft ", " in"), ("FEET", "inches"), ("'", "\""), ("’ ", ""))
  inches = written_inches().map(((number, eighths)) => ("{number}{inch_sign}", eighths))
  for (after, eighths) in inches + [("", 0)] {
    text = "{feet}{decimals}{foot_sign}{after}"
    micrometers = Int(feet) * 304_800 + eighths * 3_175
    is_proper = decimals.is_empty() and eighths < 12 * 8
    expect (text, reading_of(text, units))
      == (text, if is_proper { "{micrometers}" } else { use_whole_feet })
  }
}

test "it's what the inches come to that counts" {
  expect reading_of("3 ft 11.99999 in", :cm) == "1219200"
  expect reading_of(each("3 ft 11.5 1/2 in", "3 ft 11.7 3/10", "3 ft 012"), :cm) == use_whole_feet
}

test "feet with anything but inches after them can't be read, whole or not" (number: u8) {
  feet = each("4 ft ", "4.4 ft ", "4'", "0 feet ")
  ending = each(" cm", "CM", " mm", " m", ".5 cm", " 1/2 m", " ft", " hands")
  expect reading_of("{feet}{number}{ending}", each(Units.all)) == Flaw.bad_height.message
}

test "a dot straight after the feet can't be read, though inches may begin with one" {
  feet = each("4 ft", "4FT", "4.4 ft", "4 feet", "4FEET", "4'", "4’", "4.4'")
  height = "{feet}.{each("2 in", "2", "25\"", "2”", "5 1/4 in", " 2 in", "")}"
  expect reading_of(height, each(Units.all)) == Flaw.bad_height.message
  expect reading_of(each("4 ft .2 in", "4 ft 0.2 in", "4 feet .2 in", "4' .2\""), :cm) == "1224280"
}

test "feet that are out of range can't be read, whole or not" {
  expect reading_of(each("9999 ft", "9999.5 ft", "3 ft 99999 in"), :cm) == Flaw.bad_height.message
}

test "three cells read back, however they're joined" (written: [Text; 3]) {
  joint = each("\t", " \t ", ",", ", ", ",\t", ", \t", "\t, ", ",\t\t")

  // A cell can hold any text but its own separator.
  row = written.map(text => {
    inside = text.replace("\t", " ")
    if joint.has(',') { "({inside.replace(",", " ")})" } else { "({inside})" }
  })

  expect cells(row.join(joint)).map(cell => copy cell) == row
}

test "only blank lines, comments and headings are passed over" {
  text = "\u{feff}Name,Date,Height\r\n\r\n# the left side\r\nAnn, 2019-03-05, 104\r\nsmudge"
  expect parse(text, :cm).map(entry => entry.line) == [4, 5]
}

test "a line that only looks like a comment or a heading is an entry" {
  line =
    each("Ann #2, 2019-03-05, 104", "Name, 2019-03-05, 104", "name, date", "name, date, height, 9")
  expect parse(line, :cm).map(entry => entry.text) == [line]
}

test "a child's lines are entries, whatever they're called" {
  name = "{Char(u8(each(33..127)))}{each("2", "Ann", "2 Ann")}"
  (separator, value) = (each(", ", ",", "\t"), each("born", "104", "smudged"))
  line = [name, "2019-03-05", value].join(separator)
  expect parse(line, :cm).map(entry => entry.text) == [line]
}

test "comments of every usual shape are passed over" {
  expect parse(
    each("#", "#left side", "#-----", "## Left, by the fridge", "# Ann, 2019-03-05, 104"),
    :cm,
  ).is_empty()
}

test "a comment ends with its line, whichever way lines end" {
  ending = each("\n", "\r\n", "\r", "\u{2028}", "\u{2029}", "\u{b}")
  text = "# the left side{ending}Ann, 2019-03-05, 104{ending}{ending}smudge{ending}"
  expect parse(text, :cm).map(entry => "{entry.line} {entry.text}")
    == ["2 Ann, 2019-03-05, 104", "4 smudge"]
}

test "a comment hides just what Unicode puts on its line" {
  for code in 0..0x3100 {
    char = Char.of(u32(code)) else panic("the surrogates come later")

    // Any whitespace that doesn't move along the line starts a new one.
    ends_line = char.is_space() and char != '\t' and unicode.category(char) is not :space_separator
    entries = parse("# the left side{char}Ann, 2019-03-05, 104", :cm)
    expect (code, entries.map(entry => entry.line)) == (code, if ends_line { [2] } else { [] })
  }
}

test "two lists that are joined say what they said apart" (first: List<Line>, second: List<Line>) {
  start = each("", "\u{feff}")
  files = [first, second].map(lines => "{start}{samples.list_of(lines)}")
  expect parse(files.join(""), :cm).map(entry => entry.content)
    == files.flat_map(file => parse(file, :cm).map(entry => entry.content))
}

test "any text can be read" (text: Text, units: Units) {
  lone_endings = text.char_list()
      .count(char => char is '\u{b}'..='\r' | '\u{85}' | '\u{2028}' | '\u{2029}')
    - text.count("\r\n")
  expect parse(text, units).size <= text.lines().size + lone_endings
}
