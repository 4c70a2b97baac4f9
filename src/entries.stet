// Reads the parent's list. Each line is `name, date, height` or `name, date, born`.
import time
import unicode
import ./dates { MarkDate }
import ./heights { Height, Units }

// A line that isn't blank, a comment or the column headings. `line` counts from 1.
pub data Entry { line: Int, text: Text, content: Content }

pub type Content = birth(Birth) | mark(Mark) | unreadable(Flaw)

pub data Birth { name: Text, date: time.Date }
pub data Mark { name: Text, date: MarkDate, height: Height }

pub table Flaw | message: Str {
  wrong_shape  | "expected a name, a date and a height, with commas between them"
  no_name      | "there's no name"
  hash_in_name | "a name can't start with #: leave it off, or put a space after it to make a comment"
  bad_birth    | "can't read the date: write a real one, as 2019-03-05 or 5 Mar 2019"
  bad_date     | "can't read the date: write it as 2019-03-05, 5 Mar 2019, Mar 2019 or age 5"
  bad_height   | "can't read the height: write it as 104.5 cm, 41 1/8 in or 3 ft 5 in"
  bad_feet     | "feet must be a whole number, with under 12 inches after them: write it as 5 ft 4 in"
}

// A line that can't be read is still an entry, so that the report can list it.
pub fn parse(text: Str, units: Units) -> List<Entry> {
  // Each line is passed over or has an entry, with that line's number, words and meaning.
  claim every index, line in lines_of(text) {
    is_passed_over(line) or any entry in result { is_entry_for(entry, index + 1, line, units) }
  }

  // No entry is made up or repeated.
  claim every entry in result {
    1 <= entry.line <= lines_of(text).size and not is_passed_over(lines_of(text)[entry.line - 1])
  }

  claim every at in 1..result.size { result[at - 1].line < result[at].line }

  var entries = List<Entry>()
  for index, line in lines_of(text) {
    is_comment = line.starts_with("#") and not may_be_mark(line)
    if line.is_empty() or is_comment or is_heading(line) { continue }
    entries.push(Entry { line: index + 1, text: line, content: parse_line(line, units) })
  }

  entries
}

spec fn is_passed_over(line: Text) -> Bool {
  line.is_empty() or (line.starts_with("#") and not may_be_mark(line)) or is_heading(line)
}

spec fn is_entry_for(entry: Entry, number: Int, line: Text, units: Units) -> Bool {
  entry.line == number and entry.text == line and entry.content == parse_line(line, units)
}

// Unicode's line endings, apart from LF. Spreadsheets, note apps and word processors use them, and
// if one were left out, a comment would hide all the marks after it. CR LF has to come before CR.
const line_endings = ["\r\n", "\r", "\u{b}", "\u{c}", "\u{85}", "\u{2028}", "\u{2029}"]

fn lines_of(text: Str) -> List<Text> {
  var plain: Text = text
  for ending in line_endings { plain = plain.replace(ending, "\n") }

  // Any line may begin with a byte-order mark, if several files were joined.
  plain.lines().map(line => copy unicode.trim(line.trim_prefix("\u{feff}")))
}

// Cells that are pasted from a spreadsheet have tabs between them, and may have commas inside. A
// tab that's next to a comma is only there to line up the columns.
fn cells(line: Str) -> List<Str> {
  pasted = line.split('\t').map(cell => unicode.trim(cell))
  is_row = pasted.size == 3 and not pasted.any(cell => cell.starts_with(",") or cell.ends_with(","))
  if is_row or not line.has(',') { pasted } else { line.split(',').map(cell => unicode.trim(cell)) }
}

// `#2, 2019-03-05, 104` may be a second child's mark, or one that was struck out. So it's neither
// used nor passed over.
fn may_be_mark(line: Str) -> Bool {
  cells(line).size > 1 and line.words().first() is some(word) and word.count("#") < word.size
}

fn is_heading(line: Str) -> Bool { cells(line.lower_ascii()) is ["name", "date", "height"] }

fn parse_line(line: Str, units: Units) -> Content {
  if line.starts_with("#") { return :unreadable(:hash_in_name) }
  [name, written_date, value] = cells(line) else return :unreadable(:wrong_shape)
  if name.is_empty() { return :unreadable(:no_name) }
  if value.equals_no_case_ascii("born") {
    date = dates.parse_full(written_date) else return :unreadable(:bad_birth)
    return :birth(Birth { name, date })
  }

  date = dates.parse(written_date) else return :unreadable(:bad_date)
  height = heights.parse(value, units) catch refusal {
    return match refusal {
      :unreadable => :unreadable(:bad_height)
      :doubtful_feet => :unreadable(:bad_feet)
    }
  }

  :mark(Mark { name, date, height })
}
