// These tests run the real main on a simulated machine, to check its files, streams, options and
// exit codes. Those in cases/ run it in the same way, to check whole reports by topic.
import server/scenarios { CommandResult, read_file, run_command, write_file }
import ./samples { Line }

const list = "Ann, 1995-06-01, born\nAnn, 2000-06-01, 110\nAnn, 2000-07-01, 131\n"

const expected_report = """
  Ann: used 1 mark, on 2000-06-01

  Set aside 1 line, to check before you paint:
    line 3: Ann, 2000-07-01, 131
      too much growth, as line 2 says 110.0 cm 30 days earlier

  """

fn with_tool(scene: fn()) {
  scenarios.run(main, autostart: false, files: [("marks", list), ("binary", [0xff])], scene)
}

// Checks the whole report of a run that makes a movie.
pub fn expect_report(marks: Str, expected: Str, options: Str = "") {
  with_tool(() => {
    write_file("marks", marks)
    expect run_command("marks {options} -o movie.svg") == CommandResult { stdout: expected }
  })
}

// Where the movie and the report go.

test "saves the movie and prints the report, or else prints both" with scenarios {
  with_tool(() => {
    expect run_command("marks -o a.svg") == CommandResult { stdout: expected_report }
    saved = read_file("a.svg") else panic("the movie was saved")
    expect saved.starts_with("<svg ") and saved.ends_with("</svg>\n")
    expect run_command("marks") == CommandResult { stdout: saved, stderr: expected_report }
    expect run_command("marks --by age").stdout != saved
  })
}

test "-o /dev/stdout prints what's printed without -o" with scenarios {
  with_tool(() => {
    expect run_command("marks -o {each("/dev/stdout", "/dev/fd/1")}") == run_command("marks")
  })
}

test "with -o /dev/stdout and no movie, the report still goes to standard error" with scenarios {
  with_tool(() => {
    write_file("marks", "Di, 2020-06-01, 110\n")
    ran = run_command("marks -o /dev/stdout")
    expect ran.exit_code == 1 and ran.stdout == "" and ran.stderr.contains("no birth date")
  })
}

test "each mark in any list is on the doorframe or in the report, never both" (lines: List<Line>)
    with scenarios {
  set_time_limit(120s)
  with_tool(() => {
    // A smudge may be blank, a comment or several lines, so those are all made one word.
    plain = lines.map(line => if line is :smudge(_) { Line.smudge("smudge") } else { line })
    text = samples.list_of(plain)
    write_file("marks", text)
    ran = run_command("marks")
    for index, line in text.lines() {
      is_listed =
        samples.without_outliers(ran.stderr).contains("\n  line {index + 1}: {line}\n    ")
      is_drawn = ran.stdout.contains("id='mark-{index + 1}'")
      expect if line.ends_with("born") { not is_drawn } else { is_drawn != is_listed }
    }
  })
}

// Which files may be replaced.

test "the list is never overwritten" with scenarios {
  with_tool(() => {
    expect run_command("marks -o ./marks")
      == CommandResult { exit_code: 2, stderr: "doorframe: --out would overwrite the list\n" }
    expect read_file("marks") == list
  })
}

test "the list isn't overwritten by the movie of another list" with scenarios {
  with_tool(() => {
    write_file("hall", "Ben, 1995-06-01, born\nBen, 2000-06-01, 110\n")
    ran = run_command("hall -o marks")
    expect read_file("marks") == list and ran.exit_code == 2
  })
}

test "whatever the parent has written in a file, it's kept" (words: Text, lines: List<Line>)
    with scenarios {
  with_tool(() => {
    for written in [words, samples.list_of(lines)] {
      write_file("notes", written)
      ran = run_command("marks -o notes")

      // A movie that was cut short isn't the parent's writing.
      if written.is_empty() or written.starts_with("<svg id='movie'") {
        expect read_file("notes") == run_command("marks").stdout and ran.exit_code == 0
      } else {
        expect read_file("notes") == written and ran.exit_code == 2
      }
    }
  })
}

test "an empty file or an earlier movie is replaced" with scenarios {
  with_tool(() => {
    write_file("a.svg", "")
    for options in ["--by age", "--by date"] {
      expect run_command("marks {options} -o a.svg").exit_code == 0
      expect read_file("a.svg") == run_command("marks {options}").stdout
    }
  })
}

test "in a folder with two lists, only a movie is ever replaced" with scenarios {
  ann = "Ann, 2015-06-01, born\nAnn, 2020-06-01, 110\n"
  ben = "Ben, 2017-06-01, born\nBen, 2020-06-01, 95\n"
  summary = ": used 1 mark, on 2020-06-01\n\nNothing was set aside.\n"
  with_tool(() => {
    write_file("marks", ann)
    write_file("hall", ben)
    for out in ["./marks", "hall"] {
      ran = run_command("marks -o {out}")
      expect ran.exit_code == 2 and ran.stdout == "" and ran.stderr.contains("overwrite")
    }

    expect run_command("hall -o movie.svg") == CommandResult { stdout: "Ben{summary}" }
    expect read_file("movie.svg") == run_command("hall").stdout
    expect run_command("marks --by age -o movie.svg") == CommandResult { stdout: "Ann{summary}" }
    expect read_file("movie.svg") == run_command("marks --by age").stdout
    expect read_file("marks") == ann and read_file("hall") == ben
  })
}

// Runs that make no movie.

test "with no usable marks, there's a report but no movie" with scenarios {
  with_tool(() => {
    write_file("marks", "Ann, 2000-06-01, 110")
    ran = run_command("marks -o a.svg")
    expect ran.exit_code == 1 and ran.stdout.contains("line 1: Ann, 2000-06-01, 110")
    expect read_file("a.svg") is none
    write_file("marks", "")
    expect run_command("marks").exit_code == 1
  })
}

test "a list that can't be read" with scenarios {
  with_tool(() => {
    expect run_command("x")
      == CommandResult { exit_code: 2, stderr: "doorframe: \"x\": no such file or folder\n" }
    expect run_command("binary")
      == CommandResult { exit_code: 2, stderr: "doorframe: the list isn't UTF-8 text\n" }
  })
}

test "a movie that can't be saved" with scenarios {
  with_tool(() => { expect run_command("marks -o missing/a.svg").exit_code == 3 })
}

// The clock and the options.

test "a mark isn't in the future once its day has begun anywhere" with scenarios {
  with_tool(() => {
    // The scene starts just after 09:00 UTC on 2027-03-01, and the next day first begins at 10:00.
    write_file("marks", "Ann, 2022-03-01, born\nAnn, 2027-03-02, 110")
    scenarios.move_clock(55m)
    expect run_command("marks -o a.svg").stdout.contains("dated in the future")
    scenarios.move_clock(10m)
    expect run_command("marks -o a.svg").stdout.contains("Nothing was set aside")
  })
}

test "a number alone is in the chosen units" with scenarios {
  with_tool(() => {
    write_file("marks", "Ann, 1995-06-01, born\nAnn, 2000-06-01, 43")
    expect run_command("marks --units inches").exit_code == 0
    expect run_command("marks").exit_code == 1
  })
}

test "the movie and the report are in the chosen units" with scenarios {
  with_tool(() => {
    write_file("marks", "Ann, 1995-06-01, born\nAnn, 2000-06-01, 43\nAnn, 2000-07-01, 52")
    ran = run_command("marks --units inches")
    expect ran.stdout.contains(">3 ft 7 in<") and ran.stderr.contains("line 2 says 43.0 in")
  })
}

test "the marks to pencil back go wherever the report goes" with scenarios {
  report = "{expected_report}\nTo pencil back, from the floor up:\n  110.0 cm: Ann, 2000-06-01\n"
  with_tool(() => {
    movie = run_command("marks").stdout
    expect run_command("marks --put-back{each("", " -o /dev/stdout")}")
      == CommandResult { stdout: movie, stderr: report }
    expect run_command("--put-back marks -o a.svg") == CommandResult { stdout: report }
    expect read_file("a.svg") == movie
  })
}

test "with no usable marks, there's nothing to pencil back" with scenarios {
  stdout = """
    Set aside 1 line, to check before you paint:
      line 1: Ann, 2019-06-01, 103
        this name has no birth date: check it, or add a line like `Ann, 2015-06-01, born`

    """
  stderr = "doorframe: there's no movie, since no mark could be used\n"
  with_tool(() => {
    write_file("marks", "Ann, 2019-06-01, 103\n")
    expect run_command("marks -o movie.svg --put-back")
      == CommandResult { exit_code: 1, stdout, stderr }
  })
}

test "--put-back changes nothing else, for any list" (lines: List<Line>, by: Alignment)
    with scenarios {
  set_time_limit(120s)
  with_tool(() => {
    write_file("marks", samples.list_of(lines))
    plain = run_command("marks --by {by.name}")
    asked = run_command("marks --by {by.name} --put-back")
    (before, section) = asked.stderr.cut_text("\nTo pencil back, from the floor up:\n")
    expect CommandResult { ..asked, stderr: before } == plain
    expect (section is not none) == (plain.exit_code == 0)
  })
}
