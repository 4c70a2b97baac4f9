// The command: reads the list of marks, and reports on it.
import cli
import io
import time
import ./entries
import ./family
import ./heights { Units }
import ./report

// Checks the height marks from a doorframe. Each line of FILE is `name, date, height`, and each
// child also needs a line `name, date, born`.
data Options {
  file: cli.FileOrDash,
  units: Units = :cm,  // for heights that are shown, or were written as a number alone
}

Options is cli.Cli { file as "FILE", units as "--units" }

fn read_list(file: cli.FileOrDash) -> Text {
  bytes = io.reader_or_stdin(file.path()).read_all()
  bytes.into_text() else fail NotText {}
}

type NotText {}

// The date in the time zone that's furthest ahead, so that no mark from today is in the future.
fn latest_today() -> time.Date { time.date(Clock.now() + 14h) }

fn main() -> u8 {
  options = cli.read<Options>("doorframe") catch e { return cli.report(e) }
  list = read_list(options.file) catch e {
    return match e {
      NotText(_) => io.report(2, "doorframe: the list isn't UTF-8 text")
      io.Error(error) => io.report(2, "doorframe: {error}")
    }
  }

  household = family.review(entries.parse(list, options.units), latest_today())
  io.write_stdout(report.write(household, options.units)) catch e {
    return io.report(3, "doorframe: the output is incomplete: {e}")
  }

  if household.children.is_empty() { return io.report(1, "doorframe: no mark could be used") }
  0
}
