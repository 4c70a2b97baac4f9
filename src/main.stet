// The command: reads the list of marks, and writes the movie and the report.
import cli
import io
import time
import ./entries
import ./family
import ./heights { Units }
import ./movie
import ./report
import ./timeline { Alignment }

// Turns the height marks from a doorframe into an animated SVG, and reports the doubtful ones.
// Each line of FILE is `name, date, height`, and each child also needs `name, date, born`.
data Options {
  file: cli.File,
  out: cli.File?,  // save the movie here; otherwise it's printed, with the report on standard error
  alignment: Alignment = :date,  // follow the calendar, or start everyone at birth together
  units: Units = :cm,  // for heights that are shown, or were written as a number alone
  put_back: Bool,  // end the report with the marks to pencil back after painting, from the floor up
}

Options is cli.Cli {
  file as "FILE", out as "-o --out SVG", alignment as "--by", units as "--units"
}

// The list may be the only copy. So the movie is the only file that's ever written, and only once
// the system has said that its path doesn't lead to the list.
claim never uses files except [files.read, io.save_or_print]

claim before io.save_or_print(out, _) {
  if out is some(path) {
    any cli.read<Options>(_, _, _, _, _) returned options {
      any io.is_same_file(list, other) returned is_same {
        list == options.file.path() and other == path and not is_same
      }
    }
  }
}

// A list that's piped in has no path. So a file that holds anything is only replaced once it's been
// seen to begin as a movie does.
claim before io.save_or_print(out, _) {
  if out is some(path) {
    any io.stat(looked_at) returned found {
      looked_at == path
        and if found is some(file) and file.kind is :file and file.size > 0 {
          (any io.open(opened) returned _ { opened == path })
            and any io.File.read_exact(_, at, _) returned start {
              at == 0 and start is some(bytes) and bytes == "<svg id='movie'".bytes
            }
        }
    }
  }
}

// The report would spoil a movie on standard output, or be lost when that file is replaced. So
// apart from --help, only the movie is printed there, unless the system has said that --out leads
// somewhere else.
claim never uses Stdout except [cli.read, cli.report, io.save_or_print, io.write_stdout]

claim before io.write_stdout(_) {
  any cli.read<Options>(_, _, _, _, _) returned options {
    options.out is some(out) and any io.is_same_file(path, other) returned is_same {
      path == out.path() and other.bytes == "/dev/stdout".bytes and not is_same
    }
  }
}

type Refusal = not_text | would_overwrite_list | would_overwrite_other

fn read_list(options: Options) -> Text {
  if options.out is some(out) and io.is_same_file(options.file.path(), out.path()) {
    fail Refusal.would_overwrite_list
  }

  bytes = io.reader(options.file.path()).read_all()
  if options.out is some(out) and not may_replace(out.path()) { fail Refusal.would_overwrite_other }
  bytes.into_text() else fail Refusal.not_text
}

// Writing to a pipe or a terminal loses nothing.
fn may_replace(path: Path) -> Bool {
  found = io.stat(path) else return true
  if found.kind is not :file or found.size == 0 { return true }
  io.open(path).read_exact(0, movie.opening.size) is some(start) and start == movie.opening.bytes
}

// The date in the time zone that's furthest ahead, so that no mark from today is in the future.
fn latest_today() -> time.Date { time.date(Clock.now() + 14h) }

// Where to save the movie, or none if it's for standard output.
fn movie_file(options: Options) -> Path? {
  claim if succeeds and result is some(path) { options.out is some(out) and path == out.path() }
  claim if succeeds and result is none and options.out is some(out) {
    out.text() is "/dev/stdout" | "/dev/fd/1" or any io.is_same_file(path, other) returned is_same {
      path == out.path() and other.bytes == "/dev/stdout".bytes and is_same
    }
  }

  out = try options.out

  // `io.save_or_print` prints to these two even on a system that has no such files.
  if out.text() is "/dev/stdout" | "/dev/fd/1" { return none }
  if io.is_same_file(out.path(), "/dev/stdout") { none } else { out.path() }
}

fn write_results(household: family.Family, options: Options) {
  // The whole report is printed: to standard error, if standard output is for the movie.
  claim if succeeds {
    any movie_file(given) returned file {
      identical(given, options)
        and if file is not none {
          any io.write_stdout(printed) returned _ {
            printed == report.write(household, options.units, options.put_back).bytes
          }
        } else {
          any Stderr.write(printed) returned answer {
            answer is :done
              and printed == report.write(household, options.units, options.put_back).bytes
          }
        }
    }
  }

  file = movie_file(options)
  if household.children.size > 0 {
    svg = movie.draw(household.children, options.alignment, options.units)
    io.save_or_print(file, add => add(svg))
  }

  printed_report = report.write(household, options.units, options.put_back)
  if file is not none {
    io.write_stdout(printed_report)
  } else if Stderr.write(printed_report) is :failed(reason) {
    fail io.Error { path: "standard error", reason }
  }
}

fn main() -> u8 {
  // The results are those for the list that was read, and a run only ends well once they're
  // written.
  claim before write_results(household, chosen) {
    any read_list(given) returned list {
      any latest_today() returned today {
        identical(chosen, given)
          and identical(household, family.review(entries.parse(list, given.units), today))
      }
    }
  }

  // If the report is printed on standard output, any movie went to --out.
  claim io.write_stdout never called or any read_list(given) returned _ {
    every io.save_or_print(file, _) returned _ { file is not none and file == given.out?.path() }
  }

  claim result > 1 or read_list never called or write_results returned _

  options = cli.read<Options>("doorframe") catch e { return cli.report(e) }
  list = read_list(options) catch e {
    return match e {
      Refusal(:not_text) => io.report(2, "doorframe: the list isn't UTF-8 text")
      Refusal(:would_overwrite_list) => io.report(2, "doorframe: --out would overwrite the list")
      Refusal(:would_overwrite_other) =>
        io.report(2, "doorframe: --out would overwrite a file that isn't one of its movies")
      io.Error(error) => io.report(2, "doorframe: {error}")
    }
  }

  household = family.review(entries.parse(list, options.units), latest_today())
  write_results(household, options) catch e { return io.report(3, "doorframe: can't write: {e}") }
  if household.children.is_empty() {
    return io.report(1, "doorframe: there's no movie, since no mark could be used")
  }

  0
}
