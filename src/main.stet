// textbooks FOLDER [--today DATE]
import cli
import io
import system
import time { Date }
import zone
import ./forecast { Forecast }
import ./report
import ./school { Files, School }
import ./sheets { Mistake, Sheet }

// Forecasts textbook shortages term by term, and says how many copies to order.
//
// FOLDER has six CSV files, whose first lines name these columns:
//   books.csv       title, edition, copies, and optionally replaced_by
//   loans.csv       title, edition, copy, due
//   damaged.csv     title, edition, copy
//   terms.csv       term, starts, ends
//   courses.csv     course, title, edition, also_accepts
//   enrollment.csv  term, course, students, and optionally through
data Options {
  folder: cli.File,  // the folder with the school's files
  today: Date?,      // forecast as of this day, such as 2027-06-15, and not the clock's
}

Options is cli.Cli { folder as "FOLDER", today as "--today DATE" }

type Failure = bad_input(Text) | unreadable(Text) | output_lost(Text)

fn read_sheet(folder: Path, name: Str) -> Sheet {
  text = io.read_text("{folder}/{name}") catch e { fail Failure.unreadable("{e}") }
  Sheet { name, text }
}

fn read_school(folder: Path) -> School {
  files = Files {
    books: read_sheet(folder, "books.csv"),
    loans: read_sheet(folder, "loans.csv"),
    damaged: read_sheet(folder, "damaged.csv"),
    terms: read_sheet(folder, "terms.csv"),
    courses: read_sheet(folder, "courses.csv"),
    enrollment: read_sheet(folder, "enrollment.csv"),
  }

  School.read(files) catch Mistake { place, message } {
    fail Failure.bad_input("{place.file}, line {place.line}: {message}")
  }
}

fn local_date() -> Date {
  here = zone.local(system.time_zone()) catch _ {
    fail Failure.unreadable("the time zone is unknown, so give the date with --today")
  }

  here.to_local(Clock.now()).date
}

fn run(options: Options) {
  records = read_school(options.folder.path())
  today = options.today else local_date()
  forecast = Forecast.of(records, today)

  // An empty report would say that there's nothing to order.
  if forecast.terms.is_empty() {
    fail Failure.bad_input(
      "terms.csv has no term that starts on or after {today}. Add one, or use --today"
    )
  }

  io.with_stdout(add => add(report.render(records, forecast))) catch e {
    fail Failure.output_lost("the report is incomplete: {e.text()}")
  }
}

fn complain(exit_code: u8, message: Str) -> u8 {
  io.report(exit_code, "textbooks: {system.unquoted_line(message)}")
}

fn main() -> u8 {
  options = cli.read<Options>("textbooks") catch e { return cli.report(e) }
  run(options) catch failure {
    return match failure {
      :bad_input(message) => complain(1, message)
      :unreadable(message) => complain(2, message)
      :output_lost(message) => complain(3, message)
    }
  }

  0
}
