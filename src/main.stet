// The command line, and all that touches the book's file.
import cli
import io
import system
import time { Date }
import ./book { BadLine }
import ./ledger
import ./report { Period }

// Keeps the record of an oil lease's tanks, wells and pickups.
data Options {
  book: cli.File?,  // the book's file, if it isn't tankbook.txt
  command: Command,
}

type Command =
  | report(ReportOptions)  // print the production record

data ReportOptions {
  from: Date?,  // the first measurement's date, as 2027-01-05
  to: Date?,    // the last measurement's date
} where from is not some(first) or to is not some(last) or first <= last, "--from is after --to"

Options is cli.Cli { book as "--book FILE", command as "COMMAND" }
ReportOptions is cli.Cli { from as "--from DATE", to as "--to DATE" }

fn run(path: Path, command: Command) -> Text {
  match command {
    :report(dates) => {
      record = ledger.intervals(book.parse(io.read_text(path)))
      report.text(record, Period { from: dates.from, to: dates.to })
    }
  }
}

fn complain(exit_code: u8, message: Str) -> u8 {
  io.report(exit_code, "tankbook: {system.unquoted_line(message)}")
}

fn main() -> u8 {
  options = cli.read<Options>("tankbook") catch e { return cli.report(e) }
  output = run(options.book?.path() else "tankbook.txt", options.command) catch e {
    return match e {
      BadLine(line) => complain(2, "line {line.number} of the book: {line.reason}")
      io.Error(reason) => complain(2, "{reason}")
    }
  }

  io.with_stdout(add => add(output)) catch e { return complain(3, "the output is incomplete: {e}") }
  0
}
