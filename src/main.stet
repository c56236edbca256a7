// The command line, and all that touches the book's file.
import cli
import io
import system
import time { Date, YearMonth }
import zone
import ./addition { Addition }
import ./book
import ./book/lines { BadLine }
import ./entry { Refusal }
import ./ledger { Period }
import ./report
import ./statement_text
import ./status
import ./units { Time }

// Keeps the record of an oil lease's tanks, wells and pickups.
data Options {
  book: cli.File?,  // the book's file, if it isn't tankbook.txt
  command: Command?,
}

type Command =
  | status  // print what needs attention, which every other command does too
  | report(ReportOptions)  // print the production record
  | statement(month: YearMonth)  // print a month's sales and each well's earnings, as in: 2027-01
  | tank(name: Text, rows: Words, Note)  // add a tank and its table, as in: north 1ft=14 15ft=210
  | well(name: Text, Note)  // add a well
  | well_test(well: Text, barrels: Text, Dated)  // enter what a well makes in 24 hours of pumping
  // enter each tank's depth and water, as in: north=5ft3-1/4in,4in south=same
  | gauge(readings: Words, Visit)
  | ticket(number: Text, tank: Text, barrels: Text, Pickup)  // enter a buyer's pickup ticket
  | sale(number: Text, buyer: Text, net: Text, price: Text, Note)  // enter what a buyer paid
  | transfer(from: Text, to: Text, barrels: Text, Dated)  // enter oil that was moved between tanks
  | loss(tank: Text, barrels: Text, Dated)  // enter a known loss, such as a spill

type Words = List<Text> where it.size > 0

data Note {
  note: Text?,  // a remark to keep beside the entry
}

data Dated {
  at: Text?,    // when it happened, as 2027-01-05T07:30, if that isn't now
  note: Text?,  // a remark to keep beside the entry
}

data Visit {
  hours: List<Text>,  // how long a well pumped since the last measurement, if not all the time
  at: Text?,          // when the tanks were measured, as 2027-01-05T07:30, if that isn't now
  note: Text?,        // a remark to keep beside the entry
}

// A ticket's time has no default, since tickets often arrive days late.
data Pickup {
  at: Text,     // when the oil was picked up, as 2027-01-05T14:30
  note: Text?,  // a remark to keep beside the entry, such as the buyer
}

data ReportOptions {
  from: Date?,  // the first measurement's date, as 2027-01-05
  to: Date?,    // the last measurement's date
} where from is not some(first) or to is not some(last) or first <= last, "--from is after --to"

Options is cli.Cli { book as "--book FILE", command as "COMMAND" }
ReportOptions is cli.Cli { from as "--from DATE", to as "--to DATE" }
Dated is cli.Cli { at as "--at TIME" }
Pickup is cli.Cli { at as "--at TIME" }
Visit is cli.Cli { hours as "--hours WELL=HOURS", at as "--at TIME" }
Command is cli.Cli { well_test as "test" }
Note is cli.Cli

const loss_advice = "A loss counts in one interval. For a leak of several days, enter each interval's part separately.\n"

fn local_time() -> Time {
  local = zone.local(system.time_zone()).to_local(Clock.now())
  Time.of(local.date, local.time)
}

fn run(path: Path, command: Command, now: Time) -> Text {
  match command {
    :status => {
      lease = book.parse(io.read_text(path))
      status.text(lease, ledger.intervals(lease), now)
    }
    :report(dates) => {
      lease = book.parse(io.read_text(path))
      record = ledger.intervals(lease)
      period = Period { from: dates.from, to: dates.to }
      "{report.text(record, lease.wells, period)}\n{status.text(lease, record, now, period)}"
    }
    :statement(month) => {
      lease = book.parse(io.read_text(path))
      record = ledger.intervals(lease)
      "{statement_text.text(lease, record, month)}\n{status.text(lease, record, now)}"
    }
    :tank(name, rows, options) => enter(path, ["tank", name] + rows, options.note, now)
    :well(name, options) => enter(path, ["well", name], options.note, now)
    :well_test(well, barrels, options) =>
      enter(path, ["test", options.at else "{now}", well, barrels], options.note, now)
    :gauge(readings, options) => {
      hours: List<Text> = if options.hours.is_empty() { [] } else { ["hours"] + options.hours }
      enter(path, ["gauge", options.at else "{now}"] + readings + hours, options.note, now)
    }
    :ticket(number, tank, barrels, options) =>
      enter(path, ["ticket", options.at, number, tank, barrels], options.note, now)
    :sale(number, buyer, net, price, options) =>
      enter(path, ["sale", number, buyer, net, price], options.note, now)
    :transfer(from, to, barrels, options) =>
      enter(path, ["transfer", options.at else "{now}", from, to, barrels], options.note, now)
    :loss(tank, barrels, options) =>
      enter(path, ["loss", options.at else "{now}", tank, barrels], options.note, now)
  }
}

fn enter(path: Path, words: List<Text>, note: Str?, now: Time) -> Text {
  added = save_entry(path, words.map(word => word[..]), note, now)
  record = ledger.intervals(added.after)
  "Saved as line {added.line_number}: {added.line}\n"
    + remark(added)
    + report.changes(ledger.intervals(added.before), record)
    + "\n{status.text(added.after, record, now)}"
}

// What's said about the entry itself, once it's saved.
fn remark(added: Addition) -> Text {
  match added.written {
    :loss(_, _, _) => loss_advice
    :sale(number, sale) => {
      ticket = added.after.tickets.first_where(each => each.number == number)
        else panic("a sale that was saved has a ticket")
      "Ticket {number}: gross {ticket.gross}, net {sale.net}, {sale.dollars()} dollars.\n"
    }
    else => ""
  }
}

claim never uses files except [files.read, save_entry]

// The only way that the book is written. Runs take turns, so each is checked against the last.
fn save_entry(path: Path, words: [Str], note: Str?, now: Time) -> Addition {
  var saved: Addition? = none
  io.update(path, contents => {
    claim if succeeds and contents is some(had) { result.starts_with(had) }

    // What's written is the text with the entry that the run will report as saved.
    claim if succeeds { saved is some(reported) and result == reported.text.bytes }

    text = (contents else []).utf8() else fail io.error(path, :not_utf8)
    added = addition.add(text, words, note, now)
    saved = added
    copy added.text.bytes
  })

  saved else panic("an update that succeeds has called its closure")
}

fn complain(exit_code: u8, message: Str) -> u8 {
  io.report(exit_code, "tankbook: {system.unquoted_line(message)}")
}

fn main() -> u8 {
  options = cli.read<Options>("tankbook") catch e { return cli.report(e) }
  output = run(
    options.book?.path() else "tankbook.txt",
    options.command else :status,
    local_time(),
  ) catch e {
    return match e {
      Refusal(refusal) => complain(1, "not saved: {refusal.reason}")
      zone.UnknownZone(unknown) => complain(2, "{unknown}")
      BadLine(line) => complain(2, "line {line.number} of the book: {line.reason}")
      io.Error(error) if error.reason is :missing =>
        complain(2, "{error}. To start a book, add a tank (see --help)")
      io.Error(error) => complain(2, "{error}")
    }
  }

  io.with_stdout(add => add(output)) catch e { return complain(3, "the output is incomplete: {e}") }
  0
}
