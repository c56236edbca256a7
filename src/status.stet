// What the family needs to know today. Every run ends with it.
import ./book { Book }
import ./decline
import ./ledger { Interval, Period }
import ./losses
import ./units { Time }

const days_of_losses = 30

// Lists the losses of `period`, or else the recent ones.
pub fn text(lease: Book, record: [Interval], now: Time, period: Period? = none) -> Text {
  last = lease.measurements.last() else return "The tanks haven't been measured yet.\n"
  recent = Period { from: last.at.date().plus_days(1 - days_of_losses), to: none }
  losses.text(record, lease.tanks, period else recent) + output_text(lease, record, now)
}

fn output_text(lease: Book, record: [Interval], now: Time) -> Text {
  var lines = decline.warnings(record, lease.wells, now)
  if lines.is_empty() { lines.push("No sign of falling output.") }
  for well in lease.wells {
    if well.tests.is_empty() {
      lines.push("Well {well.name} gets no share until it has a test.")
    }
  }

  lines.join("\n") + "\n"
}
