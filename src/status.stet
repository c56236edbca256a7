// What the family needs to know today. Every run ends with it.
import unicode
import ./book { Book, Measurement }
import ./decline
import ./forecast
import ./ledger { Interval, Period }
import ./losses
import ./units { Time, depth_text, minutes_per_day }

const days_of_losses = 30
const truck_notice_days = 3
const stale_days = 2
const farthest_forecast_days = 365

// Lists the losses of `period`, or else the recent ones.
pub fn text(lease: Book, record: [Interval], now: Time, period: Period? = none) -> Text {
  last = lease.measurements.last() else return "The tanks haven't been measured yet.\n"
  recent = Period { from: last.at.date().plus_days(1 - days_of_losses), to: none }
  tanks_text(lease, last, forecast.minutes_left(lease, record, now), now)
    + "\n"
    + losses.text(record, lease.tanks, period else recent)
    + output_text(lease, record, now)
}

fn tanks_text(lease: Book, last: Measurement, minutes_left: List<F64?>?, now: Time) -> Text {
  var rows: List<List<Text>> = [["Tank", "Depth", "Oil", "Water", "Room", "Full"]]
  for at, tank in lease.tanks {
    reading = last.readings[at] else continue
    full = if minutes_left is some(known) {
      full_text(known[at], now)
    } else {
      "no rate to go by yet"
    }

    rows.push([
      tank.name,
      depth_text(reading.depth),
      "{last.oil[at]}",
      "{last.water[at]}",
      "{forecast.room(lease, last, at)}",
      full,
    ])
  }

  age = (now.minutes - last.at.minutes) / minutes_per_day
  "Measured {last.at}"
    + (if age >= stale_days { ", {age} days ago" } else { "" })
    + "\n"
    + unicode.format_table(rows, [:left, :left, :right, :right, :right, :left])
}

// The days are rounded down.
fn full_text(minutes_left: F64?, now: Time) -> Text {
  exact = minutes_left else return "not filling"
  if exact < 1 { return "may be full now. Call a truck!" }
  if exact > F64(farthest_forecast_days * minutes_per_day) { return "in over a year" }
  minutes = exact.round().to_int() else panic("it's within a year")
  tenths = minutes * 10 / minutes_per_day
  date = Time { minutes: now.minutes + minutes }.date()
  call = if minutes <= truck_notice_days * minutes_per_day { ". Call a truck!" } else { "" }
  "in {tenths / 10}.{tenths % 10} days, on {date}{call}"
}

fn output_text(lease: Book, record: [Interval], now: Time) -> Text {
  var lines = decline.warnings(record, lease.wells, now)
  if lines.is_empty() { lines.push("No sign of falling output.") }
  for well in lease.wells {
    if well.tests.is_empty() {
      lines.push("Well {well.name} gets no share until it has a test.")
    }
  }

  lines.join("\n") + "\n"
}
