// What the family needs to know today. Every run ends with it.
import unicode
import ./book { Book }
import ./book/measurements { Measurement }
import ./decline
import ./forecast { Outlook }
import ./ledger { Interval, Period }
import ./losses
import ./tank_room
import ./units { Time, depth_text, minutes_per_day }

const days_of_losses = 30
const truck_notice_days = 3
const stale_days = 2
const farthest_forecast_days = 365

// Lists the losses of `period`, or else the recent ones.
pub fn text(lease: Book, record: [Interval], now: Time, period: Period? = none) -> Text {
  caution = future_text(lease, now)
  last = lease.measurements.last() else return caution + "The tanks haven't been measured yet.\n"
  recent = Period { from: last.at.date().plus_days(1 - days_of_losses), to: none }
  caution
    + tanks_text(lease, last, forecast.outlooks(lease, last, record, now), now)
    + "\n"
    + losses.text(record, lease.tanks, period else recent)
    + output_text(lease, record, now)
}

// The book isn't refused for this, since it may be the clock that's wrong.
fn future_text(lease: Book, now: Time) -> Text {
  latest = lease.latest_time() else return ""
  if latest <= now { return "" }
  "An entry is dated {latest}, which is in the future. "
    + "Don't rely on these figures until it or the clock is corrected.\n\n"
}

fn tanks_text(lease: Book, last: Measurement, outlooks: [Outlook], now: Time) -> Text {
  var rows: List<List<Text>> = [["Tank", "Depth", "Oil", "Water", "Room", "Full"]]
  for at, tank in lease.tanks {
    reading = last.readings[at] else continue
    is_as_read = tank.tank_table.contents(reading)?.oil == last.oil[at]
    rows.push([
      tank.name,
      if is_as_read { depth_text(reading.depth) } else { "not read" },
      "{last.oil[at]}",
      "{last.water[at]}",
      "{tank_room.room(lease, last, at, now)}",
      full_text(outlooks[at], now),
    ])
  }

  age = (now.minutes - last.at.minutes) / minutes_per_day
  "Measured {last.at}"
    + (if age >= stale_days { ", {age} days ago" } else { "" })
    + "\n"
    + unicode.format_table(rows, [:left, :left, :right, :right, :right, :left])
}

// The days are rounded down.
fn full_text(outlook: Outlook, now: Time) -> Text {
  claim if outlook is :full_in(left) and left <= 3 * 24 * 60 { result.ends_with("Call a truck!") }

  minutes = match outlook {
    :full_in(left) => left
    :not_filling => return "not filling"
    :unknown => return "no rate to go by yet"
  }

  if minutes < 1 { return "may be full now. Call a truck!" }
  if minutes > farthest_forecast_days * minutes_per_day { return "in over a year" }
  tenths = minutes * 10 / minutes_per_day
  date = Time { minutes: now.minutes + minutes }.date()
  call = if minutes <= truck_notice_days * minutes_per_day { ". Call a truck!" } else { "" }
  "in {tenths / 10}.{tenths % 10} days, on {date}{call}"
}

fn output_text(lease: Book, record: [Interval], now: Time) -> Text {
  var lines = decline.warnings(record, lease.wells, now)
  if lines.is_empty() { lines.push("No sign of falling output.") }
  for well in lease.wells {
    if well.tests.is_empty() {
      lines.push("Well {well.name} gets no share until it has a test.")
    }
  }

  lines.join("\n") + "\n"
}
