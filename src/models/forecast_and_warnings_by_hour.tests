// Acts out a tank whose flow changes at each of its unevenly spaced measurements, and checks the
// forecast and the warnings against a log of what really flowed in each hour. All amounts are in
// hundredths of a barrel.
import ../book
import ../decline
import ../ledger
import ../units { Barrels, Time, hours_text }
import ./model_book { forecast_of, gauge_line, tank_line }

const capacity = 12_000_000
const week = 7 * 24

table Length   | hours: Int {
  a_day        | 24
  a_long_day   | 25
  three_days   | 3 * 24
  a_short_week | week - 1
  a_week       | week
  a_long_week  | week + 1
  six_weeks    | 6 * week
}

type PerHour = Int where 0 <= it <= 100
type Quarters = Int where 1 <= it <= 4

// The only well pumps for so many quarters of each hour.
data Spell { length: Length, per_hour: PerHour, pumping: Quarters }
type Spells = List<Spell> where 1 <= it.size <= 12

type Lease {
  flowed: List<Int> = [],  // in each hour
  pumped: List<Int> = [],  // minutes in each hour
  lines: List<Text> = [tank_line(:north, capacity), "well smith", "test 1970-01-01T00:00 smith 9"],
}

fn Lease.now(self) -> Time { Time { minutes: 60 * @flowed.size } }

fn Lease.write_gauge(edit self, hours: Str = "") {
  @lines.push(gauge_line(@now(), [@flowed.sum()], water: [0]) + " {hours}")
}

fn lease_after(spells: [Spell]) -> Lease {
  var lease = Lease {}
  lease.write_gauge()
  for spell in spells {
    lease.flowed.grow_by(spell.length.hours, spell.per_hour)
    lease.pumped.grow_by(spell.length.hours, 15 * spell.pumping)
    lease.write_gauge("hours smith={F64(spell.length.hours * spell.pumping) / 4}")
  }

  lease
}

test "a tank fills at the rate of its last interval or its last 7 days, whichever is faster" (
  spells: Spells,
) {
  lease = lease_after(spells)
  last_week = lease.flowed.last_items(week)
  flow = max(last_week.sum(), spells[spells.size - 1].per_hour * last_week.size)

  expect forecast_of(lease.lines, lease.now())[0]
    == if flow == 0 {
      :not_filling
    } else {
      :full_in((capacity - lease.flowed.sum()) * 60 * last_week.size / flow)
    }
}

fn daily_barrels(flowed: [Int]) -> Barrels {
  Barrels.units(24 * flowed.sum()).div(flowed.size, :half_up)
}

fn daily_hours(pumped: [Int]) -> Text { hours_text(24 * pumped.sum() / pumped.size) }

// Compares so many hours at the end with the four weeks before them.
fn Lease.falls(self, hours: Int) -> List<Text> {
  middle = @flowed.size - hours
  if middle < week { return [] }
  start = max(middle - 4 * week, 0)
  (was, now) = (@flowed[start..middle], @flowed[middle..])
  (before, after) = (was.sum() * now.size, now.sum() * was.size)
  if before == 0 or 5 * after > 4 * before { return [] }
  fall = "down {100 * (before - after) / before}%, "
    + "from {daily_barrels(was)} to {daily_barrels(now)} barrels a day"
  pumps = "{daily_hours(@pumped[middle..])} hours a day (was {daily_hours(@pumped[start..middle])})"
  ["Output is {fall}.", "Well smith's share is {fall}. It pumps {pumps}."]
}

test "the last 7 days are compared with the 28 before, whenever the tank was measured" (
  spells: Spells,
) {
  lease = lease_after(spells)
  written = book.parse(lease.lines.join("\n"))
  found = decline.warnings(ledger.intervals(written), written.wells, lease.now())
  expect found.filter(warning => not warning.starts_with("The last interval"))
    == lease.falls(max(week, spells[spells.size - 1].length.hours))
}
