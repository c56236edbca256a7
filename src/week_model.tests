// Acts out a tank whose flow changes at each of its unevenly spaced measurements, and checks the
// rates against a log of what really flowed in each hour. All amounts are in hundredths of a
// barrel.
import ./book
import ./forecast
import ./ledger
import ./units { Barrels, Time }

const capacity = 12_000_000
const week = 7 * 24

table Length   | hours: Int {
  a_day        | 24
  a_long_day   | 25
  three_days   | 3 * 24
  a_short_week | week - 1
  a_week       | week
  a_long_week  | week + 1
  six_weeks    | 6 * week
}

type PerHour = Int where 0 <= it <= 100

data Spell { length: Length, per_hour: PerHour }
type Spells = List<Spell> where 1 <= it.size <= 12

type Lease {
  flowed: List<Int> = [],  // in each hour
  lines: List<Text> = ["tank south 1000ft={Barrels.units(capacity)}"],
}

fn Lease.now(self) -> Time { Time { minutes: 60 * @flowed.size } }

// A thousandth of an inch is a hundredth of a barrel.
fn Lease.write_gauge(edit self) {
  oil = @flowed.sum()
  @lines.push("gauge {@now()} south={oil / 1000}.{(oil % 1000).zero_pad(3)}in,0in")
}

fn lease_after(spells: [Spell]) -> Lease {
  var lease = Lease {}
  lease.write_gauge()
  for spell in spells {
    lease.flowed.grow_by(spell.length.hours, spell.per_hour)
    lease.write_gauge()
  }

  lease
}

test "a tank fills at the rate of its last interval or its last 7 days, whichever is faster" (
  spells: Spells,
) {
  lease = lease_after(spells)
  last_week = lease.flowed.last_items(week)
  flow = max(last_week.sum(), spells[spells.size - 1].per_hour * last_week.size)

  written = book.parse(lease.lines.join("\n"))
  last = written.measurements[spells.size]
  found = forecast.outlooks(written, last, ledger.intervals(written), lease.now())
  expect found[0]
    == if flow == 0 {
      :not_filling
    } else {
      :full_in((capacity - lease.flowed.sum()) * 60 * last_week.size / flow)
    }
}
