// Acts out up to a week in which the wells are switched between two tanks, and checks that the
// forecast finds the one that they last flowed into. All amounts are in hundredths of a barrel.
import ../book
import ../forecast
import ../ledger
import ../units { Barrels, Time }

const capacity = 100_000
const per_hour = 50

type Tank = north | south

// Three hours' flow is more than a gauge's error.
type Hours = Int where 3 <= it <= 24

data Spell { into: Tank, hours: Hours }
type Spells = List<Spell> where 1 <= it.size <= 5

type Misreading = Int where 0 <= it <= 100
type Amount = Int where 0 <= it <= 20_000

// An interval whose readings don't show where the flow goes.
type Muddle =
  | wells_off(Hours, misread: Tank, by: Misreading)
  | transfer(Hours, from: Tank, moved: Amount, written: Amount)

type Muddles = List<Muddle> where it.size <= 2

type Lease {
  oil: List<Int> = [50_000, 50_000],
  made: Int = 0,
  now: Time = Time { minutes: 0 },
  lines: List<Text> = ["tank north 1000in=1000", "tank south 1000in=1000"],
}

// Each inch is a barrel.
fn Lease.measure_after(edit self, hours: Int, tank: Tank, rise: Int) {
  @now = Time { minutes: @now.minutes + 60 * hours }
  @oil[Int(tank)] += rise
  @made += rise
  readings = Tank.all.map(each => "{each}={Barrels.units(@oil[Int(each)])}in,0in")
  @lines.push("gauge {@now} {readings.join(" ")}")
}

fn Lease.transfer(edit self, from: Tank, moved: Int, written: Int) {
  to: Tank = if from == :north { :south } else { :north }
  @oil[Int(from)] -= moved
  @oil[Int(to)] += moved
  at = Time { minutes: @now.minutes + 1 }
  @lines.push("transfer {at} {from} {to} {Barrels.units(written)}")
}

test "the tank that the wells last flowed into is given all of the week's flow" (
  spells: Spells,
  muddles: Muddles,
) {
  var lease = Lease {}
  lease.measure_after(0, :north, 0)
  for spell in spells {
    lease.measure_after(spell.hours, spell.into, spell.hours * per_hour)
  }

  filling = spells[spells.size - 1].into
  for muddle in muddles {
    match muddle {
      :wells_off(hours, misread, rise) => lease.measure_after(hours, misread, rise)
      :transfer(hours, from, moved, written) => {
        lease.transfer(from, moved, written)
        lease.measure_after(hours, filling, hours * per_hour)
      }
    }
  }

  written = book.parse(lease.lines.join("\n"))
  last = written.measurements[written.measurements.size - 1]
  found = forecast.outlooks(written, last, ledger.intervals(written), lease.now)
  expect found[Int(filling)] is :full_in(left)
    and left <= (capacity - lease.oil[Int(filling)]) * lease.now.minutes / lease.made
}
