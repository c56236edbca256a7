// Acts out up to a week in which the wells are switched between two tanks, and checks that the
// forecast finds the one that they last flowed into. All amounts are in hundredths of a barrel.
import ../units { Time }
import ./model_book { Tank, both_tanks, forecast_of, gauge_line, transfer_line }

const capacity = 100_000
const per_hour = 50

// Three hours' flow is more than a gauge's error.
type Hours = Int where 3 <= it <= 24

data Spell { into: Tank, hours: Hours }
type Spells = List<Spell> where 1 <= it.size <= 5

type Misreading = Int where 0 <= it <= 100
type Amount = Int where 0 <= it <= 20_000

// An interval whose readings don't show where the flow goes.
type Muddle =
  | wells_off(Hours, misread: Tank, by: Misreading)
  | transfer(Hours, from: Tank, moved: Amount, written: Amount)

type Muddles = List<Muddle> where it.size <= 2

type Lease {
  oil: List<Int> = [50_000, 50_000],
  made: Int = 0,
  now: Time = Time { minutes: 0 },
  lines: List<Text> = both_tanks(capacity),
}

fn Lease.measure_after(edit self, hours: Int, tank: Tank, rise: Int) {
  @now = Time { minutes: @now.minutes + 60 * hours }
  @oil[Int(tank)] += rise
  @made += rise
  @lines.push(gauge_line(@now, @oil, water: [0, 0]))
}

fn Lease.transfer(edit self, from: Tank, moved: Int, written: Int) {
  @oil[Int(from)] -= moved
  @oil[Int(from.other())] += moved
  at = Time { minutes: @now.minutes + 1 }
  @lines.push(transfer_line(at, from, written))
}

test "the tank that the wells last flowed into is given all of the week's flow" (
  spells: Spells,
  muddles: Muddles,
) {
  var lease = Lease {}
  lease.measure_after(0, :north, 0)
  for spell in spells {
    lease.measure_after(spell.hours, spell.into, spell.hours * per_hour)
  }

  filling = spells[spells.size - 1].into
  for muddle in muddles {
    match muddle {
      :wells_off(hours, misread, rise) => lease.measure_after(hours, misread, rise)
      :transfer(hours, from, moved, written) => {
        lease.transfer(from, moved, written)
        lease.measure_after(hours, filling, hours * per_hour)
      }
    }
  }

  found = forecast_of(lease.lines, lease.now)
  expect found[Int(filling)] is :full_in(left)
    and left <= (capacity - lease.oil[Int(filling)]) * lease.now.minutes / lease.made
}
