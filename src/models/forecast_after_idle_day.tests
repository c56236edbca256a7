// Acts out some days of any flow and then a day of none, on which the tanks are a little misread.
// All amounts are in hundredths of a barrel.
import ../book
import ../forecast
import ../ledger
import ../sample_books { morning }
import ../units { Barrels }

const capacity = 200_000

type Amount = Int where 0 <= it <= 2000
type Misreading = Int where -100 <= it <= 100
type WaterMisreading = Int where -300 <= it <= 300

// What happens to one tank in a day.
data Change { oil: Amount?, water: Amount?, picked_up: Amount, stolen: Amount? }

data Day { north: Change, south: Change, sent_south: Amount? }
type Days = List<Day> where it.size <= 8

data Wobble { depth: Misreading, water: WaterMisreading }

data Tank { name: Text, liquid: Int = 50_000, water: Int = 400, rises: List<Int> = [] }

// Each inch is a barrel.
fn gauge(day: Int, tanks: [Tank]) -> Text {
  readings =
    tanks.map(tank => "{tank.name}={Barrels.units(tank.liquid)}in,{Barrels.units(tank.water)}in")
  "gauge {morning(day)} {readings.join(" ")}\n"
}

test "after a day without flow, no tank is forecast more slowly than it rose that week" (
  days: Days,
  wobbles: [Wobble; 2],
) {
  var tanks = [Tank { name: "north" }, Tank { name: "south" }]
  var lines = "tank north 2000in=2000\ntank south 2000in=2000\n" + gauge(0, tanks)
  for index, day in days {
    now = morning(index + 1)
    for at, change in [day.north, day.south] {
      edit tank = tanks[at]
      rise = (change.oil else 0) + (change.water else 0) - (change.stolen else 0)
      tank.rises.push(max(rise, 0))
      tank.liquid += rise - change.picked_up
      tank.water += change.water else 0
      lines.add("ticket {now} {tank.name}{index} {tank.name} {Barrels.units(change.picked_up)}\n")
    }

    if day.sent_south is some(moved) {
      tanks[0].liquid -= moved
      tanks[1].liquid += moved
      lines.add("transfer {now} north south {Barrels.units(moved)}\n")
    }

    lines.add(gauge(index + 1, tanks))
  }

  for at, wobble in wobbles {
    tanks[at].rises.push(max(wobble.depth, 0))
    tanks[at].liquid += wobble.depth
    tanks[at].water += wobble.water
  }

  written = book.parse(lines + gauge(days.size + 1, tanks))
  last = written.measurements[days.size + 1]
  found = forecast.outlooks(written, last, ledger.intervals(written), last.at)
  for at, tank in tanks {
    week = tank.rises.last_items(7)
    expect week.sum() == 0
      or (found[at] is :full_in(left)
        and left * week.sum() <= (capacity - tank.liquid) * week.size * 24 * 60)
  }
}
