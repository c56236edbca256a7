// Acts out some days of any flow and then a day of none, on which the tanks are a little misread.
// All amounts are in hundredths of a barrel.
import ../sample_books { morning }
import ./model_book { Tank, both_tanks, forecast_of, gauge_line, ticket_line, transfer_line }

const capacity = 200_000

type Amount = Int where 0 <= it <= 2000
type Misreading = Int where -100 <= it <= 100
type WaterMisreading = Int where -300 <= it <= 300

// What happens to one tank in a day.
data Change { oil: Amount?, water: Amount?, picked_up: Amount, stolen: Amount? }

data Day { north: Change, south: Change, sent_south: Amount? }
type Days = List<Day> where it.size <= 8

data Wobble { depth: Misreading, water: WaterMisreading }

data TrueTank { liquid: Int = 50_000, water: Int = 400, rises: List<Int> = [] }

fn gauge(day: Int, tanks: [TrueTank]) -> Text {
  oil = tanks.map(tank => tank.liquid - tank.water)
  gauge_line(morning(day), oil, tanks.map(tank => tank.water))
}

test "after a day without flow, no tank is forecast more slowly than it rose that week" (
  days: Days,
  wobbles: [Wobble; 2],
) {
  var tanks = [TrueTank {}, TrueTank {}]
  var lines = both_tanks(capacity) + [gauge(0, tanks)]
  for index, day in days {
    now = morning(index + 1)
    for at, change in [day.north, day.south] {
      edit tank = tanks[at]
      rise = (change.oil else 0) + (change.water else 0) - (change.stolen else 0)
      tank.rises.push(max(rise, 0))
      tank.liquid += rise - change.picked_up
      tank.water += change.water else 0
      lines.push(ticket_line(now, Tank.all[at], change.picked_up))
    }

    if day.sent_south is some(moved) {
      tanks[0].liquid -= moved
      tanks[1].liquid += moved
      lines.push(transfer_line(now, :north, moved))
    }

    lines.push(gauge(index + 1, tanks))
  }

  for at, wobble in wobbles {
    tanks[at].rises.push(max(wobble.depth, 0))
    tanks[at].liquid += wobble.depth
    tanks[at].water += wobble.water
  }

  lines.push(gauge(days.size + 1, tanks))
  found = forecast_of(lines, morning(days.size + 1))
  for at, tank in tanks {
    week = tank.rises.last_items(7)
    expect week.sum() == 0
      or (found[at] is :full_in(left)
        and left * week.sum() <= (capacity - tank.liquid) * week.size * 24 * 60)
  }
}
