// The book's pickups, transfers and known losses.
import ../balance { Movement }
import ../entry { Entry, refusal }
import ./lines { Line, on_line }
import ./measurements { Measurement }
import ./tanks { Tank, find_tank }

// Whether both tanks of a transfer were really read at the end of its interval, if that has ended.
pub spec fn is_not_hidden_by_same(movement: Movement, measurements: [Measurement]) -> Bool {
  :transfer(to) = movement.kind else return true
  every i in 1..measurements.size {
    if measurements[i - 1].at.minutes < movement.at.minutes <= measurements[i].at.minutes {
      measurements[i].is_same.get(movement.tank) == false
        and measurements[i].is_same.get(to) == false
    }
  }
}

spec fn is_in_order(measurements: [Measurement]) -> Bool {
  every i in 1..measurements.size { measurements[i - 1].at.minutes < measurements[i].at.minutes }
}

// All but a transfer takes oil off the lease, and so can add its barrels to production.
pub spec fn fits_its_tank(movement: Movement, tanks: [Tank]) -> Bool {
  movement.kind is :transfer(_)
    or (tanks.get(movement.tank) is some(tank)
      and movement.barrels <= tank.tank_table.top().barrels)
}

pub spec fn movements_of(lines: [Line], tanks: [Tank]) -> [Movement] {
  lines.filter_map(line => movement_in(line.entry, tanks) catch _ { none })
}

// This leaves out an entry that names an unknown tank. `check_movements` refuses that, so that a
// wrong measurement is reported first, and then the first wrong movement, whatever is wrong with
// it.
pub fn read_movements(lines: [Line], tanks: [Tank]) -> List<Movement> {
  claim result == movements_of(lines, tanks)

  lines.filter_map(line => movement_in(line.entry, tanks) catch _ { none })
}

pub fn check_movements(lines: [Line], tanks: [Tank], measurements: [Measurement]) {
  // So no ticket, transfer or loss was left out.
  claim if succeeds {
    every line in lines { movement_in(line.entry, tanks) returns _ }
  }

  claim if succeeds {
    every movement in movements_of(lines, tanks) { fits_its_tank(movement, tanks) }
  }

  claim if succeeds and is_in_order(measurements) {
    every movement in movements_of(lines, tanks) { is_not_hidden_by_same(movement, measurements) }
  }

  var ticket_lines = Map<Text, Int>(), movement_lines = Map<Movement, Int>()
  for line in lines {
    on_line(line.number, () => {
      if line.entry is :ticket(_, number, _, _) {
        if ticket_lines.get(number) is some(first) {
          fail refusal("ticket {number} is already on line {first}")
        }

        ticket_lines[number] = line.number
      }

      movement = movement_in(line.entry, tanks) else return
      if movement_lines.get(movement) is some(first) {
        fail refusal("line {first} already has the same time, tank and barrels")
      }

      check_movement(movement, tanks, measurements)
      movement_lines[movement] = line.number
    })
  }
}

spec fn is_written_as(movement: Movement, written: Entry, tanks: [Tank]) -> Bool {
  if movement.tank >= tanks.size { return false }
  tank = tanks[movement.tank].name
  (at, barrels) = (movement.at, movement.barrels)
  match movement.kind {
    :pickup => written is :ticket(_, number, _, _) and written == :ticket(at, number, tank, barrels)
    :known_loss => written == :loss(at, tank, barrels)
    :transfer(to) => to < tanks.size and written == :transfer(at, tank, tanks[to].name, barrels)
  }
}

pub fn movement_in(written: Entry, tanks: [Tank]) -> Movement? {
  claim if succeeds {
    (result is not none)
      == (written is :ticket(_, _, _, _) | :loss(_, _, _) | :transfer(_, _, _, _))
  }

  claim if succeeds and result is some(movement) { is_written_as(movement, written, tanks) }

  match written {
    :ticket(at, _, tank, barrels) => Movement {
      at,
      tank: find_tank(tanks, tank),
      barrels,
      kind: :pickup,
    }
    :loss(at, tank, barrels) => Movement {
      at,
      tank: find_tank(tanks, tank),
      barrels,
      kind: :known_loss,
    }
    :transfer(at, from, to, barrels) => Movement {
      at,
      tank: find_tank(tanks, from),
      barrels,
      kind: :transfer(find_tank(tanks, to)),
    }
    :tank(_, _) | :well(_) | :well_test(_, _, _) | :gauge(_) | :sale(_, _) => none
  }
}

fn check_movement(movement: Movement, tanks: [Tank], measurements: [Measurement]) {
  claim if succeeds { fits_its_tank(movement, tanks) }
  claim if succeeds and is_in_order(measurements) { is_not_hidden_by_same(movement, measurements) }

  next = measurements.partition_point(measurement => measurement.at < movement.at)
  if next == 0 {
    fail refusal("the tanks weren't measured before {movement.at}")
  }

  around = measurements[next - 1..].first_items(2)
  check_is_measured(movement.tank, tanks, around)

  from = tanks[movement.tank]
  match movement.kind {
    :pickup | :known_loss => if movement.barrels > from.tank_table.top().barrels {
      fail refusal("tank {from.name} holds only {from.tank_table.top().barrels} barrels")
    }
    :transfer(to) => {
      if to == movement.tank { fail refusal("a transfer needs two different tanks") }
      check_is_measured(to, tanks, around)
      if measurements.get(next) is some(after) {
        check_is_really_read(movement.tank, tanks, after)
        check_is_really_read(to, tanks, after)
      }
    }
  }
}

fn check_is_measured(tank: Size, tanks: [Tank], measurements: [Measurement]) {
  if measurements.first_where(measurement => measurement.readings[tank] is none) is some(without) {
    fail refusal("tank {tanks[tank].name} wasn't measured at {without.at}")
  }
}

// If `same` hid either end of a transfer, the oil that moved would count as production, in that
// interval or when the tank is next read.
fn check_is_really_read(tank: Size, tanks: [Tank], after: Measurement) {
  if after.is_same[tank] {
    fail refusal(
      "tank {tanks[tank].name} had a transfer, so it needs its depths at {after.at}, not 'same'"
    )
  }
}
