// How much more a tank can take, going by its last measurement and the entries since.
import ./balance { Movement }
import ./book { Book }
import ./book/measurements { Measurement }
import ./trend { Rate }
import ./units { Barrels, Time }

part tank_room_proofs

// The room at the last measurement, with what's been entered since but without the wells' flow.
pub fn room(lease: Book, last: Measurement, tank: Size, now: Time) -> Barrels {
  claim result <= lease.tanks[tank].tank_table.top().barrels - last.water[tank]

  // It's the least that the measurement and the entries allow, and no less.
  claim every start: Int {
    if is_start(start, last, now) { result.units <= room_from(lease, last, tank, start, now) }
  }

  claim any start: Int {
    is_start(start, last, now) and result.units == room_from(lease, last, tank, start, now)
  }

  Barrels.units(Int(room_for_flow(lease, last, tank, Rate { barrels: 0, minutes: 1 }, now)))
}

// How many hundredths of a barrel can flow in, counting from the last measurement, until the tank
// is full. Whatever an entry says, it can do no more than empty the tank of the oil that it had
// then.
pub fn room_for_flow(lease: Book, last: Measurement, tank: Size, flow: Rate, now: Time) -> i128 {
  require flow.barrels >= 0
  claim tank < min(lease.tanks.size, min(last.oil.size, last.water.size))
  claim every start: Int {
    if is_start(start, last, now) {
      result <= room_from(lease, last, tank, start, now) + flow_in(flow, start - last.at.minutes)
    }
  }

  claim any start: Int {
    is_start(start, last, now)
      and result
        == room_from(lease, last, tank, start, now) + flow_in(flow, start - last.at.minutes)
  }

  when_empty = i128((lease.tanks[tank].tank_table.top().barrels - last.water[tank]).units)
  var space = when_empty - last.oil[tank].units
  var entered = lease.movements.filter(movement => is_counted(movement, tank, last.at, now))

  // Within a minute, oil is taken to leave before any arrives, since that leaves less room.
  entered.sort_by_int(
    movement => 2 * movement.at.minutes + if movement.tank == tank { 0 } else { 1 }
  )
  spec oil = last.oil[tank].units

  // The latest time at which an entry took more than the tank had, or else the measurement's.
  spec var emptied = last.at.minutes
  for done, movement in entered {
    invariant every start: Int {
      if is_start(start, last, now) {
        space <= space_from(entered[..done], tank, when_empty, oil, flow, last.at, start, now)
      }
    }

    invariant is_start(emptied, last, now)
      and space == space_from(entered[..done], tank, when_empty, oil, flow, last.at, emptied, now)
    invariant emptied == last.at.minutes or (done > 0 and emptied <= entered[done - 1].at.minutes)

    if movement.tank == tank {
      flowed = i128(flow.barrels.units) * (movement.at.minutes - last.at.minutes) / flow.minutes
      spec emptied = if space + movement.barrels.units > when_empty + flowed {
        movement.at.minutes
      } else {
        emptied
      }

      space = min(space + movement.barrels.units, when_empty + flowed)
    } else {
      space -= movement.barrels.units
    }
  }

  prove every start: Int {
    if is_start(start, last, now) {
      entered.sum(each => change(each, tank, last.at, start, now))
        == lease.movements.sum(each => change(each, tank, last.at, start, now))
    }
  }

  space
}

// Oil hasn't left if it's dated in the future. Otherwise a ticket with a mistyped year would add
// its barrels to the room after every measurement.
fn is_counted(movement: Movement, tank: Size, measured: Time, now: Time) -> Bool {
  movement.at > measured
    and if movement.tank == tank { movement.at <= now } else { movement.kind == :transfer(tank) }
}
