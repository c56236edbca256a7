// What a tank holds since its last measurement, for the claims about its room and its forecast.
// Times are in minutes, and amounts in hundredths of a barrel.
part of tank_room

// What the movement does to the tank, for someone who starts to count at `start`. In that minute,
// oil that leaves has already gone, and oil that arrives is still to come.
spec fn change(movement: Movement, tank: Int, measured: Time, start: Int, now: Time) -> Int {
  at = movement.at.minutes
  if movement.tank == tank {
    if start < at <= now.minutes { -movement.barrels.units } else { 0 }
  } else if movement.kind is :transfer(to)
      and to == tank
      and measured.minutes < at
      and start <= at {
    movement.barrels.units
  } else {
    0
  }
}

// The most room that the tank can have, going by what's been entered from `start` on. It starts
// with the oil that was measured or, at any later time, with none.
pub spec fn room_from(lease: Book, last: Measurement, tank: Int, start: Int, now: Time) -> Int {
  if not 0 <= tank < min(lease.tanks.size, min(last.oil.size, last.water.size)) { return 0 }
  lease.tanks[tank].tank_table.top().barrels.units
    - last.water[tank].units
    - (if start == last.at.minutes { last.oil[tank].units } else { 0 })
    - lease.movements.sum(each => change(each, tank, last.at, start, now))
}

// Whether this is a time from the last measurement until now.
pub spec fn is_start(start: Int, last: Measurement, now: Time) -> Bool {
  start == last.at.minutes or last.at.minutes < start <= now.minutes
}

pub spec fn has_room(lease: Book, last: Measurement, tank: Int, now: Time) -> Bool {
  every start: Int {
    not is_start(start, last, now) or room_from(lease, last, tank, start, now) > 0
  }
}

spec fn flow_in(flow: Rate, minutes: Int) -> Int { flow.barrels.units * minutes / flow.minutes }

// For the loop in `room_for_flow`. It's `room_from` by some of the entries, with what had flowed in
// before `start` added.
spec fn space_from(
  entered: [Movement],
  tank: Int,
  when_empty: Int,
  oil: Int,
  flow: Rate,
  measured: Time,
  start: Int,
  now: Time,
) -> Int {
  when_empty
    + (if start == measured.minutes { -oil } else { flow_in(flow, start - measured.minutes) })
    - entered.sum(each => change(each, tank, measured, start, now))
}
