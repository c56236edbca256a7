// Predicts when each tank will fill. Where it has a choice it errs early, since an early truck
// costs less than a spill.
import ./balance { Movement }
import ./book { Book, Measurement }
import ./ledger { Interval }
import ./trend { Rate, gauge_error, week }
import ./units { Barrels, Time }

// A day's measurement may come a few hours early, and one much shorter is mostly gauge error.
const short_day = 20 * 60

// `full_in` counts from now, and is negative if the tank is overdue. It's `unknown` until the
// record shows how fast the tanks fill.
pub type Outlook = full_in(minutes: Int) | not_filling | unknown

pub fn outlooks(lease: Book, last: Measurement, record: [Interval], now: Time) -> List<Outlook> {
  rates = fill_rates(record)
  List.filled_by(
    lease.tanks.size,
    tank => outlook(lease, last, tank, rates.map(all => all[tank]), now),
  )
}

fn outlook(lease: Book, last: Measurement, tank: Size, rate: Rate?, now: Time) -> Outlook {
  // A measurement that's dated in the future gives the tank no more time.
  elapsed = max(now.minutes - last.at.minutes, 0)
  if room(lease, last, tank, now) <= 0 { return :full_in(-elapsed) }
  flow = rate else return :unknown
  if flow.barrels <= 0 { return :not_filling }
  space = room_for_flow(lease, last, tank, flow, now)
  :full_in(Int(space * flow.minutes / flow.barrels.units) - elapsed)
}

// The room at the last measurement, with what's been entered since but without the wells' flow.
pub fn room(lease: Book, last: Measurement, tank: Size, now: Time) -> Barrels {
  Barrels.units(Int(room_for_flow(lease, last, tank, Rate { barrels: 0, minutes: 1 }, now)))
}

// How many hundredths of a barrel can flow in, counting from the last measurement, until the tank
// is full. Whatever an entry says, it can do no more than empty the tank of the oil that it had
// then.
fn room_for_flow(lease: Book, last: Measurement, tank: Size, flow: Rate, now: Time) -> i128 {
  when_empty = i128((lease.tanks[tank].tank_table.top().barrels - last.water[tank]).units)
  var space = when_empty - last.oil[tank].units
  var entered = lease.movements.filter(movement => is_counted(movement, tank, last.at, now))

  // Within a minute, oil is taken to leave before any arrives, since that leaves less room.
  entered.sort_by_int(
    movement => 2 * movement.at.minutes + if movement.tank == tank { 0 } else { 1 }
  )
  for movement in entered {
    if movement.tank == tank {
      flowed = i128(flow.barrels.units) * (movement.at.minutes - last.at.minutes) / flow.minutes
      space = min(space + movement.barrels.units, when_empty + flowed)
    } else {
      space -= movement.barrels.units
    }
  }

  space
}

// Oil hasn't left if it's dated in the future. Otherwise a ticket with a mistyped year would add
// its barrels to the room after every measurement.
fn is_counted(movement: Movement, tank: Size, measured: Time, now: Time) -> Bool {
  movement.at > measured
    and if movement.tank == tank { movement.at <= now } else { movement.kind == :transfer(tank) }
}

// How fast each tank fills. The flow is the last week's or the last day's,
// whichever is faster, and it goes where the last day's went, since the family switches tanks.
fn fill_rates(record: [Interval]) -> List<Rate>? {
  usable = record.filter(interval => trend.shows_production(interval))
  last_week = trend.latest(usable, week)
  last_day = trend.latest(usable, short_day)
  flow = faster(try trend.rate(last_week, liquid_made), try trend.rate(last_day, liquid_made))

  // Tanks are often switched as a truck comes, so a clear rise counts even beside a missing ticket.
  newest = trend.latest(record, short_day)
  guide = if newest.sum(liquid_made) > gauge_error {
    newest
  } else if last_day.sum(liquid_made) > 0 {
    last_day
  } else {
    last_week
  }

  rises =
    List.filled_by(guide[0].tank_gains.size, tank => guide.sum(each => liquid_rise(each, tank)))
  all = rises.sum()
  rises.map(rise => part_of(flow, rise, all))
}

fn faster(one: Rate, other: Rate) -> Rate {
  if i128(one.barrels.units) * other.minutes >= i128(other.barrels.units) * one.minutes {
    one
  } else {
    other
  }
}

fn part_of(flow: Rate, rise: Barrels, all: Barrels) -> Rate {
  if rise <= 0 { return Rate { ..flow, barrels: 0 } }
  Rate {
    ..flow,
    barrels: flow.barrels.mul_div(rise.units, all.units, :ceiling)
      else panic("a part is no more than the whole"),
  }
}

// Water isn't production, but it fills a tank just the same.
fn liquid_made(interval: Interval) -> Barrels {
  interval.balance.production + interval.new_water.sum()
}

fn liquid_rise(interval: Interval, tank: Size) -> Barrels {
  max(interval.tank_gains[tank], 0) + interval.new_water[tank]
}
