// Predicts when each tank will fill. Where it has a choice it errs early, since an early truck
// costs less than a spill.
import ./book { Book, Measurement }
import ./ledger { Interval }
import ./trend { gauge_error, week }
import ./units { Barrels, Time }

// A day's measurement may come a few hours early, and one much shorter is mostly gauge error.
const short_day = 20 * 60

// How long each tank has from now, which is none if it isn't filling, and negative if it's overdue.
// Returns none if the record doesn't yet show how fast the tanks fill.
pub fn minutes_left(lease: Book, record: [Interval], now: Time) -> List<F64?>? {
  last = try lease.measurements.last()
  rates = try fill_rates(record)
  elapsed = F64(now.minutes - last.at.minutes)
  List.filled_by(
    lease.tanks.size,
    tank => minutes_to_fill(room(lease, last, tank), rates[tank]).map(minutes => minutes - elapsed),
  )
}

fn minutes_to_fill(space: Barrels, rate: F64) -> F64? {
  if space <= 0 { 0 } else if rate > 0 { F64(space) / rate } else { none }
}

// The room at the last measurement, with what's been entered since but without the wells' flow.
pub fn room(lease: Book, last: Measurement, tank: Size) -> Barrels {
  var space = lease.tanks[tank].tank_table.top().barrels - last.oil[tank] - last.water[tank]
  for movement in lease.movements {
    if movement.at <= last.at { continue }
    if movement.tank == tank { space += movement.barrels }
    if movement.kind == :transfer(tank) { space -= movement.barrels }
  }

  space
}

// The barrels a minute that flow into each tank. The flow is the last week's or the last day's,
// whichever is faster, and it goes where the last day's went, since the family switches tanks.
fn fill_rates(record: [Interval]) -> List<F64>? {
  usable = record.filter(interval => trend.shows_production(interval))
  last_week = trend.latest(usable, week)
  last_day = trend.latest(usable, short_day)
  flow = max(try flow_per_minute(last_week), try flow_per_minute(last_day))

  // Tanks are often switched as a truck comes, so a clear rise counts even beside a missing ticket.
  newest = trend.latest(record, short_day)
  guide = if newest.sum(liquid_made) > gauge_error {
    newest
  } else if last_day.sum(liquid_made) > 0 {
    last_day
  } else {
    last_week
  }

  rises =
    List.filled_by(guide[0].tank_gains.size, tank => guide.sum(each => liquid_rise(each, tank)))
  all = rises.sum()
  rises.map(rise => if rise > 0 { flow * F64(rise) / F64(all) } else { 0 })
}

fn flow_per_minute(record: [Interval]) -> F64? {
  rate = try trend.rate(record, liquid_made)
  F64(rate.barrels) / F64(rate.minutes)
}

// Water isn't production, but it fills a tank just the same.
fn liquid_made(interval: Interval) -> Barrels {
  interval.balance.production + interval.new_water.sum()
}

fn liquid_rise(interval: Interval, tank: Size) -> Barrels {
  max(interval.tank_gains[tank], 0) + interval.new_water[tank]
}
