// Predicts when each tank will fill. Where it has a choice it errs early, since an early truck
// costs less than a spill.
import ./book { Book, Measurement }
import ./ledger { Interval }
import ./tank_room { has_room, is_start, room, room_for_flow, room_from }
import ./trend { Rate, Stretch, faster, gauge_error, short_day }
import ./units { Barrels, Time }
import ./well_flow { liquid_rise }

part forecast_proofs

// `full_in` counts from now, and is negative if the tank is overdue. It's `unknown` until the
// record shows how fast the tanks fill.
pub type Outlook = full_in(minutes: Int) | not_filling | unknown

pub fn outlooks(lease: Book, last: Measurement, record: [Interval], now: Time) -> List<Outlook> {
  claim result.size == lease.tanks.size
  claim every tank, found in result {
    has_room(lease, last, tank, now) or (found is :full_in(left) and left <= 0)
  }

  // Whatever else the record shows, a tank that rose by over a barrel in a last interval of 20
  // hours or more doesn't run over before its forecast if it keeps on like that.
  claim every tank, found in result {
    if last_day_rise(record, tank) is some(speed) {
      found is :full_in(left) and (left <= 0 or lasts(lease, last, tank, speed, now, left, 0))
    }
  }

  // Nor does one that rose by over a barrel between measurements of the last 20 hours, if it gains
  // as much in every 20 hours to come.
  claim every tank, found in result {
    if late_rise(record, last, tank) is some(speed) {
      found is :full_in(left) and (left <= 0 or lasts(lease, last, tank, speed, now, left, 0))
    }
  }

  // Nor does one that transfers keep filling, if it goes on rising as measured over the last week.
  claim every tank, found in result {
    if rise_with_transfers(trend.last_week(record), tank) is some(speed) {
      found is :full_in(left) and (left <= 0 or lasts(lease, last, tank, speed, now, left, 0))
    }
  }

  // After a day without flow, nor does any tank that goes on as its own liquid rose that week.
  claim if is_without_flow(trend.latest(record, 20 * 60), lease.tanks.size) {
    every tank, found in result {
      if own_rise(trend.last_week(record), tank) is some(speed) {
        found is :full_in(left) and (left <= 0 or lasts(lease, last, tank, speed, now, left, 0))
      }
    }
  }

  shares = well_flow.tank_shares(record)
  last_week = trend.last_week(record)
  is_idle = had_no_flow(trend.latest(record, short_day), lease.tanks.size)
  List.filled_by(lease.tanks.size, tank => {
    usual = tank_outlook(lease, last, tank, shares.map(all => all[tank]), record, last_week, now)
    if is_idle { idle_outlook(lease, last, tank, usual, last_week, now) } else { usual }
  })
}

fn had_no_flow(day: [Interval], tanks: Size) -> Bool {
  claim result == is_without_flow(day, tanks)

  for tank in 0..tanks {
    if day.sum(each => each.own_rises[tank]) > gauge_error { return false }
  }

  true
}

// A day without flow doesn't show where the flow goes, though a misread tape can make it seem to.
// So the tank also goes by its own rise in the last week, however small that was.
fn idle_outlook(
  lease: Book,
  last: Measurement,
  tank: Size,
  usual: Outlook,
  last_week: Stretch,
  now: Time,
) -> Outlook {
  claim if own_rise(last_week, tank) is some(speed) {
    result is :full_in(left) and (left <= 0 or lasts(lease, last, tank, speed, now, left, 0))
  }

  // This never makes the forecast later, and changes it only for a tank that rose.
  claim if usual is :full_in(latest) { result is :full_in(left) and left <= latest }
  claim if own_rise(last_week, tank) is none { result == usual }

  own = own_rate(last_week, tank) else return usual
  sooner(usual, outlook(lease, last, tank, own, now))
}

// Returns none unless the tank rose.
fn own_rate(last_week: Stretch, tank: Size) -> Rate? {
  claim result == own_rise(last_week, tank)

  rate = try last_week.rate(each => each.own_rises[tank])
  if rate.barrels > 0 { rate } else { none }
}

fn tank_outlook(
  lease: Book,
  last: Measurement,
  tank: Size,
  share: Rate?,
  record: [Interval],
  last_week: Stretch,
  now: Time,
) -> Outlook {
  claim if last_day_rise(record, tank) is some(speed) {
    result is :full_in(left) and (left <= 0 or lasts(lease, last, tank, speed, now, left, 0))
  }

  claim if late_rise(record, last, tank) is some(speed) {
    result is :full_in(left) and (left <= 0 or lasts(lease, last, tank, speed, now, left, 0))
  }

  claim if rise_with_transfers(last_week, tank) is some(speed) {
    result is :full_in(left) and (left <= 0 or lasts(lease, last, tank, speed, now, left, 0))
  }

  // Transfers never make the forecast later, and change it only for a tank that they keep filling.
  spec otherwise = outlook(lease, last, tank, fill_rate(share, record, last, tank), now)
  claim if otherwise is :full_in(latest) { result is :full_in(left) and left <= latest }
  claim if rise_with_transfers(last_week, tank) is none { result == otherwise }

  flow = fill_rate(share, record, last, tank)
  by_flow = outlook(lease, last, tank, flow, now)
  measured = rate_with_transfers(last_week, tank) else return by_flow

  // What has flowed in is rounded down, so a slightly faster rate can give a later time.
  sooner(by_flow, outlook(lease, last, tank, at_least(flow, measured), now))
}

fn sooner(one: Outlook, other: Outlook) -> Outlook {
  :full_in(other_left) = other else return one
  if one is :full_in(left) and left <= other_left { one } else { other }
}

// How fast the tank rose in the last week, if it received transfers in more than one interval.
fn rate_with_transfers(last_week: Stretch, tank: Size) -> Rate? {
  claim rise_with_transfers(last_week, tank)
    == if result is some(rate) and rate.barrels > 1 { result } else { none }

  if last_week.portions.count(each => each.interval.received_transfer[tank]) < 2 { return none }
  last_week.rate(each => each.measured_rises[tank])
}

// The flow leaves out days with a missing ticket, so it can be slower than a tank's own rise. The
// last hours count by themselves too, since the interval before them may have been long and idle.
fn fill_rate(share: Rate?, record: [Interval], last: Measurement, tank: Size) -> Rate? {
  claim if last_day_rise(record, tank) is some(speed) { keeps_up(result, speed) }
  claim if late_rise(record, last, tank) is some(speed) { keeps_up(result, speed) }
  claim if share is some(speed) { keeps_up(result, speed) }

  last_day =
    trend.rate(trend.latest(record, short_day), each => liquid_rise(each, tank)) else return share
  last_hours = record.filter(each => last.at.minutes - each.start.minutes < short_day)
  late = Rate { barrels: last_hours.sum(each => liquid_rise(each, tank)), minutes: short_day }
  at_least(at_least(share, last_day), late)
}

// A rise that could be gauge error doesn't count.
fn at_least(rate: Rate?, rise: Rate) -> Rate? {
  claim if rise.barrels > 1 { keeps_up(result, rise) }
  claim every speed: Rate {
    if keeps_up(rate, speed) { keeps_up(result, speed) }
  }

  if rise.barrels > gauge_error { faster(rate else rise, rise) } else { rate }
}

fn outlook(lease: Book, last: Measurement, tank: Size, rate: Rate?, now: Time) -> Outlook {
  spec is_filling = rate is some(speed) and speed.barrels > 0
  claim (result is :full_in(_)) == (is_filling or not has_room(lease, last, tank, now))
  claim if result is :unknown { rate is none }
  claim if not has_room(lease, last, tank, now) { result is :full_in(left) and left <= 0 }

  // The tank doesn't run over before that time, and a minute later it's full.
  claim if result is :full_in(left) and left > 0 {
    rate is some(speed) and lasts(lease, last, tank, speed, now, left, 0)
  }

  claim if result is :full_in(left) and has_room(lease, last, tank, now) {
    rate is some(speed) and not lasts(lease, last, tank, speed, now, left + 1, 1)
  }

  // A measurement that's dated in the future gives the tank no more time.
  elapsed = max(now.minutes - last.at.minutes, 0)
  if room(lease, last, tank, now) <= 0 { return :full_in(-elapsed) }
  flow = rate else return :unknown
  if flow.barrels <= 0 { return :not_filling }
  space = room_for_flow(lease, last, tank, flow, now)
  :full_in(Int(space * flow.minutes / flow.barrels.units) - elapsed)
}
