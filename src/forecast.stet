// Predicts when each tank will fill. Where it has a choice it errs early, since an early truck
// costs less than a spill.
import ./book { Book }
import ./book/measurements { Measurement }
import ./ledger { Interval }
import ./tank_room { has_room, is_start, room, room_for_flow, room_from }
import ./trend { Rate, Stretch, faster, gauge_error, short_day }
import ./units { Barrels, Time }
import ./well_flow

part forecast_proofs

// `full_in` counts from now, and is negative if the tank is overdue. It's `unknown` until the
// record shows how fast the tanks fill.
pub type Outlook = full_in(minutes: Int) | not_filling | unknown

// How fast a tank fills by each of the forecast's rules, or none if the rule doesn't apply to it.
data Rates {
  share_of_flow: Rate?,   // its part of what the wells have been making
  last_day: Rate?,        // its inflow in the last day
  last_hours: Rate?,      // its inflow in the intervals that began in the last 20 hours
  by_transfers: Rate?,    // its week's rise with transfers, if those keep filling it
  after_idle_day: Rate?,  // its week's rise without transfers, if the last day had no flow
}

pub fn outlooks(lease: Book, last: Measurement, record: [Interval], now: Time) -> List<Outlook> {
  claim result.size == lease.tanks.size
  claim every tank, found in result {
    has_room(lease, last, tank, now) or (found is :full_in(left) and left <= 0)
  }

  // Whatever else the record shows, a tank with over a barrel of inflow in a last interval of 20
  // hours or more doesn't run over before its forecast if it keeps on like that.
  claim every tank, found in result {
    is_in_time(found, last_day_rate_of(record, tank), lease, last, tank, now)
  }

  // Nor does one with over a barrel of inflow between measurements of the last 20 hours, if it gets
  // as much in every 20 hours to come.
  claim every tank, found in result {
    is_in_time(found, last_hours_rate_of(record, last, tank), lease, last, tank, now)
  }

  // Nor does one that transfers keep filling, if it goes on rising as measured over the last week.
  claim every tank, found in result {
    is_in_time(found, transfers_rate_of(trend.last_week(record), tank), lease, last, tank, now)
  }

  // After a day without flow, nor does any tank that goes on as its own liquid rose that week.
  claim if is_without_flow(trend.latest(record, 20 * 60), lease.tanks.size) {
    every tank, found in result {
      is_in_time(found, idle_day_rate_of(trend.last_week(record), tank), lease, last, tank, now)
    }
  }

  shares = well_flow.tank_shares(record)
  last_week = trend.last_week(record)
  is_idle = had_no_flow(trend.latest(record, short_day), lease.tanks.size)
  List.filled_by(lease.tanks.size, tank => {
    rates = Rates {
      share_of_flow: shares.map(all => all[tank]),
      last_day: last_day_rate(record, tank),
      last_hours: last_hours_rate(record, last, tank),
      by_transfers: transfers_rate(last_week, tank),
      after_idle_day: if is_idle { idle_day_rate(last_week, tank) } else { none },
    }

    soonest_outlook(lease, last, tank, rates, now)
  })
}

// The flow leaves out days with a missing ticket, so it can be slower than a tank has just filled.
fn last_day_rate(record: [Interval], tank: Size) -> Rate? {
  claim if last_day_rate_of(record, tank) is some(rate) { result == rate }

  if_clear(try trend.latest(record, short_day).rate(each => each.tanks[tank].inflow()))
}

// The last hours count by themselves too, since the interval before them may have been long and
// idle. What they brought is spread over a day.
fn last_hours_rate(record: [Interval], last: Measurement, tank: Size) -> Rate? {
  claim result == last_hours_rate_of(record, last, tank)

  last_hours = trend.begun_within(record, short_day, last.at)
  inflow = last_hours.total(each => each.tanks[tank].inflow())
  prove inflow.units == last_hours.portions.sum(each => inflow_of(each.interval, tank))
  if_clear(Rate { barrels: inflow, minutes: short_day })
}

// A tank that received transfers in more than one of the week's intervals is taken to go on rising
// as it was measured to, whatever amounts were written.
fn transfers_rate(last_week: Stretch, tank: Size) -> Rate? {
  claim result == transfers_rate_of(last_week, tank)

  if last_week.portions.count(each => each.interval.tanks[tank].received_transfer) < 2 {
    return none
  }

  if_clear(try last_week.rate(each => each.tanks[tank].rise_with_transfers))
}

// A day without flow doesn't show where the flow goes, though a misread tape can make it seem to.
// So the tank then also goes by its own rise in the last week, however small that was.
fn idle_day_rate(last_week: Stretch, tank: Size) -> Rate? {
  claim result == idle_day_rate_of(last_week, tank)

  rate = try last_week.rate(each => each.tanks[tank].rise_without_transfers)
  if rate.barrels > 0 { rate } else { none }
}

fn had_no_flow(day: Stretch, tanks: Size) -> Bool {
  proved require day.is_uncut()
  claim result == is_without_flow(day, tanks)

  for tank in 0..tanks {
    rise = day.total(each => each.tanks[tank].rise_without_transfers)
    prove rise.units
      == day.portions.sum(each => rise_without_transfers_of(each.interval, tank).units)
    if rise > gauge_error { return false }
  }

  true
}

// Returns none if the barrels could be gauge error.
fn if_clear(rate: Rate) -> Rate? {
  if rate.barrels > gauge_error { rate } else { none }
}

// Three of the rules measure the wells' flow into the tank, and the fastest is believed.
fn Rates.flow(self) -> Rate? {
  claim if @share_of_flow is some(speed) { keeps_up(result, speed) }
  claim if @last_day is some(speed) { keeps_up(result, speed) }
  claim if @last_hours is some(speed) { keeps_up(result, speed) }

  at_least(at_least(@share_of_flow, @last_day), @last_hours)
}

// The other two rules can only bring the flow's forecast forward. That takes comparing the times:
// what has flowed in is rounded down, so a slightly faster rate can give a later time.
fn soonest_outlook(lease: Book, last: Measurement, tank: Size, rates: Rates, now: Time) -> Outlook {
  claim is_in_time(result, rates.last_day, lease, last, tank, now)
  claim is_in_time(result, rates.last_hours, lease, last, tank, now)
  claim is_in_time(result, rates.by_transfers, lease, last, tank, now)
  claim is_in_time(result, rates.after_idle_day, lease, last, tank, now)

  // Neither rule makes the forecast later, or changes it for a tank that it doesn't apply to.
  spec usual = outlook(lease, last, tank, rates.flow(), now)
  spec with_transfers = outlook(lease, last, tank, at_least(rates.flow(), rates.by_transfers), now)
  claim is_no_later(result, usual) and is_no_later(result, with_transfers)
  claim result == usual
    or (rates.by_transfers is not none and result == with_transfers)
    or (rates.after_idle_day is some(own) and result == outlook(lease, last, tank, own, now))

  flow = rates.flow()
  var soonest = outlook(lease, last, tank, flow, now)
  if rates.by_transfers is some(rate) {
    soonest = sooner(soonest, outlook(lease, last, tank, at_least(flow, rate), now))
  }

  if rates.after_idle_day is some(rate) {
    soonest = sooner(soonest, outlook(lease, last, tank, rate, now))
  }

  soonest
}

fn at_least(rate: Rate?, minimum: Rate?) -> Rate? {
  claim if minimum is some(speed) { keeps_up(result, speed) }
  claim every speed: Rate {
    if keeps_up(rate, speed) { keeps_up(result, speed) }
  }

  least = minimum else return rate
  faster(rate else least, least)
}

fn sooner(one: Outlook, other: Outlook) -> Outlook {
  :full_in(other_left) = other else return one
  if one is :full_in(left) and left <= other_left { one } else { other }
}

// When the tank will be full at this one rate.
fn outlook(lease: Book, last: Measurement, tank: Size, rate: Rate?, now: Time) -> Outlook {
  spec is_filling = rate is some(speed) and speed.barrels > 0
  claim (result is :full_in(_)) == (is_filling or not has_room(lease, last, tank, now))
  claim if result is :unknown { rate is none }
  claim if not has_room(lease, last, tank, now) { result is :full_in(left) and left <= 0 }

  // The tank doesn't run over before that time, and a minute later it's full.
  claim if result is :full_in(left) and left > 0 {
    rate is some(speed) and lasts(lease, last, tank, speed, now, left, 0)
  }

  claim if result is :full_in(left) and has_room(lease, last, tank, now) {
    rate is some(speed) and not lasts(lease, last, tank, speed, now, left + 1, 1)
  }

  // A measurement that's dated in the future gives the tank no more time.
  elapsed = max(now.minutes - last.at.minutes, 0)
  if room(lease, last, tank, now) <= 0 { return :full_in(-elapsed) }
  flow = rate else return :unknown
  if flow.barrels <= 0 { return :not_filling }
  space = room_for_flow(lease, last, tank, flow, now)
  :full_in(Int(space * flow.minutes / flow.barrels.units) - elapsed)
}
