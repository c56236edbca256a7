// What the forecast promises, and each rule's rate worked out again for the claims. Times are in
// minutes, and amounts in hundredths of a barrel.
part of forecast

// Whether the tank takes this flow for so many minutes from now, with `spare` still to go.
spec fn lasts(
  lease: Book,
  last: Measurement,
  tank: Int,
  flow: Rate,
  now: Time,
  minutes: Int,
  spare: Int,
) -> Bool {
  end = max(now.minutes, last.at.minutes) + minutes
  every start: Int {
    not is_start(start, last, now)
      or flow.barrels.units * (end - start)
        <= (room_from(lease, last, tank, start, now) - spare) * flow.minutes
  }
}

// Whether a tank that fills at this rate is forecast to be full before it runs over, or else now.
// One that has no rate, or isn't filling, can't run over.
spec fn is_in_time(
  found: Outlook,
  rate: Rate?,
  lease: Book,
  last: Measurement,
  tank: Int,
  now: Time,
) -> Bool {
  if rate is not some(speed) or speed.barrels <= 0 { return true }
  found is :full_in(left) and (left <= 0 or lasts(lease, last, tank, speed, now, left, 0))
}

spec fn is_no_later(found: Outlook, other: Outlook) -> Bool {
  :full_in(latest) = other else return true
  found is :full_in(left) and left <= latest
}

spec fn inflow_of(interval: Interval, tank: Int) -> Int {
  change = interval.tanks.get(tank) else return 0
  max(change.oil_gain.units, 0) + change.new_water.units
}

// The rate of the tank's inflow in a last interval of 20 hours or more, if it was over a barrel.
spec fn last_day_rate_of(record: [Interval], tank: Int) -> Rate? {
  day = record.last() else return none
  minutes = day.end.minutes - day.start.minutes
  if minutes >= 20 * 60 { clear_rate(inflow_of(day, tank), minutes) } else { none }
}

// The same for all the intervals that began within 20 hours of the last measurement.
spec fn last_hours_rate_of(record: [Interval], last: Measurement, tank: Int) -> Rate? {
  late = record.filter(each => last.at.minutes - each.start.minutes < 20 * 60)
  clear_rate(late.sum(each => inflow_of(each, tank)), 20 * 60)
}

// The same for its rise with transfers in the last week, if it received one in two or more of
// that week's intervals.
spec fn transfers_rate_of(last_week: Stretch, tank: Int) -> Rate? {
  recent = last_week.portions
  if recent.count(each => each.interval.tanks.get(tank)?.received_transfer == true) < 2 {
    return none
  }

  clear_rate(
    recent.sum(each => each.of(each.interval.tanks.get(tank)?.rise_with_transfers else 0).units),
    recent.sum(each => each.minutes),
  )
}

// Whether no tank's own liquid rose by over a barrel in these intervals.
spec fn is_without_flow(day: Stretch, tanks: Int) -> Bool {
  every tank in 0..tanks {
    day.portions.sum(each => rise_without_transfers_of(each.interval, tank).units) <= 100
  }
}

spec fn rise_without_transfers_of(interval: Interval, tank: Int) -> Barrels {
  interval.tanks.get(tank)?.rise_without_transfers else 0
}

// How fast the tank's own liquid rose in the last week, if it rose at all.
spec fn idle_day_rate_of(last_week: Stretch, tank: Int) -> Rate? {
  rise =
    last_week.portions.sum(each => each.of(rise_without_transfers_of(each.interval, tank)).units)
  rising_rate(rise, last_week.portions.sum(each => each.minutes))
}

spec fn clear_rate(amount: Int, minutes: Int) -> Rate? {
  if amount > 100 { rising_rate(amount, minutes) } else { none }
}

spec fn rising_rate(amount: Int, minutes: Int) -> Rate? {
  if 0 < amount <= Int.max_value() and 0 < minutes <= Int.max_value() {
    Rate { barrels: Barrels.units(amount), minutes }
  } else {
    none
  }
}

// Whether there's a rate, and it's no slower than `speed`.
spec fn keeps_up(rate: Rate?, speed: Rate) -> Bool {
  rate is some(found) and found.barrels.units * speed.minutes >= speed.barrels.units * found.minutes
}
