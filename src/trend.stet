// The stretches of the record that rates are taken from.
import ./ledger { Interval }
import ./units { Barrels, Time, minutes_per_day }

// About how far a careful reading can be off.
pub const gauge_error: Barrels = 1

// A day's measurement may come a few hours early, and one much shorter is mostly gauge error.
pub const short_day = 20 * 60

pub const week = 7 * minutes_per_day

pub data Rate { barrels: Barrels, minutes: Int } where minutes > 0

pub fn faster(one: Rate, other: Rate) -> Rate {
  if i128(one.barrels.units) * other.minutes >= i128(other.barrels.units) * one.minutes {
    one
  } else {
    other
  }
}

// A large loss, which is usually a pickup whose ticket hasn't come, can swallow an interval's
// production. Counting that interval would make the wells look weak, and the tanks slow to fill.
pub fn shows_production(interval: Interval) -> Bool {
  interval.balance.unexplained_loss <= max(interval.balance.production, gauge_error)
}

// So many of an interval's minutes.
pub data Portion { interval: Interval, minutes: Int }
  where 0 < minutes <= interval.end.minutes - interval.start.minutes

fn Portion.whole(interval: Interval) -> Portion {
  Portion { interval, minutes: interval.minutes() }
}

// Its proportion of an amount for the whole interval. That's rounded up, so a forecast errs early.
pub fn Portion.of(self, amount: Barrels) -> Barrels {
  claim result.units == (amount.units * @minutes).ceil_div(@interval.minutes())
  claim if @minutes == @interval.minutes() { result == amount }

  amount.mul_div(@minutes, @interval.minutes(), :ceiling)
    else panic("a part is no more than the whole")
}

// Some of the record, which may begin or end partway through an interval.
pub data Stretch { portions: List<Portion> }

pub fn Stretch.minutes(self) -> Int { @portions.sum(each => each.minutes) }

pub fn Stretch.total(self, barrels: fn(Interval) -> Barrels) -> Barrels {
  @portions.sum(each => each.of(barrels(each.interval)))
}

// Returns none if the stretch is empty.
pub fn Stretch.rate(self, barrels: fn(Interval) -> Barrels) -> Rate? {
  if @portions.is_empty() { none } else { Rate { barrels: @total(barrels), minutes: @minutes() } }
}

pub fn Stretch.filter(self, keep: fn(Interval) -> Bool) -> Stretch {
  Stretch { portions: @portions.filter(each => keep(each.interval)) }
}

// It's empty if this stretch is.
pub fn Stretch.last_portion(self) -> Stretch { Stretch { portions: @portions.last_items(1) } }

// The fewest whole intervals at the end of the record that last this long, or else all of them.
pub fn latest(record: [Interval], minutes: Int) -> Stretch {
  claim if record.last() is some(last) and last.end.minutes - last.start.minutes >= minutes > 0 {
    is_all_of(result, record[record.size - 1..])
  }

  claim result.portions.size <= record.size
    and is_all_of(result, record[record.size - result.portions.size..])
  claim result.portions.size == record.size or result.portions.sum(each => each.minutes) >= minutes
  claim result.portions.is_empty() or result.portions[1..].sum(each => each.minutes) < minutes
  claim result.portions.is_empty() == (record.is_empty() or minutes <= 0)

  var first = record.size, covered = 0
  while first > 0 and covered < minutes {
    invariant covered == record[first..].sum(each => each.end.minutes - each.start.minutes)
    invariant first == record.size or covered - record[first].minutes() < minutes

    first -= 1
    covered += record[first].minutes()
  }

  Stretch { portions: record[first..].map(Portion.whole) }
}

// The whole intervals that began less than so many minutes before `end`.
pub fn begun_within(record: [Interval], minutes: Int, end: Time) -> Stretch {
  claim result.is_uncut()

  recent = record.filter(each => end.minutes - each.start.minutes < minutes)
  Stretch { portions: recent.map(Portion.whole) }
}

// The last 7 days of these intervals, or the last interval if that's longer.
pub fn last_week(record: [Interval]) -> Stretch {
  claim if ledger.is_unbroken(record) and record.last() is some(last) {
    end = last.end.minutes
    result.portions == between(record, min(end - 7 * 24 * 60, last.start.minutes), end)
  }

  stretch(record, max(week, record.last()?.minutes() else 0), ago: 0)
}

// The stretch that lasts this long, and ends `ago` minutes before the intervals do. It's shorter if
// they run out. Time that lies between two of them isn't counted.
pub fn stretch(record: [Interval], minutes: Int, ago: Int) -> Stretch {
  spec end = (record.last()?.end.minutes else 0) - ago
  claim if ledger.is_unbroken(record) { result.portions == between(record, end - minutes, end) }

  var portions = List<Portion>(), to_come = record.sum(each => each.minutes())
  for done, interval in record {
    invariant to_come == record[done..].sum(each => each.end.minutes - each.start.minutes)
    invariant if ledger.is_unbroken(record) {
      portions == between(record[..done], end - minutes, end)
    }

    proof lengths_add_up(record, done)
    after = to_come - interval.minutes()
    inside = min(to_come, ago + minutes) - max(after, ago)
    if inside > 0 { portions.push(Portion { interval, minutes: inside }) }
    to_come = after
  }

  Stretch { portions }
}

pub spec fn Stretch.is_uncut(self) -> Bool {
  every each in @portions {
    each.minutes == each.interval.end.minutes - each.interval.start.minutes
  }
}

spec fn is_all_of(found: Stretch, intervals: [Interval]) -> Bool {
  found.is_uncut() and found.portions.map(each => each.interval) == intervals
}

// What each interval has of the time from `start` to `end`.
spec fn between(record: [Interval], start: Int, end: Int) -> [Portion] {
  record.filter_map(interval => overlap(interval, start, end))
}

spec fn overlap(interval: Interval, start: Int, end: Int) -> Portion? {
  minutes = min(interval.end.minutes, end) - max(interval.start.minutes, start)
  if minutes > 0 { Portion { interval, minutes } } else { none }
}

proof fn lengths_add_up(record: [Interval], from: Size) {
  require from < record.size
  claim if ledger.is_unbroken(record) {
    record[from..].sum(each => each.end.minutes - each.start.minutes)
      == record[record.size - 1].end.minutes - record[from].start.minutes
  }

  if from + 1 < record.size { lengths_add_up(record, from + 1) }
}
