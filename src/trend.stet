// The stretches of the record that rates are taken from.
import ./ledger { Interval }
import ./units { Barrels, minutes_per_day }

// About how far a careful reading can be off.
pub const gauge_error: Barrels = 1

pub const week = 7 * minutes_per_day

pub data Rate { barrels: Barrels, minutes: Int } where minutes > 0

pub fn Rate.per_day(self) -> Barrels {
  @barrels.mul_div(minutes_per_day, @minutes, :half_up) else panic("a day's oil fits in Barrels")
}

// A large loss, which is usually a pickup whose ticket hasn't come, can swallow an interval's
// production. Counting that interval would make the wells look weak, and the tanks slow to fill.
pub fn shows_production(interval: Interval) -> Bool {
  interval.balance.unexplained_loss <= max(interval.balance.production, gauge_error)
}

pub fn length(record: [Interval]) -> Int { record.sum(each => each.minutes()) }

// The fewest intervals at the end of the record that last this long, or else all of them.
pub fn latest(record: [Interval], minutes: Int) -> [Interval] {
  claim if record.last() is some(last) and last.end.minutes - last.start.minutes >= minutes > 0 {
    result == record[record.size - 1..]
  }

  var first = record.size, covered = 0
  while first > 0 and covered < minutes {
    first -= 1
    covered += record[first].minutes()
  }

  record[first..]
}

// Returns none if there are no intervals.
pub fn rate(record: [Interval], barrels: fn(Interval) -> Barrels) -> Rate? {
  if record.is_empty() {
    none
  } else {
    Rate { barrels: record.sum(barrels), minutes: length(record) }
  }
}
