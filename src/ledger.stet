// The production record. It's worked out afresh from the book on each run and never saved, which is
// how a late ticket corrects the past.
import time { Date }
import ./balance { Balance, Movement }
import ./book { Book }
import ./book/measurements { Measurement }
import ./book/same
import ./tank_change { TankChange }
import ./units { Barrels, Time }
import ./wells { Run, Well }

part ledger_proofs

// From one measurement to the next.
pub type Interval {
  pub readonly start: Time,
  pub readonly end: Time,
  pub readonly balance: Balance,
  pub readonly tanks: List<TankChange>,
  pub readonly runs: List<Run>,         // for each well
  pub readonly shares: List<Barrels>?,  // for each well, or none if the production can't be shared
}
  claim (@shares is none) == wells.is_unshareable(@balance.production, @runs)
  claim if @shares is some(barrels) { wells.is_fair(barrels, @balance.production, @runs) }

pub fn Interval.minutes(self) -> Int { @end.minutes - @start.minutes }

// If so, each tank's inflow is only as good as the amount written.
pub fn Interval.has_transfer(self) -> Bool { @tanks.any(tank => tank.received_transfer) }

// Each well's share, and then what's unshared.
pub fn Interval.production_by_well(self) -> List<Barrels> {
  claim result.size == @runs.size + 1 and result.sum() == @balance.production
  claim every well in 0..@runs.size {
    result[well] == if @shares is some(shares) { shares[well] } else { 0 }
  }

  claim every row, amount in result { amount >= 0 and amount.units == @share_of(row) }

  match @shares {
    some(shares) => shares + [Barrels(0)]
    none => List.filled(@runs.size, Barrels(0)) + [@balance.production]
  }
}

// The intervals that end on these dates. Either end may be open.
pub data Period { from: Date?, to: Date? }

pub fn Period.has(self, interval: Interval) -> Bool {
  date = interval.end.date()
  (@from else date) <= date <= (@to else date)
}

// What happens in the same minute as a measurement counts as before it.
fn happened_between(at: Time, start: Time, end: Time) -> Bool {
  claim result == (start.minutes < at.minutes <= end.minutes)

  start < at <= end
}

fn movements_between(movements: [Movement], start: Time, end: Time) -> List<Movement> {
  claim result == during(movements, start, end)

  movements.filter(movement => happened_between(movement.at, start, end))
}

fn balance_between(earlier: Measurement, later: Measurement, movements: [Movement]) -> Balance {
  claim result == balance.settle(earlier.oil, later.oil, during(movements, earlier.at, later.at))
  claim result.opening == earlier.oil.sum() and result.closing == later.oil.sum()
  claim result.picked_up.units == pickups_between(movements, earlier.at, later.at)
  claim result.known_loss.units
    == balance.total_of(during(movements, earlier.at, later.at), :known_loss)

  balance.settle(earlier.oil, later.oil, movements_between(movements, earlier.at, later.at))
}

spec fn has_each_wells_run(interval: Interval, lease_wells: [Well], later: Measurement) -> Bool {
  interval.runs.size == lease_wells.size and every at, well in lease_wells {
    at < later.pumped.size
      and well.has_run(interval.runs[at], interval.start, interval.end, later.pumped[at])
  }
}

fn Interval.new(book: Book, earlier: Measurement, later: Measurement) -> Interval {
  claim result.start == earlier.at and result.end == later.at
  claim result.balance == balance_between(earlier, later, book.movements)
  claim has_measured_oil(result, earlier, later, book.movements)
  claim has_each_wells_run(result, book.wells, later)
  claim has_each_tanks_change(result, earlier, later, book.movements)

  movements = movements_between(book.movements, earlier.at, later.at)
  oil = balance_between(earlier, later, movements)
  tanks = tank_change.of_each_tank(earlier, later, movements)
  runs = List.filled_by(
    book.wells.size,
    at => book.wells[at].run(earlier.at, later.at, later.pumped[at]),
  )
  shares = wells.share(oil.production, runs)
  Interval { start: earlier.at, end: later.at, balance: oil, tanks, runs, shares }
}

pub fn intervals(book: Book) -> List<Interval> {
  spec measured = book.measurements
  claim result.size == max(measured.size - 1, 0)
  claim every i, interval in result {
    interval.start == measured[i].at
      and interval.end == measured[i + 1].at
      and interval.balance == balance_between(measured[i], measured[i + 1], book.movements)
  }

  // The runs, which decide the shares, have each well's own latest test and its own hours.
  claim every i, interval in result { has_each_wells_run(interval, book.wells, measured[i + 1]) }

  claim every i, interval in result {
    has_each_tanks_change(interval, measured[i], measured[i + 1], book.movements)
  }

  claim every i, interval in result {
    has_measured_oil(interval, measured[i], measured[i + 1], book.movements)
  }

  claim is_record_of(result, book)

  // No pickup between the first measurement and the last is left out, or counted twice.
  claim if measured.size > 0 {
    result.sum(interval => interval.balance.picked_up.units)
      == pickups_between(book.movements, measured[0].at, measured[measured.size - 1].at)
  }

  if book.measurements.is_empty() { return [] }
  var record = List<Interval>()
  for i in 1..book.measurements.size {
    invariant record.size == i - 1

    // The intervals so far have all the pickups up to the measurement that they've reached.
    invariant record.sum(interval => interval.balance.picked_up.units)
      == pickups_between(book.movements, measured[0].at, measured[i - 1].at)

    earlier = book.measurements[i - 1]
    later = book.measurements[i]
    proof pickups_add_up(book.movements, measured[0].at, earlier.at, later.at)
    record.push(Interval(book, earlier, later))
  }

  record
}

// The balance over a run of intervals, or none if there are none.
pub fn total(record: [Interval]) -> Balance? {
  claim (result is none) == record.is_empty()
  claim if result is some(all) { is_total_of(all, record) }

  var sum = (try record.first()).balance
  for i in 1..record.size { sum = sum.followed_by(record[i].balance) }
  sum
}

// The sum of each well's shares over a run of intervals, and then of what's unshared.
pub fn total_by_well(record: [Interval], well_count: Size) -> List<Barrels> {
  require record.all(interval => interval.runs.size == well_count)
  claim result.size == well_count + 1
  claim result.sum() == record.sum(interval => interval.balance.production)
  claim every row, amount in result {
    amount >= 0 and amount.units == record.sum(interval => interval.share_of(row))
  }

  var totals = List.filled(well_count + 1, Barrels(0))
  for interval in record {
    for row, amount in interval.production_by_well() { totals[row] += amount }
  }

  totals
}
