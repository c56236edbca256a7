// Which interval a pickup counts in, and what each interval has to hold.
part of ledger

pub spec fn during(movements: [Movement], start: Time, end: Time) -> [Movement] {
  movements.filter(each => start.minutes < each.at.minutes <= end.minutes)
}

// In hundredths of a barrel.
pub spec fn pickups_between(movements: [Movement], start: Time, end: Time) -> Int {
  movements.sum(each => if each.kind == :pickup and start.minutes < each.at.minutes <= end.minutes {
    each.barrels.units
  } else {
    0
  })
}

proof fn pickups_add_up(movements: [Movement], start: Time, middle: Time, end: Time) {
  require start.minutes <= middle.minutes <= end.minutes
  claim pickups_between(movements, start, end)
    == pickups_between(movements, start, middle) + pickups_between(movements, middle, end)
}

// Given the stocks, a ticket changes only the interval in which the pickup happened, wherever it
// stands in the book. There its barrels go to cancel an unexplained loss or to add to production.
// A ticket from a tank that's `same` lowers the stocks instead: see `standing_tank_adds_nothing`.
pub proof fn late_ticket_corrects_its_interval(
  earlier: Measurement,
  later: Measurement,
  movements: [Movement],
  at: Size,
) {
  require earlier.oil.size == later.oil.size, movements.all(each => each.is_among(later.oil.size))
  require at < movements.size, movements[at].kind == :pickup

  spec ticket = movements[at]
  claim if balance_between(earlier, later, movements.without(at)) returns was {
    if balance_between(earlier, later, movements) returns now {
      if earlier.at.minutes < ticket.at.minutes <= later.at.minutes {
        now.picked_up == was.picked_up + ticket.barrels
          and now.production - now.unexplained_loss
            == was.production - was.unexplained_loss + ticket.barrels
      } else {
        now == was
      }
    }
  }
}

// In any interval that ends with a tank as `same`, production and the unexplained loss are what
// they'd be if that tank were empty and nothing had been taken from it, so long as it had the oil
// that was taken. `book.parse` claims that every book has each `same` filled in.
pub proof fn standing_tank_adds_nothing(lease: Book, at: Size, tank: Size) {
  require same.has_each_same_filled(lease.measurements, lease.movements),
    0 < at < lease.measurements.size

  spec earlier = lease.measurements[at - 1]
  spec later = lease.measurements[at]

  require later.is_same.get(tank) == true, tank < earlier.oil.size == later.oil.size
  require lease.movements.all(each => each.is_among(later.oil.size))

  spec movements = during(lease.movements, earlier.at, later.at)
  spec excess = max(movements.sum(each => each.removed_from(tank)) - earlier.oil[tank].units, 0)
  spec opening = earlier.oil.with_item_at(tank, 0)
  spec closing = later.oil.with_item_at(tank, 0)
  spec others = movements.filter(each => each.removed_from(tank) == 0)
  claim if excess == 0 and balance_between(earlier, later, lease.movements) returns found {
    if balance.settle(opening, closing, others) returns if_empty {
      found.production == if_empty.production
        and found.unexplained_loss == if_empty.unexplained_loss
        and found.picked_up.units == balance.total_of(movements, :pickup)
        and found.known_loss.units == balance.total_of(movements, :known_loss)
    }
  }

  // The tank is never short, and gains only what was taken beyond the oil that it had.
  claim balance.gain_of(earlier.oil, later.oil, movements, tank) == excess

  // If no entry names the tank, it's neither short nor rising.
  claim if movements.all(each => each.tank != tank and each.kind != :transfer(tank)) {
    balance.written_gain_of(earlier.oil, later.oil, movements, tank) == 0
  }

  if excess == 0 {
    balance.only_gains_count(earlier.oil, later.oil, movements, opening, closing, others)
  }
}

// The record is all that the report, the warnings and the months' barrels are worked out from.
pub proof fn sales_change_no_interval(lease: Book, resold: Book) {
  require lease.tanks == resold.tanks, lease.wells == resold.wells
  require lease.measurements == resold.measurements, lease.movements == resold.movements
  claim intervals(lease) == intervals(resold)
}

spec fn has_each_tanks_change(
  interval: Interval,
  earlier: Measurement,
  later: Measurement,
  movements: [Movement],
) -> Bool {
  tank_change.has_each_tank(interval.tanks, earlier, later, during(movements, earlier.at, later.at))
}

// A well's share in hundredths of a barrel, or in the row after the wells, what's unshared.
pub spec fn Interval.share_of(self, row: Int) -> Int {
  match @shares {
    some(shares) => (shares.get(row) else 0).units
    none => if row == @runs.size { @balance.production.units } else { 0 }
  }
}

spec fn has_measured_oil(
  interval: Interval,
  earlier: Measurement,
  later: Measurement,
  movements: [Movement],
) -> Bool {
  interval.balance.opening == earlier.oil.sum()
    and interval.balance.closing == later.oil.sum()
    and interval.balance.picked_up.units == pickups_between(movements, earlier.at, later.at)
}

// Whether each interval begins where the one before ended.
pub spec fn is_unbroken(record: [Interval]) -> Bool {
  (every interval in record { interval.start.minutes < interval.end.minutes })
    and every i in 1..record.size {
      record[i - 1].end == record[i].start
        and record[i - 1].balance.closing == record[i].balance.opening
    }
}

pub spec fn is_record_of(record: [Interval], book: Book) -> Bool {
  is_unbroken(record) and every interval in record {
    interval.runs.size == book.wells.size
      and interval.balance.picked_up.units
        == pickups_between(book.movements, interval.start, interval.end)
  }
}

pub spec fn is_total_of(all: Balance, run: [Interval]) -> Bool {
  run.size > 0
    and all.opening == run[0].balance.opening
    and all.closing == run[run.size - 1].balance.closing
    and all.production == run.sum(interval => interval.balance.production)
    and all.picked_up == run.sum(interval => interval.balance.picked_up)
    and all.known_loss == run.sum(interval => interval.balance.known_loss)
}

pub proof fn run_goes_forward(run: [Interval]) {
  require run.size > 0, is_unbroken(run)
  claim run[0].start.minutes < run[run.size - 1].end.minutes

  if run.size > 1 { run_goes_forward(run[..run.size - 1]) }
}

pub proof fn run_has_its_pickups(run: [Interval], book: Book) {
  require run.size > 0, is_record_of(run, book)
  claim run.sum(interval => interval.balance.picked_up.units)
    == pickups_between(book.movements, run[0].start, run[run.size - 1].end)

  last = run.size - 1
  if last > 0 { run_has_its_pickups(run[..last], book) }
}
