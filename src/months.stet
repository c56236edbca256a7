// The production record by the buyers' months, with each well's oil carried from one to the next.
// It never sees a sale, so no sale can change a well's barrels.
import time { YearMonth }
import ./balance { Balance }
import ./ledger { Interval }
import ./stocks { Stock }
import ./units { Barrels, Time }

// The intervals that begin in one month, taken together.
pub type Month {
  pub readonly name: YearMonth,
  pub readonly intervals: [Interval],
  pub readonly start: Time,
  pub readonly end: Time,
  pub readonly balance: Balance,
  pub readonly stocks: List<Stock>,  // for each well, and then for what's unshared
}
  claim @intervals.size > 0
    and @start == @intervals[0].start
    and @end == @intervals[@intervals.size - 1].end
  claim ledger.is_unbroken(@intervals)
    and every interval in @intervals { interval.start.month() == @name }
  claim ledger.is_total_of(@balance, @intervals)
  claim stocks.add_up_to(@stocks, @balance) and stocks.are_drawn_fairly(@stocks, @balance)
  claim every row, stock in @stocks {
    stock.produced.units == @intervals.sum(interval => interval.share_of(row))
  }

// Whether the month begins when the earlier one ended, and each row opens as it closed there.
spec fn Month.follows(self, earlier: Month) -> Bool {
  earlier.name < @name
    and earlier.end == @start
    and earlier.stocks.size == @stocks.size
    and every row, stock in @stocks { stock.opening == earlier.stocks[row].closing }
}

// Every month in which an interval begins, in order.
pub fn of(record: [Interval], wells: Size) -> List<Month> {
  proved require ledger.is_unbroken(record)
  claim result.flat_map(month => month.intervals) == record
  claim every month in result {
    month.stocks.size == wells + 1 and every interval in month.intervals { record.has(interval) }
  }

  claim every i in 1..result.size { result[i].follows(result[i - 1]) }

  // No well has any of the first stock.
  claim if result.first() is some(month) {
    every well in 0..wells { month.stocks[well].opening == 0 }
  }

  // Whatever happened between the first measurement and the last is in exactly one month.
  claim every at: Time {
    result.count(month => month.start.minutes < at.minutes <= month.end.minutes)
      == if is_within(at, record) { 1 } else { 0 }
  }

  first = record.first() else return []
  var opening = List.filled(wells, Barrels(0)) + [first.balance.opening]
  var months = List<Month>(), done = 0
  while done < record.size {
    invariant 0 <= done <= record.size and months.is_empty() == (done == 0)
    invariant months.flat_map(month => month.intervals) == record[..done]
    invariant opening.size == wells + 1 and every oil in opening { oil >= 0 }
    invariant done == record.size or opening.sum() == record[done].balance.opening
    invariant every month in months {
      month.stocks.size == wells + 1 and every interval in month.intervals { record.has(interval) }
    }

    invariant every i in 1..months.size { months[i].follows(months[i - 1]) }
    invariant if months.first() is some(month) {
      every well in 0..wells { month.stocks[well].opening == 0 }
    } else {
      every well in 0..wells { opening[well] == 0 }
    }

    invariant if months.last() is some(last) {
      last.end == record[done - 1].end
        and (done == record.size or last.name < record[done].start.month())
        and every row, oil in opening { oil == last.stocks[row].closing }
    }

    invariant done == 0 or record[0].start.minutes < record[done - 1].end.minutes
    invariant every at: Time {
      months.count(month => month.start.minutes < at.minutes <= month.end.minutes)
        == if is_within(at, record[..done]) { 1 } else { 0 }
    }

    month = first_month(record[done..], opening)
    done += month.intervals.size
    opening = month.stocks.map(stock => stock.closing)
    months.push(month)
  }

  months
}

spec fn is_within(at: Time, record: [Interval]) -> Bool {
  record.size > 0 and record[0].start.minutes < at.minutes <= record[record.size - 1].end.minutes
}

fn first_month(record: [Interval], opening: [Barrels]) -> Month {
  require not record.is_empty(), not opening.is_empty()
  proved require ledger.is_unbroken(record)
  proved require opening.sum() == record[0].balance.opening and every oil in opening { oil >= 0 }
  claim result.intervals.size <= record.size and result.intervals == record[..result.intervals.size]
  claim result.start.minutes < result.end.minutes
  claim if record.get(result.intervals.size) is some(next) { result.name < next.start.month() }
  claim result.stocks.size == opening.size
    and every row, oil in opening { result.stocks[row].opening == oil }

  name = record[0].start.month()
  intervals = record[..record.find_where(each => each.start.month() != name) else record.size]
  proof ledger.run_goes_forward(intervals)
  oil = ledger.total(intervals) else panic("the first interval begins in its own month")
  Month {
    name,
    intervals,
    start: intervals[0].start,
    end: intervals[intervals.size - 1].end,
    balance: oil,
    stocks: stocks.draw_down(opening, ledger.total_by_well(intervals, opening.size - 1), oil),
  }
}
