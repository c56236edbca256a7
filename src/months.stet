// The production record by the buyers' months, with each well's oil carried from one to the next.
// It never sees a sale, so no sale can change a well's barrels.
import time { YearMonth }
import ./balance { Balance }
import ./ledger { Interval }
import ./stocks { Stock }
import ./units { Barrels, Time }

// The intervals that begin in one month, taken together.
pub data Month {
  name: YearMonth,
  start: Time,
  end: Time,
  balance: Balance,
  stocks: List<Stock>,  // for each well, and then for what's unshared
}

// Every month in which an interval begins, in order.
pub fn of(record: [Interval], wells: Size) -> List<Month> {
  first = record.first() else return []
  var opening = List.filled(wells, Barrels(0)) + [first.balance.opening]
  var months = List<Month>()
  for intervals in record.chunks_by(interval => interval.start.month()) {
    month = Month(intervals, opening)
    opening = month.stocks.map(stock => stock.closing)
    months.push(month)
  }

  months
}

fn Month.new(intervals: [Interval], opening: [Barrels]) -> Month {
  oil = ledger.total(intervals) else panic("a month has an interval")
  Month {
    name: intervals[0].start.month(),
    start: intervals[0].start,
    end: intervals[intervals.size - 1].end,
    balance: oil,
    stocks: stocks.draw_down(opening, ledger.total_by_well(intervals, opening.size - 1), oil),
  }
}
