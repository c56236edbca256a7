// What the family needs to know today. Every run ends with it.
import ./book { Book }
import ./ledger { Interval, Period }
import ./losses

const days_of_losses = 30

// Lists the losses of `period`, or else the recent ones.
pub fn text(lease: Book, record: [Interval], period: Period? = none) -> Text {
  last = lease.measurements.last() else return "The tanks haven't been measured yet.\n"
  recent = Period { from: last.at.date().plus_days(1 - days_of_losses), to: none }
  losses.text(record, lease.tanks, period else recent)
}
