# Notes

## Open questions for the owner

1. **When rates skip an interval, should the last week reach further back to make up 7 days?** The ticket says both
   "exactly the 7 days" and "skipped, as today". It reaches back, so a weekly book with a missing ticket still has a
   rate.
2. **Should a tank's own rise in the week skip those intervals too?** It counts them all. Otherwise one tank's missing
   ticket would hide another's rise, against rule 17.

## What must always hold

1. The book balances: opening stock plus production, less pickups and losses, is closing stock, to the hundredth of
   a barrel.
2. Moving oil between tanks never counts as production, and doesn't lower it either when no oil went missing.
3. A pickup counts once, in the interval in which it happened, however late its ticket arrives.
4. Bottom water never counts as oil.
5. The wells' shares add up to what was produced. Each follows that well's own latest test and hours, and a well that
   didn't pump gets none.
6. Oil that's missing from one tank isn't hidden by what the wells put into another, unless transfers joined those
   two in that interval, directly or through other tanks.
7. An entry that was saved is never lost, and one that was refused changes nothing.
8. A tank's room is never more than the tank holds above its water. At the rate that it's filling, a tank doesn't run
   over before the time that's forecast. A truck is called for three days before that, or at once if there's no room.
   A tank that rose by over a barrel in the last day, apart from transfers, is never taken to fill more slowly. A day
   here is 20 hours or more, and a rise in less time than that is spread over 20 hours.
9. A tank that transfers keep filling doesn't run over before its forecast, if it goes on rising as measured over the
   last week. Allowing for transfers never makes a forecast later, and has no part in the balance or the wells' shares.
10. No single known loss or pickup is larger than its tank.
11. In every row of a statement's wells, Opening plus Produced, less Picked up and Lost, is Closing, and nothing is
    negative. The rows add up to the lease's own figures, with the measured stocks, and each month opens as the one
    before closed.
12. Every measured pickup and its dollars are in exactly one statement. There the tickets, buyers and wells add up to
    the same barrels and cents.
13. A sale never changes production, a loss, a well's barrels or a forecast.
14. A sale is of a ticket in the book, which has no other sale, and its net is at most 105% of that ticket's barrels.
15. A tank that just stands adds nothing to production or to the losses, however many days in a row it's entered as
    `same`.
16. A pickup or known loss from a `same` tank that had that much oil adds nothing to production or unexplained losses,
    and counts once, in its own interval.
17. After a day without flow, no tank is forecast more slowly than it rose that week. That makes no forecast later.

## Other rules that a user would notice

Entries
- Times are the local clock's, to the minute, with no zone. A command refuses a time in the future.
- What happens in the same minute as a measurement counts as before it.
- A pickup, transfer or loss needs a measurement before it. After the last one, it changes only the room and the
  forecast until the next.
- A measurement covers all the tanks at once. A tank can join or be left out only while it has no oil, and nothing can
  be moved from or to it in an interval that lacks either of its readings.
- A transfer is refused if either of its tanks is `same` at the end of its interval, whatever the amount, and so is a
  `same` that's entered after such a transfer. A `same` at the start of the interval is fine.
- A forgotten measurement, ticket or loss that changes what a `same` holds prints a "Corrected" line for each interval
  whose stocks changed, even if its production and loss didn't.
- A ticket number is used once, whoever the buyer. For a load from two tanks, enter 4471-a and 4471-b.
- A ticket's barrels are gross: all that left the tank. If net barrels are entered, the buyer's deductions show as small
  losses.
- A second pickup, transfer or loss with the same time, tanks and barrels is refused, as is a pickup or a loss that's
  larger than its tank, or a reading above the top of the table.
- Lines end with LF or CR LF. A book with another kind of line break inside a comment is refused.
- Names and ticket numbers have letters, digits, - and _. Capitals are ignored.
- Depths have up to three decimals of an inch, or halves, quarters or eighths. Barrels have up to two decimals. To
  rule out overflow, an entry can't exceed 1,000 feet or a million barrels.
- Depths between a table's rows follow a straight line, to the nearest hundredth of a barrel.
- A tank's table applies to all of its history. To use a new table from today on, add the tank under a new name,
  measure that as empty, and transfer the oil to it. Any difference between the two tables then shows once, as
  production or as a loss.
- A well's hours can exceed the time since the last measurement by at most one.

The record
- Except in a statement, an interval belongs to the date of the measurement that ends it.
- Both kinds of loss count, in separate columns: the known ones that the family enters, and the unexplained ones.
- Whatever part of a known loss its interval wasn't short counts as production.
- Tanks that transfers joined, directly or through other tanks, count as one for that interval, whatever amounts were
  written. The report names any that came up short. A leak from one of them then lowers their production first, and
  only the rest of it is an unexplained loss.
- A transfer that nobody entered shows as an unexplained loss and as production, until it's entered.
- Every shortfall is an unexplained loss, however small. A leak that's slower than the flow into the same tank can't be
  seen, and shows as lower production.
- Drained water needs no entry.
- An interval is shared by the latest tests made by its end. A well takes no part before its first test, and a test of
  0 retires it.
- A well with no test and no hours is idle, so the tested wells are credited with any oil that it made.
- Production is "unshared" if a well was given hours with no test, or if no tested well pumped.

Sales and statements
- A sale has no date of its own, and counts in its pickup's month. It can be entered before that pickup is measured.
- A load that was entered as two tickets takes two sales.
- A sale's net is read as any other barrels are. Its net and its price may be 0.
- Ticket numbers and buyers are shown and sorted in small letters, as text, so ticket 10 comes before ticket 9 if
  they have the same time.
- A statement's total of net barrels and of dollars is that of the settled tickets, and 0.00 if there are none. The
  wells share those dollars by all of the month's pickups, settled or not.
- Every well in the book has a row in every month, even before its first test.

Warnings
- A run lists the losses of the 30 days up to the last measurement, or those of a report's dates, and adds up the rest.
- Rates leave out any interval whose unexplained loss is above both its production and one barrel. A tank's own rise
  in the last day still counts for its forecast, with transfers taken as written.
- The last week is made up of the intervals that are left, so it reaches back further by the length of those left out.
  A tank's rise by transfers, or its own after a day without flow, goes by all the intervals.
- Output, or a well's share, is falling if the last week's rate is 20% or more below that of the 28 days just before.
  That takes at least 7 days to compare with. An interval that's partly in either counts in exact proportion to its
  time, with its wells' barrels and hours. If three or more intervals of the last week were left out for their losses,
  or the last three were, the record is also compared as it stands, and a fall in it is reported with a caveat.
- A well is weak if its latest test is 20% or more below its previous one, or the best in the year before. That's
  reported for 90 days.
- The last interval is pointed out if it made under half or over double what the tests and hours suggest, and is off
  by more than a barrel. If rates leave it out, it's pointed out only if its production plus its unexplained loss is
  that far under.
- Switches of tanks aren't written down. The forecast infers them from the tanks' rises.
- The forecast counts oil and rising water, at the last day's rate or the last week's, whichever is faster. It assumes
  that the flow keeps going to the tanks that it last went to. A tank gets the largest of three shares: the last
  day's, that of the week's last interval that made over a barrel, and that of the last such one with no transfer. So
  after a switch, both tanks may be shown filling.
- For a forecast, the barrels of an interval that's partly in the last week are rounded up to a hundredth.
- A tank has no rise in an interval at whose start it wasn't measured, so the water that it joins with doesn't count.
  That interval still counts in the week's length.
- Since the last measurement, an entry can do no more than empty its tank, and the tank fills again from then. Within
  a minute, oil is taken to leave before any arrives.
- If the book was edited to hold a time in the future, every run says so. Oil that leaves then makes no room until that
  time. A measurement then still counts as the last one, and its days are counted from now.
