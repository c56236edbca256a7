# Notes

## What must always hold

1. The book balances: opening stock plus production, less pickups and losses, is closing stock, to the hundredth of
   a barrel.
2. Moving oil between tanks never counts as production, and doesn't lower it either when no oil went missing.
3. A pickup counts once, in the interval in which it happened, however late its ticket arrives.
4. Bottom water never counts as oil. For water that's on a ticket, see "Limits" in README.md.
5. The wells' shares add up to what was produced. Each follows that well's own latest test and hours, and a well that
   didn't pump gets none.
6. Oil that's missing from one tank isn't hidden by what the wells put into another, unless transfers joined those
   two in that interval, directly or through other tanks.
7. An entry that was saved is never lost, and one that was refused changes nothing.
8. A tank's room is never more than the tank holds above its water.
9. A tank doesn't run over before its forecast if it goes on filling at any rate that applies to it: its share of the
   flow, a gain of over a barrel in the last day, its week's rise if transfers keep filling it, or its own week's rise
   after a day without flow. Neither of the last two makes a forecast later. A truck is called for three days before
   that time, or at once if there's no room.
10. No single known loss or pickup is larger than its tank.
11. In every row of a statement's wells, Opening plus Produced, less Picked up and Lost, is Closing, and nothing is
    negative. The rows add up to the lease's own figures, with the measured stocks, and each month opens as the one
    before closed.
12. Every measured pickup and its dollars are in exactly one statement. There the tickets, buyers and wells add up to
    the same barrels and cents.
13. A sale is of a ticket in the book, which has no other sale, and its net is at most 105% of that ticket's barrels.
    It has no part in production, losses, wells' barrels or forecasts.
14. A tank that's `same` adds nothing to production or unexplained losses, however many days in a row, so long as it had
    the oil for its pickups and known losses. Each of those counts once, in its own interval.

## Other rules that a user would notice

Entries
- Times are the local clock's, to the minute, with no zone. A command refuses a time in the future.
- A pickup, transfer or loss needs a measurement before it. After the last one, it changes only the room and the
  forecast until the next.
- A measurement covers all the tanks at once. A tank can join or be left out only while it has no oil, and nothing can
  be moved from or to it in an interval that lacks either of its readings.
- A forgotten measurement, ticket or loss that changes what a `same` holds prints a "Corrected" line for each interval
  whose stocks changed, even if its production and loss didn't.
- A ticket number is used once, whoever the buyer. For a load from two tanks, enter 4471-a and 4471-b, which take a
  sale each.
- A ticket's barrels are gross: all that left the tank. If net barrels are entered, the buyer's deductions show as small
  losses.
- A second pickup, transfer or loss with the same time, tanks and barrels is refused, as is a reading above the top of
  the table.
- Lines end with LF or CR LF. A book with another kind of line break inside a comment is refused.
- Names and ticket numbers have letters, digits, - and _. Capitals are ignored.
- Depths have up to three decimals of an inch, or halves, quarters or eighths. Barrels have up to two decimals. To
  rule out overflow, an entry can't exceed 1,000 feet or a million barrels.
- A tank's table applies to all of its history. To use a new table from today on, add the tank under a new name,
  measure that as empty, and transfer the oil to it. Any difference between the two tables then shows once, as
  production or as a loss.
- A well's hours can exceed the time since the last measurement by at most one.

The record
- Whatever part of a known loss its interval wasn't short counts as production.
- Tanks that transfers joined, directly or through other tanks, count as one for that interval, whatever amounts were
  written. The report names any that came up short. A leak from one of them then lowers their production first, and
  only the rest of it is an unexplained loss.
- A transfer that nobody entered shows as an unexplained loss and as production, until it's entered.
- Every shortfall is an unexplained loss, however small. A leak that's slower than the flow into the same tank can't be
  seen, and shows as lower production.
- A well with no test and no hours is idle, so the tested wells are credited with any oil that it made.

Sales and statements
- A sale has no date of its own, and counts in its pickup's month. It can be entered before that pickup is measured.
- A sale's net is read as any other barrels are. Its net and its price may be 0.
- Ticket numbers and buyers are shown and sorted in small letters, as text, so ticket 10 comes before ticket 9 if
  they have the same time.
- A statement's total of net barrels and of dollars is that of the settled tickets, and 0.00 if there are none. The
  wells share those dollars by all of the month's pickups, settled or not.
- Every well in the book has a row in every month, even before its first test.

Warnings
- A run lists the losses of the intervals that end in the 30 days up to the last measurement, or on a report's dates,
  and adds up the rest.
- Output, or a well's share, is falling if the last week's rate is 20% or more below that of the 28 days just before.
  That takes at least 7 days to compare with. An interval that's partly in either counts in exact proportion to its
  time, with its wells' barrels and hours. If three or more intervals of the last week were skipped for their losses,
  or the last three were, the record is also compared as it stands, and a fall in it is reported with a caveat.
- A well is weak if its latest test is 20% or more below its previous one, or the best in the year before. That's
  reported for 90 days.
- The last interval is pointed out if it made under half or over double what the tests and hours suggest, and is off
  by more than a barrel. If it's skipped for its loss, it's pointed out only if its production plus its unexplained loss
  is that far under.

The forecast
- The forecast counts oil and rising water, at the last day's rate or the last week's, whichever is faster. It assumes
  that the flow keeps going to the tanks that it last went to. A tank gets the largest of three shares: the last
  day's, that of the week's last interval that made over a barrel, and that of the last such one with no transfer. So
  after a switch, both tanks may be shown filling.
- A tank has no rise in an interval at whose start it wasn't measured, so the water that it joins with doesn't count.
  That interval still counts in the week's length.
- Since the last measurement, an entry can do no more than empty its tank, and the tank fills again from then. Within
  a minute, oil is taken to leave before any arrives.
- If the book was edited to hold a time in the future, every run says so. Oil that leaves then makes no room until that
  time. A measurement then still counts as the last one, and its days are counted from now.
