# Family Oil Tank Book

`tankbook` is a terminal command for a family that runs a few oil wells. You enter the depths that you measure in the
tanks each day, and the tickets that buyers leave when they pick up oil. It works out how much oil was produced, and
shares that among the wells. Every run ends with the status, which gives the days until each tank fills, any oil that's
missing and any fall in output. It also records what the buyers pay, and prints a monthly statement of what each well
earned.

Build it with `stet build`, and copy tmp/main to a folder on your PATH as `tankbook`. The examples below make up one
book, so run them in order, starting in an empty folder.

## Setting up

Give each tank its table, with as many rows as you have, up to the depth at which it's full. Give each well a test,
which is the oil that it makes in 24 hours of pumping.

    tankbook tank north 1ft=13.90 8ft=111.70 15ft=209.50
    tankbook tank south 15ft=210
    tankbook well smith
    tankbook well jones
    tankbook well creek
    tankbook test smith 6 --at 2027-01-01T09:00
    tankbook test jones 4 --at 2027-01-01T09:00
    tankbook test creek 2.5 --at 2027-01-01T09:00

## Each day

Enter each tank's depth of liquid, a comma, and its depth of bottom water. The first measurement is the opening stock.
A well that has a test is taken to have pumped the whole time since the last measurement, unless you give its `--hours`.
Leave out `--at` to mean now.

    tankbook gauge north=13ft2in,4in south=10ft,3in --at 2027-01-04T07:00
    tankbook gauge north=13ft2in,4in south=10ft10-3/4in,3in --at 2027-01-05T07:00
    tankbook gauge north=1ft8in,4in south=11ft8.5in,3.25in --hours creek=10 --at 2027-01-06T07:00
    tankbook transfer south north 20 --at 2027-01-06T10:00
    tankbook loss south 0.5 --at 2027-01-06T10:30 --note "hose spill"
    tankbook gauge north=3ft1-1/4in,4in south=11ft1-1/2in,3.25in --at 2027-01-07T07:00

Run the command by itself to see the status.

    tankbook

At nine on the evening of January 7, it prints the lines below. The forecast counts from the time of the run, so if you
try this later, south has less time left or may be full now, and the first line may add the measurement's age.

    Measured 2027-01-07T07:00
    Tank   Depth         Oil  Water    Room  Full
    north  3ft1.25in   38.67   4.63  166.20  in over a year
    south  11ft1.5in  151.96   3.79   54.25  in 3.7 days, on 2027-01-11

    Unexplained losses, 160.68 barrels in all:
      2027-01-05T07:00 to 2027-01-06T07:00: north is 160.68 short.
    No sign of falling output.

That loss is a pickup whose ticket hasn't come yet. When it does, enter its number, tank and barrels with the time
of the pickup, and that interval is corrected.

    tankbook ticket 4471 north 160.68 --at 2027-01-05T14:30 --note Plains
    tankbook report --from 2027-01-01 --to 2027-01-31

The report has a row for each interval, which is the time from one measurement to the next. The status follows it.

    Barrels of oil since 2027-01-04T07:00
    Measured          Opening  Produced  Picked up  Known loss  Unexplained  Closing
    2027-01-05T07:00   315.76     12.54       0.00        0.00         0.00   328.30
    2027-01-06T07:00   328.30     11.09     160.68        0.00         0.00   178.71
    2027-01-07T07:00   178.71     12.42       0.00        0.50         0.00   190.63
    Total              315.76     36.05     160.68        0.50         0.00   190.63

    Barrels from each well
    Measured          smith  jones  creek  Unshared
    2027-01-05T07:00   6.02   4.01   2.51      0.00
    2027-01-06T07:00   6.03   4.02   1.04      0.00
    2027-01-07T07:00   5.96   3.98   2.48      0.00
    Total             18.01  12.01   6.03      0.00
    Hours pumped       72.0   72.0   58.0

## Sales

When a buyer settles a ticket, enter its number, the buyer, the net barrels that were paid for, and the price in dollars
a barrel, from 0 to 1000 with up to four decimals.

    tankbook sale 4471 plains 158.27 71.35 --note "check 2210"

That prints the dollars, to the nearest cent with halves up, for you to compare with the check.

    Ticket 4471: gross 160.68, net 158.27, 11292.56 dollars.

A sale is refused if its ticket isn't in the book or already has a sale, or if net is more than 5% above gross. A sale
changes no barrels anywhere, since the book counts the gross barrels on the ticket.

## The monthly statement

Ask for a statement by its year and month.

    tankbook statement 2027-01

That prints these tables, and then the usual status.

    Statement for 2027-01: 2027-01-04T07:00 to 2027-01-07T07:00
    Unfinished: tickets since the last measurement aren't counted.

    Ticket  Picked up         Buyer    Gross     Net    Price   Dollars
    4471    2027-01-05T14:30  plains  160.68  158.27  71.3500  11292.56

    Buyer   Tickets   Gross     Net   Dollars
    plains        1  160.68  158.27  11292.56
    Total         1  160.68  158.27  11292.56

    Well      Opening  Produced  Picked up  Lost  Closing   Dollars
    smith        0.00     18.01       8.23  0.02     9.76    578.40
    jones        0.00     12.01       5.49  0.02     6.50    385.84
    creek        0.00      6.03       2.75  0.01     3.27    193.27
    Unshared   315.76      0.00     144.21  0.45   171.10  10135.05
    Total      315.76     36.05     160.68  0.50   190.63  11292.56

**Measure on the morning of the first of each month,** which is when buyers start counting. A statement covers the
intervals that *begin* in its month, and the pickups in them, while a report covers those that *end* on its dates. So
the interval from January 31 to February 1 is in January's statement, but in a report of February. If you don't measure
until February 3, a pickup on February 2 is in January's statement, though the buyer counts it in February. A month is
"Unfinished" while the last measurement is in it.

A ticket with no sale has dashes, and is counted as "Unsettled". The table of wells is in gross barrels:

- Opening is the row's last Closing. The stock at the book's first measurement is all Unshared.
- Produced is the sum of the row's shares, as the report gives them.
- The month's pickups are split in proportion to Opening plus Produced, so a well that's shut in still earns from its
  oil in the tanks.
- Lost, which is both kinds of loss, is then split in proportion to what each row has left. The rest is Closing.
- The month's dollars are split in proportion to Picked up.

Each split rounds down to hundredths, and gives those left over, one each, to the largest remainders, with the earlier
row first on a tie. Statements are worked out afresh each time. So a late sale corrects its pickup's month, and a late
ticket or test corrects the stocks that are carried on to later months too.

## A tank that's just standing

Write `same` for a tank that you didn't read because nothing went in, and nothing left but pickups and known losses.

    tankbook gauge north=same south=11ft7in,3.25in --at 2027-01-07T19:00

That gives the tank the water of the measurement just before in time, which may itself say `same`, and that
measurement's oil less the pickups and known losses since. The oil never goes below 0, and anything that was taken beyond
it counts as production. The status shows the depth as "not read" while the oil differs from the last real reading.

`same` is refused if there's no measurement before, or if that one left the tank out. Any or all of the tanks may be
`same`. The word is in small letters, and stands for the whole reading.

The line is saved with the word, so the book shows which days you really read the tape, and you can write it there by
hand too. If you correct the earlier reading, or enter a forgotten measurement in between, each `same` after it follows.
A late ticket or loss also corrects the later intervals, up to the tank's next real reading.

**A leak in a standing tank won't show until the tank is really read again.** All of it then counts in the interval that
ends with that reading. If the wells flowed into the tank in that interval, or it had a transfer, the leak may show only
as lower production, so read it just before either. You can enter the leak as a known loss on the days of `same`.

**Read the tape after oil goes in, or after a transfer.** `same` is refused for a tank that had a transfer since the
measurement before, because the oil that moved would count as production. A late transfer is refused too, until you
replace that `same` with the tank's depths.

## Known losses

**A loss counts in the one interval that it's dated in.** For a leak of several days, enter each interval's part
separately, with an `--at` in that interval. The program reminds you of this whenever it saves a loss. If a tank leaked
3 barrels on each of three days, one loss of 9 would add 6 to production, and leave 6 unexplained.

A loss that's larger than its tank is refused, as a pickup is. So is a book that already has one, until you correct the
line that's named.

## The forecast

You don't write down which tank the wells flow into, so the forecast goes by the tanks' rises in the last day and the
last week.

The last week is the latest 7 days of the record, or the whole last interval if that's longer. An interval that's partly
inside counts in proportion to its time, rounded up to a hundredth of a barrel, and a shorter book uses what it has.

The wells' flow and the warnings of falling output skip any interval whose unexplained loss is above both its production
and one barrel, since a ticket is probably missing. Their week reaches back past the skipped intervals to make up its 7
days. What a tank itself gained or rose is counted in every interval, so its week ends at the last measurement.

A tank that's filled by transfers is forecast from that week. Its measured rise in each interval is its oil and water at
the end, less those at the start, plus its pickups and known losses, or 0 if that's negative. The amounts written on
transfers play no part. If it received a transfer in two or more intervals that are at least partly in the week, and it
rose by over a barrel in the week, it's taken to fill at least that fast.

After a day without flow, each tank is taken to fill at least as fast as its own liquid rose over the last week. Here an
interval's rise is of oil and water together, allowing for pickups, known losses and transfers as entered, or 0 if
that's negative. A day is without flow if no tank rose by over a barrel in it. That day is the last interval, with as
many before it as it takes to make 20 hours.

**The forecast can still be late,** and may even show a tank that's filling as "not filling":

- Just after a switch of tanks, until a measurement shows the new tank rising by over a barrel.
- When the wells start again or speed up. The week's average includes its idle days, so a tank with 10 barrels of room
  that gained 12 on five days of the seven is given 1.1 days, though it takes only 0.8 once the wells run. After an idle
  week there's no rise to go by at all.
- In the first week of transfers into a tank, or if it gets them in only one interval a week.
- After a wrong amount on a transfer, or while a missing ticket hides a tank's rise.
- For a tank that rose by a barrel or less in the last day, if another rose by more or was misread by that much. That
  looks like a switch.

## The book

The book is tankbook.txt in the current folder, or the file that `--book` names. It's plain text with a line for each
entry, in any order, and `#` starts a comment. **To fix a mistake, change or delete its line in a text editor.** Each
run checks the whole book, and names a line that's wrong.

The exit code is 1 if an entry was refused, 2 for a wrong command line or a book that can't be read or written, and 3
if the output was lost. Warnings don't change it. NOTES.md has the finer rules, such as when a warning is given.

## Limits

- **A test counts for the whole interval that it's dated in.** So measure the tanks just before a well's first test, or
  before the test of 0 that retires it, and date the test at least a minute later. A retired well gets no oil, but it
  still gains "Hours pumped" in the report unless you give it 0 `--hours`.
- **Bottom water that leaves with a load, and is on its ticket, counts as production.** If you can, drain the water
  before the truck loads. Drained water needs no entry.
- **A slow, steady decline isn't reported without a new test,** since the last week is compared only with the four
  before it. Test each well every few months.
- **A pickup in the same minute as a measurement counts before it,** as any other entry does. If you measured before
  loading, date the ticket at least a minute later.
- **A forgotten measurement needs its own `--hours`.** Without them, each tested well is taken to have pumped for all of
  its interval. If the next measurement has hours, first correct those in the book to cover just the time that's left.
- **A last line that's cut short is taken as it stands, if it can still be read.** A ticket for 160.68 barrels that's
  cut to 16 counts as 16. Look at the last line after you copy or edit the book.

## What's proved, and what's tested

A rule that's proved has been shown to hold for every possible book. One that's only tested has held in all the books
that were tried.

The bookkeeping is proved. The barrels balance to the hundredth, a transfer that you enter never counts as production,
and a late ticket counts once, when its oil was picked up. The wells' barrels and dollars add up to the lease's.

The forecast is partly proved. Its date is right for the rate that it goes by, but that rate is a guess from the last
few days, so keep an eye on a tank that's nearly full. The warnings about output are only tested, and so are reading
what you type and printing the figures. No proof can tell that a tape was misread or that an entry is missing.

The lists below say just how far each proof goes. They all start once the book's lines have been read, and end before
the figures are printed.

### Proved of the record

- Each ticket, transfer and loss goes into the record once, with its own time, tanks and barrels. Each reading, well
  test and number of hours goes to the tank or well that it names.
- No ticket or known loss in the book is for more barrels than its tank holds.
- A tank that's `same` has the water that it had at the measurement just before in time, and that oil less the pickups
  and known losses in between, but never below 0. No transfer to or from it is entered in between.
- A tank that's `same` adds nothing to production or to the unexplained losses, however many times in a row. Nor do its
  pickups and known losses, if it had that much oil, and they count in their own interval.
- Opening stock plus production, less pickups and both kinds of loss, equals closing stock, for each interval and each
  total. An interval's stocks are the measured ones, or what `same` gives, and production is never negative.
- Moving oil between two tanks and entering a transfer in that same interval never raises production, even if the amount
  entered is wrong. It lowers production by no more than the oil that had gone missing. If none had, it changes no
  figure of the balance.
- If no tank is short once the transfers are counted as written, no loss is reported, and all that the tanks gained
  is production.
- Each pickup between the first measurement and the last counts once. Given the same stocks, its ticket changes the
  balance of the interval in which the pickup happened, by its barrels, and of no other.
- A tank's shortfall is an unexplained loss however much the other tanks rose, and its rise is production however much
  they lost. Here tanks that transfers joined in that interval count as one tank.
- A reading's oil is the barrels in its tank's table at the liquid's depth, less those at the water's. A depth in the
  table gives that row's barrels, one between rows follows a straight line to the nearest hundredth, and a deeper one
  never gives fewer. That each tank gets the table that you entered for it is only tested.
- In each interval the wells' shares add up to production. Each is within a hundredth of a barrel of its exact share,
  by that well's own latest test and its own hours, and a well that didn't pump gets none. Production is left unshared
  only if a well with no test was given hours, or if no well could have made any.
- What's saved begins with all the text that was in the book. It ends with the new entry's line, and can be read as a
  book.

### Proved of the forecast

- A tank's room is what its last measurement and the entries since then leave, where no entry does more than empty it.
  So it's never more than the tank holds above its water.
- At the rate that's chosen for a tank, its forecast is never later than it would run over, and early by no more than a
  minute and a hundredth of a barrel. A tank with no room is full now, with or without a rate, and a forecast of three
  days or less calls for a truck.
- A tank that gained over a barrel in the last day doesn't run over before its forecast, if it keeps on like that. The
  last day is the last interval, if that took 20 hours or more. Otherwise it's the intervals that began in the last 20
  hours, with their gain spread over 20 hours. The gain is any new oil, allowing for tickets, losses and transfers as
  they were entered, plus any new water. Finding the water's part of it is only tested.
- A tank that transfers keep filling, as "The forecast" describes, doesn't run over before its forecast if it goes on
  at that week's average measured rise. That rule makes no forecast later, and changes no other tank's.
- After a day without flow, no tank runs over before its forecast if it goes on as its own liquid rose that week. That
  rule makes no forecast later, and changes none for a tank that didn't rise.
- The week in those two rules is exactly as "The forecast" describes. An interval that's partly inside gives its
  proportion of the rise, rounded up to a hundredth of a barrel.

**For any other tank, the choice of a rate is only tested, and "not filling" can be wrong.** "The forecast" lists where.

### Proved of sales and statements

- Each sale goes to the ticket that it names. No ticket has two, and no net is more than 5% above its gross. A sale's
  dollars are net times price, to the nearest cent with halves up.
- Books that differ only in their sales have the same record, with the same production, losses and shares. The wells'
  barrels in a statement are worked out from that record alone.
- A month has a statement just when an interval begins in it, and that statement has all such intervals. Each pickup
  between the first measurement and the last is in exactly one statement, with its sale.
- In each row of a statement's wells, Opening plus Produced, less Picked up and Lost, is Closing, and nothing is
  negative. The rows add up to the lease's own figures, with the measured stocks. Each row opens as it last closed, and
  the first stock is all Unshared. Produced is the sum of the row's shares.
- A row's pickups, losses and dollars are each within a hundredth of its exact proportion. Which rows get the odd
  hundredths is only tested.
- A statement's tickets, buyers and wells add up to the same barrels and cents, and each buyer has just its own tickets.

### Only tested

- The command line and the entries are read correctly, good entries are accepted, and other bad or repeated ones are
  refused.
- Each time falls in the right date and month, and a report's dates cover the right intervals.
- The tables are printed correctly and in order, the tank that's short is named, and the warnings about output and dates
  are given when they should be.
- A sale changes no forecast.
- An entry is saved whole or not at all, through crashes, power cuts and runs at the same time.
- The examples on this page run as shown.

The tests also compare the report, with each well's barrels, with a simulated lease whose true production is known, with
and without `same`, and every figure of a statement with a plain model of its rules. A report and a statement are run on
fifty years of entries. The forecast is compared with simulated tanks that fill steadily or by transfers, and with weeks
that have switches of tanks, idle wells, misread tapes and wrong amounts on transfers. With unevenly spaced measurements,
the forecast and the warnings of falling output are compared with a log of each hour's flow.

Every run also checks that the measurements are in order of time, and that in a total each interval opens with the stock
that the one before closed with.
