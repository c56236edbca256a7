# Reviews

## 2027-01-08, at 9d29bf5

One bug, in the forecast. Nothing wrong was found in the balance, the shares, the statements or saving.

Tried, on the built program:
- 2,500 random books in shuffled order, with `same`, transfers, losses, tests, hours and sales. Every interval's barrels
  and shares, and the wells' tables of 3,886 statements, matched a separate model. Writing `same` out as depths changed
  no figure.
- README.md's setup and daily entries, odd depths, times, names and notes, the years 0000 and 9999, and time zones.
- A book that's linked, piped, doubled or cut short, 30 first entries at once, and output to a full disk.
- Fifty years with two measurements, transfers and sold tickets a day, and daily tests. Its status takes 12 seconds.

All the cases below begin with these lines, so an inch is a barrel.

    tank north 15ft=180
    tank south 15ft=180

### Bug: after a day without flow, a wobble in the standing tank cancels the truck for the one that's nearly full

The wells put 12 barrels a day into south, and are off on the last day. North stands with its liquid at 50 inches
throughout, but its water line reads higher on that day.

    gauge 2999-01-05T07:00 north=50in,4in south=146in,0in
    gauge 2999-01-06T07:00 north=50in,4in south=158in,0in
    gauge 2999-01-07T07:00 north=50in,4in south=170in,0in
    gauge 2999-01-08T07:00 north=50in,5.25in south=170in,0in

**Right answer:** south has "Call a truck!", as it does if that water line reads 4in. It has less than a day's room,
north's liquid never rose, and there was no switch or transfer, which are the causes that README.md gives for a late
forecast. Rule 8 in NOTES.md says that a tank doesn't run over before its forecast, at the rate that it's filling.

**What `tankbook` printed,** where the date counts from the day of the run:

    north  4ft2in    44.75   5.25  130.00  in 10.8 days, on 2027-01-19
    south  14ft2in  170.00   0.00   10.00  not filling

If the wells make a barrel a day or less, a quarter inch of the tape does the same:

    gauge 2999-01-04T07:00 north=50in,0in south=176.25in,0in
    gauge 2999-01-05T07:00 north=50in,0in south=177in,0in
    gauge 2999-01-06T07:00 north=50in,0in south=177.75in,0in
    gauge 2999-01-07T07:00 north=50in,0in south=178.5in,0in
    gauge 2999-01-08T07:00 north=50.25in,0in south=178.5in,0in

South has 1.50 barrels of room and is "not filling", even if the last line gives the only well 0 hours. With north at
50in or 49.75in, south is full "in 2.6 days", with "Call a truck!". NOTES.md's line on the "largest of three shares"
may be read to allow this second case, but rule 8 doesn't.

### For the owner to decide

These follow README.md or NOTES.md, but can hurt. The worst is first.

1. **A pickup from a tank that's `same` becomes production, with no warning** (question 2 in NOTES.md). North is 170in
   and then `same` twice, while south gains 12 a day. A late ticket for 160 from north, in the first interval, gives
   "produced 172.00 (was 12.00)" and "No unexplained losses". North's next real reading shows 160 lost, and the
   statement credits the well with 196 barrels where it made 36. In a longer book, such a ticket turned "Output is down
   41%" into "No sign of falling output". Should it be refused, or warned of?
2. **The program's own advice on a leak is wrong for days of `same`.** It says to "enter each interval's part
   separately", which README.md says not to do there. Three losses of 3, on two days of `same` and the day of the real
   reading, added 6 to production and left 6 unexplained.
3. **A standing tank's leak may never show as a loss.** Its next real reading usually comes when oil goes in or out.
   North is 100in, leaks 6 while it's `same`, takes a day's 12 from the wells and reads 106in. That gives "produced
   6.00" and "No unexplained losses". If it's read after a transfer, the 6 are "taken to be an error in a transfer".
   Reading it just before a switch or a transfer avoids both.
4. **A nearly full tank can be "not filling"** from a switch to it until the next measurement, and after its first
   transfer. Both were seen with 10 barrels of room. Should little room be pointed out, whatever the rate?
5. **`same` is refused after a transfer,** though the ticket lets any tank be `same` (question 1 in NOTES.md). A transfer
   that's remembered late can't be entered without depths that nobody read, and till then its barrels are production.
6. **A forgotten measurement gives an idle well oil.** After 48 hours with `hours jones=0`, a measurement entered in the
   middle with no `--hours` credited jones with 24 hours and 6 barrels, and nothing said so.
7. **A last line that's cut short is taken as it stands.** A ticket of 160.68 cut to 16 was accepted. It showed as an
   unexplained loss of 144.68 at the next measurement.

The other gaps that README.md and NOTES.md name behaved as they say: a transfer that nobody entered, a well with no
test, a long leak entered as one loss, and a month that isn't measured on its first day.
