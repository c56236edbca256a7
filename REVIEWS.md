# Reviews

## 2027-01-08, at 9d29bf5

One bug, in the forecast. Nothing wrong was found in the balance, the shares, the statements or saving.

Tried, on the built program:
- 2,500 random books in shuffled order, with `same`, transfers, losses, tests, hours and sales. Every interval's barrels
  and shares, and the wells' tables of 3,886 statements, matched a separate model. Writing `same` out as depths changed
  no figure.
- README.md's setup and daily entries, odd depths, times, names and notes, the years 0000 and 9999, and time zones.
- A book that's linked, piped, doubled or cut short, 30 first entries at once, and output to a full disk.
- Fifty years with two measurements, transfers and sold tickets a day, and daily tests. Its status takes 12 seconds.

All the cases below begin with these lines, so an inch is a barrel.

    tank north 15ft=180
    tank south 15ft=180

### Bug: after a day without flow, a wobble in the standing tank cancels the truck for the one that's nearly full

The wells put 12 barrels a day into south, and are off on the last day. North stands with its liquid at 50 inches
throughout, but its water line reads higher on that day.

    gauge 2999-01-05T07:00 north=50in,4in south=146in,0in
    gauge 2999-01-06T07:00 north=50in,4in south=158in,0in
    gauge 2999-01-07T07:00 north=50in,4in south=170in,0in
    gauge 2999-01-08T07:00 north=50in,5.25in south=170in,0in

**Right answer:** south has "Call a truck!", as it does if that water line reads 4in. It has less than a day's room,
north's liquid never rose, and there was no switch or transfer, which are the causes that README.md gives for a late
forecast. Rule 8 in NOTES.md says that a tank doesn't run over before its forecast, at the rate that it's filling.

**What `tankbook` printed,** where the date counts from the day of the run:

    north  4ft2in    44.75   5.25  130.00  in 10.8 days, on 2027-01-19
    south  14ft2in  170.00   0.00   10.00  not filling

If the wells make a barrel a day or less, a quarter inch of the tape does the same:

    gauge 2999-01-04T07:00 north=50in,0in south=176.25in,0in
    gauge 2999-01-05T07:00 north=50in,0in south=177in,0in
    gauge 2999-01-06T07:00 north=50in,0in south=177.75in,0in
    gauge 2999-01-07T07:00 north=50in,0in south=178.5in,0in
    gauge 2999-01-08T07:00 north=50.25in,0in south=178.5in,0in

South has 1.50 barrels of room and is "not filling", even if the last line gives the only well 0 hours. With north at
50in or 49.75in, south is full "in 2.6 days", with "Call a truck!". NOTES.md's line on the "largest of three shares"
may be read to allow this second case, but rule 8 doesn't.

### For the owner to decide

These follow README.md or NOTES.md, but can hurt. The worst is first.

1. **A pickup from a tank that's `same` becomes production, with no warning** (question 2 in NOTES.md). North is 170in
   and then `same` twice, while south gains 12 a day. A late ticket for 160 from north, in the first interval, gives
   "produced 172.00 (was 12.00)" and "No unexplained losses". North's next real reading shows 160 lost, and the
   statement credits the well with 196 barrels where it made 36. In a longer book, such a ticket turned "Output is down
   41%" into "No sign of falling output". Should it be refused, or warned of?
2. **The program's own advice on a leak is wrong for days of `same`.** It says to "enter each interval's part
   separately", which README.md says not to do there. Three losses of 3, on two days of `same` and the day of the real
   reading, added 6 to production and left 6 unexplained.
3. **A standing tank's leak may never show as a loss.** Its next real reading usually comes when oil goes in or out.
   North is 100in, leaks 6 while it's `same`, takes a day's 12 from the wells and reads 106in. That gives "produced
   6.00" and "No unexplained losses". If it's read after a transfer, the 6 are "taken to be an error in a transfer".
   Reading it just before a switch or a transfer avoids both.
4. **A nearly full tank can be "not filling"** from a switch to it until the next measurement, and after its first
   transfer. Both were seen with 10 barrels of room. Should little room be pointed out, whatever the rate?
5. **`same` is refused after a transfer,** though the ticket lets any tank be `same` (question 1 in NOTES.md). A transfer
   that's remembered late can't be entered without depths that nobody read, and till then its barrels are production.
6. **A forgotten measurement gives an idle well oil.** After 48 hours with `hours jones=0`, a measurement entered in the
   middle with no `--hours` credited jones with 24 hours and 6 barrels, and nothing said so.
7. **A last line that's cut short is taken as it stands.** A ticket of 160.68 cut to 16 was accepted. It showed as an
   unexplained loss of 144.68 at the next measurement.

The other gaps that README.md and NOTES.md name behaved as they say: a transfer that nobody entered, a well with no
test, a long leak entered as one loss, and a month that isn't measured on its first day.

## 2027-01-08, second review, at c2c12d1

Three bugs, in the warnings and the forecast. This review looked where the one above didn't, and doesn't repeat its list.

Tried, on the built program:
- The warnings of falling output and weak wells. They matched NOTES.md in 1,000 random books that were measured at the
  same minute every day. Then uneven times, weekly measurements, long gaps, breakdowns and a slow decline.
- Water that leaves with a load, and wells that start or retire within an interval.
- Odd and repeated options, 6,000 books with damaged numbers and text, and tables of 1,920 rows. Nothing panicked or
  was slow.
- 300 entries killed at random moments, and a save that hit a limit on the file's size. The book was always whole, and
  had every entry that was reported as saved.

All the cases below begin with the same two lines as above, so an inch is a barrel.

### Bug 1: measuring a minute early turns a 39% fall into "No sign of falling output"

The tank is measured weekly. It gains 28 barrels in each of four weeks, and then 17.

    gauge 2026-12-03T07:00 south=10in,0in
    gauge 2026-12-10T07:00 south=38in,0in
    gauge 2026-12-17T07:00 south=66in,0in
    gauge 2026-12-24T07:00 south=94in,0in
    gauge 2026-12-31T07:00 south=122in,0in
    gauge 2027-01-07T06:59 south=139in,0in

**Right answer:** "Output is down 39%, from 4.00 to 2.43 barrels a day", as it prints if the last time is 07:00.
NOTES.md says that output is falling if the last 7 days' rate is 20% or more below that of the 28 before.

**What `tankbook` printed:** "No sign of falling output." With a tested well, the warning about its share goes too.

Daily books have it as well. With a two-week holiday and then six daily measurements, a fall from 12 a day to 7 in
those six days gave "No sign". With times that vary by up to half an hour, a fall that lasted the last 7 days was missed
this often:

| Measured     | Fall | Missed, of 200 books |
|--------------|------|----------------------|
| Weekly       | 35%  | 108                  |
| Every 3 days | 25%  | 200                  |
| Daily        | 22%  | 88                   |
| Daily        | 30%  | 0                    |

### Bug 2: an idle month before the last week cancels the truck for a nearly full tank

The wells are shut in for January, and nobody measures. They then make 12 barrels a day for five days, and are off for
one. Measuring on each of the five days doesn't help.

    gauge 2999-01-01T07:00 south=110in,0in
    gauge 2999-02-01T07:00 south=110in,0in
    gauge 2999-02-06T07:00 south=170in,0in
    gauge 2999-02-07T07:00 south=170in,0in

**Right answer:** full "in 1.1 days", with "Call a truck!". NOTES.md says that the forecast goes by the last day's rate
or the last week's, whichever is faster. The last week made 60 barrels, and there's room for 10. The program gives that
answer once `gauge 2999-01-31T07:00 south=same` is added, though that line tells it nothing new.

**What `tankbook` printed,** where the date counts from the day of the run:

    south  14ft2in  170.00   0.00  10.00  in 6.1 days, on 2027-01-14

Unlike the first review's bug, this takes only one tank, and no wobble.

### Bug 3: a loss of just over a barrel silences the warning that the wells made nothing

The well breaks down. The liquid stays at 112 inches, and the water line reads 1.25 inches higher.

    well smith
    test 2026-10-01T07:00 smith 12
    gauge 2027-01-05T07:00 south=100in,4in
    gauge 2027-01-06T07:00 south=112in,4in
    gauge 2027-01-07T07:00 south=112in,5.25in

**Right answer:** "The last interval made 0.00 barrels, where the tests and hours suggest 12.00. Check the wells, and
look for a leak", as it prints with the water at 4in or 5in. NOTES.md says that a last interval that made under half is
pointed out. Its line "Rates leave out any interval…" may be meant to cover this, but it speaks only of rates.

**What `tankbook` printed:** "south is 1.25 short", and "No sign of falling output." Nothing mentions the 12 barrels
that never came.

### For the owner to decide

These follow README.md or NOTES.md, but can hurt. The worst is first.

1. **A test counts for all of its interval, even when it starts or retires a well.** Two wells of 12 a day made 156
   barrels in a week. Jones was given its 144 hours, and a test of 0 an hour before the measurement. It got 0.00 where
   it made 72, and smith got all 156, which statements then pay by. A new well that's first tested in a week's last hour
   gets a whole week's share. Measuring just before such a test avoids both.
2. **Water that leaves with a load counts as oil produced,** despite rule 4. North goes from `170in,10in` to `2in,2in`
   with no flow, and its ticket is for all 168 that left, as NOTES.md asks. That gives 8.00 produced. The book can't
   tell this from draining 8 of water while 8 of oil flows in. Should a ticket's barrels leave out bottom water?
3. **A steady decline is never reported, unless the wells are tested again.** Output that halved over 180 days gave "No
   sign of falling output" on every day from the 14th to the last.
4. **A ticket with the same minute as the measurement taken before loading counts before it.** A load of 160 gave 172.00
   produced on a day that made 12, and an unexplained loss of 148.00 on the next. Should that be pointed out?
5. **A retired well goes on pumping in the report.** After its test of 0, jones gained 24 "Hours pumped" a day.
