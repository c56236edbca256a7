import ./sample_books { daily_book, days, morning }

const two_tanks = """
  tank north 100in=100
  tank south 100in=100
  gauge {morning(0)} north=70in,0in south=10in,0in
  gauge {morning(1)} north=80in,0in south=10in,0in

  """

// The days left in each tank, on this day's morning.
fn days_left(lease: Book, today: Int) -> Text {
  last = lease.measurements[lease.measurements.size - 1]
  outlooks(lease, last, ledger.intervals(lease), morning(today)).map(days_text).join(" ")
}

fn days_text(found: Outlook) -> Text {
  match found {
    :full_in(minutes) => (F64(minutes) / 1440).to_fixed(1)
    :not_filling => "never"
    :unknown => "unknown"
  }
}

fn after(lines: Str, today: Int) -> Text { days_left(book.parse(two_tanks + lines), today) }

test "the days count down from the last measurement" {
  expect after("", 1) == "2.0 never"
  expect after("", 2) == "1.0 never"
  expect after("", 4) == "-1.0 never"
}

test "pickups and transfers since the last measurement change the room" {
  expect after("ticket 1970-01-02T09:00 1 north 60", 2) == "7.0 never"
  expect after("transfer 1970-01-02T09:00 north south 30", 2) == "4.0 never"
  expect after("transfer 1970-01-02T09:00 north south 90", 2) == "9.1 -1.0"
}

test "a tank that trucks have emptied fills again from the last pickup" {
  expect after("ticket {morning(2)} 1 north 90\nticket {morning(11)} 2 north 90", 11)
    == "10.0 never"
  expect after("ticket {morning(2)} 1 north 90\nticket {morning(3)} 2 north 90", 4) == "9.0 never"
}

test "the flow follows a switch of tanks, and isn't misled by a transfer" {
  expect after("gauge {morning(2)} north=80in,0in south=20in,0in", 2) == "never 8.0"
  expect after(
    "transfer 1970-01-02T09:00 north south 50\ngauge {morning(2)} north=40in,0in south=60in,0in",
    2,
  ) == "6.0 never"
}

test "water takes up room, and rising water fills the tank" {
  expect after("gauge {morning(2)} north=80in,0in south=25in,5in", 2) == "never 5.0"
}

test "water that a tank had when it joined isn't part of the flow" {
  joined = "tank spare 100in=100\ngauge {morning(2)} north=90in,0in south=10in,0in spare=30in,30in"
  expect after(joined, 2) == "1.0 never never"
}

test "a missing ticket doesn't slow the forecast" {
  expect after("gauge {morning(2)} north=30in,0in south=10in,0in", 2) == "7.0 never"
}

test "a switch of tanks is followed before the old tank's ticket arrives" {
  expect after("gauge {morning(2)} north=20in,0in south=20in,0in", 2) == "never 8.0"
  expect after("gauge {morning(2)} north=20in,0in south=10.25in,0in", 2) == "8.0 718.0"
}

test "a tank fills no slower than it just rose, even beside a missing ticket" {
  expect after("gauge {morning(2)} north=20in,0in south=40in,0in", 2) == "never 2.0"
  expect after(
    "transfer 1970-01-02T09:00 north south 5\ngauge {morning(2)} north=20in,0in south=25in,0in",
    2,
  ) == "8.0 7.5"
}

test "a clear rise gives a forecast, even if the rest of the record shows no flow" {
  first_day = """
    tank north 100in=100
    tank south 100in=100
    gauge {morning(1)} north=70in,0in south=10in,0in
    gauge {morning(2)} north=5in,0in south=20in,0in

    """
  expect days_left(book.parse(first_day), 2) == "unknown 8.0"
  idle_before = first_day + "gauge {morning(0)} north=70in,0in south=10in,0in"
  expect days_left(book.parse(idle_before), 2) == "never 8.0"
}

test "the flow is the last day's or the last week's, whichever is faster" {
  expect days_left(daily_book(days(6, 0) + [10]), 7) == "89.0"
  expect days_left(daily_book(days(6, 7) + [0]), 7) == "143.0"
}

test "there's no forecast from one measurement, and none of filling without any flow" {
  expect days_left(daily_book([]), 0) == "unknown"
  expect days_left(daily_book(days(3, 0)), 3) == "never"
}

test "a measurement that's dated in the future gives a tank no more time" {
  expect after("gauge {morning(2)} north=90in,0in south=100in,0in", -400) == "1.0 0.0"
}

test "the flow's week is seven days, and its day is the last one without a missing ticket" {
  expect days_left(daily_book(days(7, 20) + days(6, 7) + [0]), 14) == "119.7"
  expect days_left(daily_book(days(6, 1) + [10, -50]), 8) == "93.4"
}

test "a switch of tanks is remembered through a day that shows no rise" {
  switched = "gauge {morning(2)} north=80in,0in south=20in,0in\n"
  expect after(switched + "gauge {morning(3)} north=20in,0in south=20in,0in", 3) == "24.0 8.0"
}

test "two measurements in a day count as one day" {
  evening = "gauge 1970-01-02T19:00 north=80in,0in south=30in,0in\n"
  expect after(evening + "gauge {morning(2)} north=80in,0in south=30in,0in", 2) == "never 3.5"
}

test "draining the water doesn't slow the forecast" {
  wet = "gauge {morning(2)} north=80in,0in south=25in,5in\n"
  expect after(wet + "gauge {morning(3)} north=80in,0in south=30in,0in", 3) == "never 6.0"
}

test "a rise in the last hours isn't spread over the idle days before them" {
  restarted = """
    gauge 1970-01-11T12:00 north=80in,0in south=10in,0in
    gauge {morning(11)} north=90in,0in south=10in,0in

    """
  measured_again = "gauge 1970-01-12T07:10 north=90in,0in south=10in,0in"
  expect after(restarted + each("", measured_again), 11) == "0.8 never"
}

fn south_after(lines: Str, today: Int) -> Text { after(lines, today).cut(' ').1 else "" }

test "the flow stays with its tank through a day when the wells are off" {
  switched = "gauge {morning(2)} north=80in,0in south=20in,0in\n"
  expect south_after(switched + "gauge {morning(3)} north=80in,0in south=20in,0in", 3) == "12.0"
  expect south_after(switched + "gauge {morning(3)} north=80.25in,0in south=20in,0in", 3) == "11.9"
}

test "a switch of tanks is followed from the same evening" {
  expect south_after("gauge 1970-01-02T19:00 north=80in,0in south=15in,0in", 2) == "8.0"
}

test "a wrong amount on a transfer doesn't take the flow from the tank that's filling" {
  transfer = "transfer 1970-01-02T09:00 north south {each(30, 40, 45)}\n"
  expect after(transfer + "gauge {morning(2)} north=40in,0in south=60in,0in", 2).cut(' ').0 == "6.0"
}

// North stays at 80 barrels, and sends some to south.
fn sent_south(day: Int, reading: Str, written: Str = "10") -> Text {
  "transfer {morning(day)} north south {written}\n"
    + "gauge {morning(day)} north=80in,0in south={reading}\n"
}

test "transfers fill a tank once it has had them in two intervals" {
  expect south_after(sent_south(2, "20in,0in") + sent_south(3, "30in,0in"), 3) == "10.5"
  twice_in_a_day = "transfer 1970-01-02T09:00 north south 10\n" + sent_south(2, "30in,0in")
  expect south_after(twice_in_a_day, 2) == "never"
}

test "transfers have to raise a tank by over a barrel in all" {
  first = sent_south(2, "10.5in,0in")
  expect south_after(first + sent_south(3, "11in,0in"), 3) == "never"
  expect south_after(first + sent_south(3, "11.01in,0in"), 3) == "264.3"
}

test "a faster flow into a tank stands, whatever its transfers average" {
  expect south_after(sent_south(2, "11in,0in", "1") + sent_south(3, "40in,0in", "1"), 3) == "2.1"
}

test "water that a tank had when it joined isn't part of its rise by transfers" {
  joined = """
    tank spare 100in=100
    gauge {morning(2)} north=90in,0in south=10in,0in spare=30in,30in
    transfer {morning(3)} north spare 10
    gauge {morning(3)} north=90in,0in south=10in,0in spare=40in,30in
    transfer {morning(4)} north spare 10
    gauge {morning(4)} north=90in,0in south=10in,0in spare=50in,30in
    """
  expect after(joined, 4) == "1.0 never 10.0"
}

// South rises by 1.44 barrels a day, and by 1.43 without its transfers. In the ten minutes before
// it's emptied, only the faster of those comes to a hundredth of a barrel.
test "rounding doesn't let transfers make a forecast later" {
  lease = book.parse("""
    tank north 100in=100
    tank south 100in=100
    gauge {morning(0)} north=100in,0in south=0in,0in
    transfer {morning(1)} north south 0.01
    gauge {morning(1)} north=99.99in,0in south=1.44in,0in
    transfer {morning(2)} north south 0.01
    gauge {morning(2)} north=99.98in,0in south=2.88in,0in
    ticket 1970-01-03T07:10 1 south 3
    transfer 1970-01-03T07:10 north south 99.9
    """)
  now = Time { minutes: morning(2).minutes + 10 }
  expect outlooks(lease, lease.measurements[2], ledger.intervals(lease), now)[1] == :full_in(90)
}

fn first_tank_outlook(lines: Str) -> Outlook {
  lease = book.parse(lines)
  last = lease.measurements[lease.measurements.size - 1]
  outlooks(lease, last, ledger.intervals(lease), last.at)[0]
}

// At 60 barrels a week, the last 10 take 28 hours.
test "an idle month counts only for its part of the last week" {
  expect first_tank_outlook("""
    tank south 180in=180
    gauge {morning(0)} south=110in,0in
    gauge {morning(31)} south=110in,0in
    gauge {morning(36)} south=170in,0in
    gauge {morning(37)} south=170in,0in
    """)
    == :full_in(28 * 60)
}

test "a tank's rise by transfers counts just the part of an idle month that's in the last week" {
  expect first_tank_outlook("""
    tank south 180in=180
    tank north 180in=180
    gauge {morning(0)} south=110in,0in north=100in,0in
    gauge {morning(31)} south=110in,0in north=100in,0in
    transfer {morning(32)} north south 30
    gauge {morning(36)} south=140in,0in north=70in,0in
    transfer {morning(37)} north south 30
    gauge {morning(37)} south=170in,0in north=40in,0in
    """)
    == :full_in(28 * 60)
}

test "the flow's week reaches back past a day with a missing ticket" {
  expect days_left(daily_book([50, 14] + days(5, 7) + [-99, 0]), 9) == "128.6"
}

// South made 120 barrels in 30 days, of which one is in the week. North then made 3.
test "a slow flow is divided as the tanks rose within the last week" {
  var lines = "tank north 180in=180\ntank south 180in=180\n"
    + "gauge {morning(0)} north=0in,0in south=0in,0in\n"
  for day, depth in [0, 3, 3, 3, 3, 3, 3] {
    lines.add("gauge {morning(30 + day)} north={depth}in,0in south=120in,0in\n")
  }

  expect days_left(book.parse(lines), 36) == "177.0 105.0"
}

// South rose 24 barrels in three days, or 2.25 in four.
test "after a day without flow, a tank fills as it rose that week, whatever another one reads" {
  tanks = "tank south 180in=180\ntank north 180in=180\n"
  expect first_tank_outlook(
    tanks + """
      gauge {morning(0)} north=50in,4in south=146in,0in
      gauge {morning(1)} north=50in,4in south=158in,0in
      gauge {morning(2)} north=50in,4in south=170in,0in
      gauge {morning(3)} north=50in,5.25in south=170in,0in
      """
  ) == :full_in(30 * 60)
  expect first_tank_outlook(
    tanks + """
      gauge {morning(0)} north=50in,0in south=176.25in,0in
      gauge {morning(1)} north=50in,0in south=177in,0in
      gauge {morning(2)} north=50in,0in south=177.75in,0in
      gauge {morning(3)} north=50in,0in south=178.5in,0in
      gauge {morning(4)} north=50.25in,0in south=178.5in,0in
      """
  ) == :full_in(64 * 60)
}

test "a day is without flow if no tank rose by over a barrel" {
  expect after("gauge {morning(2)} north=80in,0in south=11.01in,0in", 2).starts_with("never ")

  // The 3 barrels of new water in south would otherwise take all the flow.
  expect after("gauge {morning(2)} north=80in,0in south=11in,3in", 2).starts_with("4.0 ")
}

test "a tank that didn't rise still has no rate after a day without flow" {
  expect days_left(daily_book([-50]), 1) == "unknown"
}
