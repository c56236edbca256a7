import ./sample_books { daily_book, days, morning }

const two_tanks = """
  tank north 100in=100
  tank south 100in=100
  gauge {morning(0)} north=70in,0in south=10in,0in
  gauge {morning(1)} north=80in,0in south=10in,0in

  """

// The days left in each tank, on this day's morning.
fn days_left(lease: Book, today: Int) -> Text {
  last = lease.measurements[lease.measurements.size - 1]
  outlooks(lease, last, ledger.intervals(lease), morning(today)).map(days_text).join(" ")
}

fn days_text(found: Outlook) -> Text {
  match found {
    :full_in(minutes) => (F64(minutes) / 1440).to_fixed(1)
    :not_filling => "never"
    :unknown => "unknown"
  }
}

fn after(lines: Str, today: Int) -> Text { days_left(book.parse(two_tanks + lines), today) }

test "the days count down from the last measurement" {
  expect after("", 1) == "2.0 never"
  expect after("", 2) == "1.0 never"
  expect after("", 4) == "-1.0 never"
}

test "pickups and transfers since the last measurement change the room" {
  expect after("ticket 1970-01-02T09:00 1 north 60", 1) == "8.0 never"
  expect after("transfer 1970-01-02T09:00 north south 30", 1) == "5.0 never"
  expect after("transfer 1970-01-02T09:00 north south 90", 1) == "11.0 0.0"
}

test "the flow follows a switch of tanks, and isn't misled by a transfer" {
  expect after("gauge {morning(2)} north=80in,0in south=20in,0in", 2) == "never 8.0"
  expect after(
    "transfer 1970-01-02T09:00 north south 50\ngauge {morning(2)} north=40in,0in south=60in,0in",
    2,
  ) == "6.0 never"
}

test "water takes up room, and rising water fills the tank" {
  expect after("gauge {morning(2)} north=80in,0in south=25in,5in", 2) == "never 5.0"
}

test "water that a tank had when it joined isn't part of the flow" {
  joined = "tank spare 100in=100\ngauge {morning(2)} north=90in,0in south=10in,0in spare=30in,30in"
  expect after(joined, 2) == "1.0 never never"
}

test "a missing ticket doesn't slow the forecast" {
  expect after("gauge {morning(2)} north=30in,0in south=10in,0in", 2) == "7.0 never"
}

test "a switch of tanks is followed before the old tank's ticket arrives" {
  expect after("gauge {morning(2)} north=20in,0in south=20in,0in", 2) == "never 8.0"
  expect after("gauge {morning(2)} north=20in,0in south=10.25in,0in", 2) == "8.0 never"
}

test "the faster of the last day and the last week is used" {
  expect days_left(daily_book(days(6, 0) + [10]), 7) == "89.0"
  expect days_left(daily_book(days(6, 7) + [0]), 7) == "143.0"
}

test "there's no forecast from one measurement, and none of filling without any flow" {
  expect days_left(daily_book([]), 0) == "unknown"
  expect days_left(daily_book(days(3, 0)), 3) == "never"
}

test "a measurement that's dated in the future gives a tank no more time" {
  expect after("gauge {morning(2)} north=90in,0in south=100in,0in", -400) == "1.0 0.0"
}
