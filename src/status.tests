import ./sample_books { daily_book, days, morning }

fn shown(lease: Book, today: Int) -> Text { text(lease, ledger.intervals(lease), morning(today)) }

fn full_in(minutes: Int) -> Text { full_text(:full_in(minutes), Time { minutes: 0 }) }

test full_in {
  -1      => "may be full now. Call a truck!"
  0       => "may be full now. Call a truck!"
  1       => "in 0.0 days, on 1970-01-01. Call a truck!"
  1439    => "in 0.9 days, on 1970-01-01. Call a truck!"
  4320    => "in 3.0 days, on 1970-01-04. Call a truck!"
  4321    => "in 3.0 days, on 1970-01-04"
  525_600 => "in 365.0 days, on 1971-01-01"
  525_601 => "in over a year"
}

test "a tank that's out of use doesn't hide or shift the ones after it" {
  lease = book.parse("""
    tank old 100in=50
    tank north 100in=100
    gauge {morning(0)} north=70in,0in
    gauge {morning(1)} north=80in,0in
    """)
  expect shown(lease, 1).starts_with("""
    Measured 1970-01-02T07:00
    Tank   Depth     Oil  Water   Room  Full
    north  6ft8in  80.00   0.00  20.00  in 2.0 days, on 1970-01-04. Call a truck!

    """)
}

test "a measurement's age is given from the second day" {
  expect shown(daily_book([]), 1).lines()[0] == "Measured 1970-01-01T07:00"
  expect shown(daily_book([]), 2).lines()[0] == "Measured 1970-01-01T07:00, 2 days ago"
}

test "the losses of the last thirty days are listed, and older ones are added up" {
  expect shown(daily_book([-3, -2] + days(29, 1)), 31).contains("""
    Unexplained losses, 5.00 barrels in all:
      1970-01-02T07:00 to 1970-01-03T07:00: north is 2.00 short.
      On other dates: 3.00, which a report of those dates lists.

    """)
}
