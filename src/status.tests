import ./sample_books { daily_book, days, morning }

fn shown(lease: Book, today: Int) -> Text { text(lease, ledger.intervals(lease), morning(today)) }

fn full_in(minutes: Int) -> Text { full_text(:full_in(minutes), Time { minutes: 0 }) }

test full_in {
  -1      => "may be full now. Call a truck!"
  0       => "may be full now. Call a truck!"
  1       => "in 0.0 days, on 1970-01-01. Call a truck!"
  1439    => "in 0.9 days, on 1970-01-01. Call a truck!"
  4320    => "in 3.0 days, on 1970-01-04. Call a truck!"
  4321    => "in 3.0 days, on 1970-01-04"
  525_600 => "in 365.0 days, on 1971-01-01"
  525_601 => "in over a year"
}

test "a tank that's out of use doesn't hide or shift the ones after it" {
  lease = book.parse("""
    tank old 100in=50
    tank north 100in=100
    gauge {morning(0)} north=70in,0in
    gauge {morning(1)} north=80in,0in
    """)
  expect shown(lease, 1).starts_with("""
    Measured 1970-01-02T07:00
    Tank   Depth     Oil  Water   Room  Full
    north  6ft8in  80.00   0.00  20.00  in 2.0 days, on 1970-01-04. Call a truck!

    """)
}

test "a depth isn't shown while the tank's oil differs from its last real reading" {
  (first, taken, latest, depth) = each(
    ("70in,4in", "0.01", "same", "not read"),
    ("70in,4in", "0", "same", "5ft10in"),
    ("4in,4in", "1", "same", "0ft4in"),
    ("70in,4in", "60", "10in,4in", "0ft10in"),
  )
  lease = book.parse("""
    tank north 100in=100
    gauge {morning(0)} north={first}
    ticket {morning(1)} 1 north {taken}
    gauge {morning(1)} north=same
    gauge {morning(2)} north={latest}
    """)
  expect shown(lease, 2).lines()[2].starts_with("north  {depth} ")
}

test "a measurement's age is given from the second day" {
  expect shown(daily_book([]), 1).lines()[0] == "Measured 1970-01-01T07:00"
  expect shown(daily_book([]), 2).lines()[0] == "Measured 1970-01-01T07:00, 2 days ago"
}

test "the losses of the last thirty days are listed, and older ones are added up" {
  expect shown(daily_book([-3, -2] + days(29, 1)), 31).contains("""
    Unexplained losses, 5.00 barrels in all:
      1970-01-02T07:00 to 1970-01-03T07:00: north is 2.00 short.
      On other dates: 3.00, which a report of those dates lists.

    """)
}

table Dated | line: Str {
  gauge     | "gauge TIME north=9in,0in south=0in,0in"
  ticket    | "ticket TIME 1 north 5"
  transfer  | "transfer TIME north south 5"
  loss      | "loss TIME north 5"
  well_test | "test TIME smith 5"
}

type Offset = Int where -1000 <= it <= 1_000_000

test "an entry of any kind is pointed out just when it's dated in the future" (offset: Offset) {
  at = Time { minutes: morning(2).minutes + each(offset, 0, 1) }
  lease = book.parse("""
    tank north 100in=100
    tank south 100in=100
    well smith
    {each(Dated.all).line.replace("TIME", "{at}")}
    gauge {morning(0)} north=70in,0in south=0in,0in
    test {morning(0)} smith 6
    loss {morning(1)} north 1
    """)
  expect shown(lease, 2).starts_with("An entry is dated {at},") == (at > morning(2))
}
