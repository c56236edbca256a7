import time
import ./book

fn losses(added: Str, period: Period = Period { from: none, to: none }) -> Text {
  lease = book.parse("""
    tank north 10ft=120
    tank south 10ft=120
    gauge 2027-01-01T07:00 north=80in,4in south=10in,0in
    gauge 2027-01-02T07:00 north=50in,4in south=45in,0in
    {added}
    """)
  text(ledger.intervals(lease), lease.tanks, period)
}

test "a loss names its interval and its tank, until an entry explains it" {
  expect losses("") == """
    Unexplained losses, 30.00 barrels in all:
      2027-01-01T07:00 to 2027-01-02T07:00: north is 30.00 short.

    """
  expect losses(
    each(
      "ticket 2027-01-01T12:00 1 north 30",
      "loss 2027-01-01T12:00 north 30",
      "transfer 2027-01-01T12:00 north south 30",
    )
  ) == "No unexplained losses.\n"
}

test "a transfer that the tanks disagree with is pointed out" {
  expect losses("transfer 2027-01-01T12:00 north south 28")
    .ends_with("north is 2.00 short, and 2.00 of that is taken to be an error in a transfer.\n")
  expect losses("transfer 2027-01-01T12:00 north south 38").contains("south is 3.00 short")
}

test "a transfer between other tanks doesn't excuse a shortfall" {
  lease = book.parse("""
    tank a 10ft=120
    tank b 10ft=120
    tank c 10ft=120
    tank d 10ft=120
    gauge 2027-01-01T07:00 a=50in,0in b=10in,0in c=50in,0in d=10in,0in
    transfer 2027-01-01T09:00 a b 10
    transfer 2027-01-01T10:00 c d 10
    gauge 2027-01-02T07:00 a=32in,0in b=20in,0in c=40in,0in d=32in,0in
    """)
  expect text(ledger.intervals(lease), lease.tanks, Period { from: none, to: none }) == """
    Unexplained losses, 8.00 barrels in all:
      2027-01-01T07:00 to 2027-01-02T07:00: a is 8.00 short.

    """
}

test "a loss outside the period is still counted" {
  expect losses("", Period { from: none, to: time.Date.of(2027, 1, 1) }) == """
    Unexplained losses, 30.00 barrels in all:
      On other dates: 30.00, which a report of those dates lists.

    """
}

test "a loss of a hundredth of a barrel is reported like any other" {
  ticket = "ticket 2027-01-01T12:00 1 north 29.99"
  expect losses(ticket) == """
    Unexplained losses, 0.01 barrels in all:
      2027-01-01T07:00 to 2027-01-02T07:00: north is 0.01 short.

    """
  expect losses(ticket, Period { from: none, to: time.Date.of(2027, 1, 1) })
    .contains("On other dates: 0.01,")
}
