// Each inch is a barrel. A truck took 60 on the 2nd, and its ticket hasn't arrived.
const awaiting_ticket = """
  tank north 10ft=120
  gauge 2027-01-01T07:00 north=80in,4in
  gauge 2027-01-02T07:00 north=90in,4in
  gauge 2027-01-03T07:00 north=40in,4in
  gauge 2027-01-04T07:00 north=50in,6in

  """

// Production and the unexplained loss in each interval, once these lines are added.
fn outcomes(added: Str) -> Text {
  intervals(book.parse(awaiting_ticket + added))
    .map(each => "{each.balance.production}/{each.balance.unexplained_loss}")
    .join(" ")
}

test "a late ticket corrects the interval of its pickup, and no other" {
  expect outcomes("") == "10.00/0.00 0.00/50.00 8.00/0.00"
  at = each("2027-01-02T07:01", "2027-01-02T15:00", "2027-01-03T07:00")
  expect outcomes("ticket {at} 1 north 60") == "10.00/0.00 10.00/0.00 8.00/0.00"
}

test "a pickup since the last measurement waits for the next" {
  expect outcomes("ticket 2027-01-04T07:01 1 north 40") == outcomes("")
}

test "a total opens with the first interval and closes with the last" {
  expect total(intervals(book.parse(awaiting_ticket))) is some(all)
    and (all.opening, all.production, all.unexplained_loss, all.closing) == (76, 18, 50, 44)
}

test "what left a standing tank shows only when the tank is really read" {
  standing = """
    gauge 2027-01-05T07:00 north=same
    gauge 2027-01-06T07:00 north=same
    gauge 2027-01-07T07:00 north=47in,6in

    """
  before = outcomes("")
  expect outcomes(standing) == "{before} 0.00/0.00 0.00/0.00 0.00/3.00"

  // An entry explains that in any interval since the real reading before.
  (kind, rest) = each(("loss", "north 3"), ("ticket", "1 north 3"))
  at = each("04T07:01", "05T07:00", "05T12:00", "06T12:00")
  expect outcomes(standing + "{kind} 2027-01-{at} {rest}")
    == "{before} 0.00/0.00 0.00/0.00 0.00/0.00"
}
