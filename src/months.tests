import ./book

// Each inch is a barrel, and the book opens with 40.
const lease = """
  tank north 1000in=1000
  well smith
  well jones
  test 2027-01-01T06:00 smith 3
  test 2027-01-01T06:00 jones 1
  gauge 2027-01-01T07:00 north=40in,0in

  """

fn record_with(added: Str) -> List<Interval> { ledger.intervals(book.parse(lease + added)) }

// The last month's opening, produced, picked up, lost and closing, for smith, jones and unshared.
fn last_rows(added: Str) -> List<Text> {
  record = record_with(added)
  all = of(record, 2)
  month = all.last() else return []
  month.stocks.map(row => "{row.opening} {row.produced} {row.picked_up} {row.lost} {row.closing}")
}

expect of(record_with(""), 2).is_empty()

test "an interval is in the month in which it begins" {
  added = ["01-31T23:59", "02-01T00:00", "04-02T07:00", "04-03T07:00"]
    .map(at => "gauge 2027-{at} north=40in,0in\n")
    .join("")
  expect of(record_with(added), 2).map(month => "{month.name}: {month.start} {month.end}") == [
    "2027-01: 2027-01-01T07:00 2027-02-01T00:00",
    "2027-02: 2027-02-01T00:00 2027-04-02T07:00",
    "2027-04: 2027-04-02T07:00 2027-04-03T07:00",
  ]
}

test "the same month of another year is another month" {
  added = "gauge 2028-01-01T07:00 north=40in,0in\ngauge 2028-01-02T07:00 north=40in,0in"
  expect of(record_with(added), 2).map(month => "{month.name}") == ["2027-01", "2028-01"]
}

test "a well that's shut in still has its part of a pickup, months later" {
  added = """
    gauge 2027-05-01T07:00 north=80in,0in
    ticket 2027-05-09T07:00 1 north 50
    gauge 2027-06-01T07:00 north=50in,0in hours smith=0
    """
  expect last_rows(added) == [
    "30.00 0.00 15.00 0.00 15.00",
    "10.00 20.00 15.00 0.00 15.00",
    "40.00 0.00 20.00 0.00 20.00",
  ]
}

test "both kinds of loss come from what's left, so emptying the tank overdraws no row" {
  added = """
    gauge 2027-01-02T07:00 north=40.04in,0in
    ticket 2027-01-02T08:00 1 north 20.02
    loss 2027-01-02T09:00 north 5
    gauge 2027-01-03T07:00 north=0in,0in
    """
  expect last_rows(added)
    == ["0.00 0.03 0.02 0.01 0.00", "0.00 0.01 0.00 0.01 0.00", "40.00 0.00 20.00 20.00 0.00"]
}

test "a late ticket or test corrects the stocks that are carried on" {
  measured = "gauge 2027-02-01T07:00 north=40in,0in\ngauge 2027-03-01T07:00 north=40in,0in\n"
  ticket = "ticket 2027-01-09T07:00 1 north 40\n"
  expect last_rows(measured)[0] == "0.00 0.00 0.00 0.00 0.00"
  expect last_rows(measured + ticket)[0] == "15.00 0.00 0.00 0.00 15.00"
  expect last_rows(measured + ticket + "test 2027-01-20T07:00 jones 3")[0]
    == "10.00 0.00 0.00 0.00 10.00"
}
