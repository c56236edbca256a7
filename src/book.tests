import ./tank_table { Reading }

const opening = """
  tank north 10ft=120
  tank south 10ft=240
  gauge 2027-01-01T07:00 north=5ft,4in

  """

// What's wrong with the book when these lines are added to it, from line 4 on.
fn problem(added: Str) -> Text {
  _ = parse(opening + added) catch e { return "{e.number}: {e.reason}" }
  "none"
}

test "entries may come in any order, with comments and Windows line endings" {
  lines = [
    "\u{feff}ticket 2027-01-01T12:00 17 north 30  # Plains, driver Ray",
    "gauge 2027-01-02T07:00 north=3ft,6in",
    "",
    "# The opening stock",
    "gauge 2027-01-01T07:00 north=5ft,4in",
    "tank north 10ft=120",
  ]

  book = parse(lines.join("\r\n"))
  expect book.measurements.map(each => (each.oil[0], each.water[0])) == [(56, 4), (30, 6)]
  expect book.movements.map(each => (each.tank, each.barrels, each.kind)) == [(0, 30, :pickup)]
}

expect parse("").measurements.is_empty()

test problem {
  "\nsold 1"                                 => "5: 'sold' isn't a kind of entry"
  "tank North 1ft=1"                         => "4: there's already a tank named north"
  "gauge 2027-01-02T07:00 east=1ft,0in"      => "4: there's no tank named east"
  "gauge 2027-01-02T07:00 north=10ft1in,0in" => "4: tank north's table ends at 10ft0in"
  "gauge 2027-01-01T07:00 north=5ft,4in"     => "4: the tanks were already measured at 2027-01-01T07:00"
  "ticket 2027-01-01T07:00 1 north 9"        => "4: the tanks weren't measured before 2027-01-01T07:00"
  "ticket 2027-01-01T07:01 1 north 120"      => "none"
  "ticket 2027-01-01T07:01 1 north 120.01"   => "4: tank north holds only 120.00 barrels"
  "loss 2027-01-01T07:01 north 120"          => "none"
  "loss 2027-01-01T07:01 north 120.01"       => "4: tank north holds only 120.00 barrels"
  "ticket 2027-01-01T08:00 1 south 9"        => "4: tank south wasn't measured at 2027-01-01T07:00"
  "transfer 2027-01-01T08:00 north south 9"  => "4: tank south wasn't measured at 2027-01-01T07:00"
  "transfer 2027-01-01T08:00 north north 9"  => "4: a transfer needs two different tanks"
}

test "a pickup can't be entered twice" {
  ticket = "ticket 2027-01-01T08:00 A17 north 9\n"
  expect problem(ticket + "ticket 2027-01-03T08:00 a17 north 8")
    == "5: ticket a17 is already on line 4"
  expect problem(ticket + "ticket 2027-01-01T08:00 A71 north 9")
    == "5: line 4 already has the same time, tank and barrels"
}

test "a sale goes to its own ticket, even one that's further down" {
  added = """
    sale A17 CHS 8.5 70
    ticket 2027-01-01T08:00 a16 north 8
    ticket 2027-01-01T09:00 a17 north 9
    """
  expect parse(opening + added).tickets.map(each => (each.number, each.gross, each.sale?.net))
    == [("a16", 8, none), ("a17", 9, 8.5)]
}

test "a ticket has one sale at most, of little more than its barrels" {
  ticket = "ticket 2027-01-01T08:00 A17 north 100\n"
  expect problem(ticket + "sale a71 chs 99 70") == "5: there's no ticket a71"
  expect problem(ticket + "sale a17 chs 99 70\nsale A17 plains 98 71")
    == "6: ticket a17 already has a sale on line 5"
  expect problem(ticket + "sale a17 chs 105 70") == "none"
  expect problem(ticket + "sale a17 chs 105.01 70") == "5: net is more than 5% above gross"
}

test "a tank joins and leaves the measurements only when it has no oil" {
  expect problem("gauge 2027-01-02T07:00 south=0in,0in")
    == "4: tank north has oil at 2027-01-01T07:00, so it must be measured at 2027-01-02T07:00 too"
  expect problem("gauge 2027-01-02T07:00 north=5ft,4in south=1ft,0in")
    == "4: tank south has oil at 2027-01-02T07:00, so it must be measured at 2027-01-01T07:00 too"
  expect problem(
    "gauge 2027-01-02T07:00 north=4in,4in south=0in,0in\ngauge 2027-01-03T07:00 south=1ft,0in"
  ) == "none"
}

test "a well's tests and hours have to be possible" {
  tested = "well smith\ntest 2027-01-01T07:00 smith 5\n"
  gauge = "gauge 2027-01-02T07:00 north=5ft,4in hours"
  expect problem(tested + "well smith") == "6: there's already a well named smith"
  expect problem(tested + "test 2027-01-01T07:00 smith 6")
    == "6: well smith was already tested at 2027-01-01T07:00"
  expect problem(tested + "test 2027-01-01T07:00 jones 6") == "6: there's no well named jones"
  expect problem(tested + "{gauge} jones=1") == "6: there's no well named jones"
  expect problem(tested + "{gauge} smith=25") == "none"
  expect problem(tested + "{gauge} smith=25.1") == "6: well smith can't pump 25.1 hours in 24.0"
}

test "a tank with only a trace of oil still has to be measured" {
  expect problem("gauge 2027-01-02T07:00 north=4.01in,4in\ngauge 2027-01-03T07:00 south=0in,0in")
    == "5: tank north has oil at 2027-01-02T07:00, so it must be measured at 2027-01-03T07:00 too"
}

test "a comment can't swallow the ticket on the next line" {
  expect problem("# Late tickets\rticket 2027-01-01T08:00 1 north 9")
    == "4: the comment runs on past a line break of the wrong kind. Retype that break"
}

test "with any of Unicode's line breaks, the book is either read whole or refused" {
  line_break = each("\n", "\r\n", "\r", "\u{b}", "\u{c}", "\u{85}", "\u{2028}", "\u{2029}")
  lines = [
    "# The lease",
    "tank north 10ft=120",
    "gauge 2027-01-01T07:00 north=5ft,4in  # opening",
    "ticket 2027-01-01T08:00 1 north 9  #",
    "loss 2027-01-01T09:00 north 1",
  ]

  at = each(1..lines.size)
  read = parse(lines[..at].join("\n") + line_break + lines[at..].join("\n")) catch e {
    expect e.number == at and not line_break.ends_with("\n")
    return
  }

  expect read == parse(lines.join("\n"))
}

test "same repeats both depths from the measurement just before in time" {
  added = """
    gauge 2027-01-05T07:00 north=same south=same
    gauge 2027-01-02T07:00 north=same
    gauge 2027-01-04T07:00 north=same south=1ft,2in
    gauge 2027-01-03T07:00 north=6ft,5in south=1in,1in
    """
  measured = parse(opening + added).measurements
  expect measured.map(each => (each.oil[0], each.water[0]))
    == [(56, 4), (56, 4), (67, 5), (67, 5), (67, 5)]
  expect measured[4].readings[0] == Reading { depth: 72_000, water_depth: 5000 }
  expect measured[4].readings[1] == Reading { depth: 12_000, water_depth: 2000 }
}

test "same needs a reading at the measurement just before" {
  expect problem("gauge 2026-12-31T07:00 north=same") == "4: tank north has no reading to repeat"
  expect problem("gauge 2027-01-02T07:00 north=same south=same")
    == "4: tank south has no reading to repeat"
  expect problem("gauge 2027-01-02T07:00 north=same east=same") == "4: there's no tank named east"
  expect problem("gauge 2027-01-01T07:00 north=same")
    == "4: the tanks were already measured at 2027-01-01T07:00"
}

test "a same tank that has oil can't be left out of the next measurement" {
  expect problem("gauge 2027-01-02T07:00 north=same\ngauge 2027-01-03T07:00 south=0in,0in")
    == "5: tank north has oil at 2027-01-02T07:00, so it must be measured at 2027-01-03T07:00 too"
}

test "a same tank may be left out once its oil has all been taken" {
  rest = "\ngauge 2027-01-02T07:00 north=same\ngauge 2027-01-03T07:00 south=0in,0in"
  expect problem("ticket 2027-01-01T08:00 1 north {each(56, 60)}" + rest) == "none"
  expect problem("ticket 2027-01-01T08:00 1 north 55.99" + rest)
    .starts_with("6: tank north has oil")
}

test "a ticket that names no tank is still refused beside a same" {
  expect problem("ticket 2027-01-01T08:00 1 east 9\ngauge 2027-01-02T07:00 north=same")
    == "4: there's no tank named east"
}

test "same can't hide either end of a transfer" {
  moved = """
    tank spare 10ft=120
    gauge 2027-01-02T07:00 north=same south=0in,0in spare=0in,0in
    transfer {each("2027-01-02T07:01", "2027-01-03T07:00")} north south 20
    gauge 2027-01-04T07:00 north=same south=same
    gauge 2027-01-03T07:00 spare=same
    """
  advice = "had a transfer, so it needs its depths at 2027-01-03T07:00, not 'same'"
  expect problem("{moved} north=same south=10in,0in") == "6: tank north {advice}"
  expect problem("{moved} north=40in,4in south=same") == "6: tank south {advice}"
  expect problem("{moved} north=same south=same") == "6: tank north {advice}"
  expect problem("{moved} north=40in,4in south=10in,0in") == "none"
}
