fn read_line(line: Str) -> Entry { parse(line.words().list()) }

fn reason(line: Str) -> Text {
  _ = read_line(line) catch e { return e.reason }
  "accepted"
}

const noon = Time { minutes: 12 * 60 }

test "each kind of entry is read" {
  expect read_line("tank North 1ft=10 15ft=210") is :tank(tank, rows)
    and tank == "north"
    and rows.top() == Row { depth: 180_000, barrels: 210 }
  expect read_line("gauge 1970-01-01T12:00 north=5ft3-1/4in,4in south=0in,0in") is :gauge(visit)
    and visit.at == noon
    and visit.readings.size == 2
    and visit.readings.get("north") == :depths(Reading { depth: 63_250, water_depth: 4000 })
  expect read_line("ticket 1970-01-01T12:00 A17 north 160.25")
    == :ticket(noon, "a17", "north", 160.25)
  expect read_line("sale A17 CHS 158.5 69.1275")
    == :sale("a17", Sale { buyer: "chs", net: 158.5, price: 69.1275 })
  expect read_line("transfer 1970-01-01T12:00 north south 40")
    == :transfer(noon, "north", "south", 40)
  expect read_line("loss 1970-01-01T12:00 north 2.5") == :loss(noon, "north", 2.5)
}

test "wells, their tests and their hours are read" {
  expect read_line("well Smith") == :well("smith")
  expect read_line("test 1970-01-01T12:00 smith 6.5") == :well_test(noon, "smith", 6.5)
  expect read_line("gauge 1970-01-01T12:00 north=5ft,4in hours smith=12.5 jones=0") is :gauge(visit)
    and visit.pumped.get("smith") == 750
    and visit.pumped.get("jones") == 0
  expect reason("gauge 1970-01-01T12:00 hours smith=1").starts_with("expected gauge TIME")
  expect reason("gauge 1970-01-01T12:00 n=1ft,0in hours a=1 a=2") == "well a has its hours twice"
  expect reason("gauge 1970-01-01T12:00 n=1ft,0in hours a")
    == "'a' isn't a well's hours, such as smith=12.5"
}

test "same is in small letters, and stands for a whole reading" {
  start = "gauge 1970-01-01T12:00"
  expect read_line("{start} North=same") is :gauge(visit) and visit.readings.get("north") == :same
  for depths in ["same,4in", "5ft,same", "same,same"] {
    expect reason("{start} n={depths}")
      == "'same' isn't a depth, such as 4in, 5ft3.25in or 5ft3-1/4in"
  }

  for word in ["n=Same", "n=SAME", "same"] {
    expect reason("{start} {word}")
      == "'{word}' isn't a tank's depth and bottom water, such as north=5ft3in,4in"
  }

  expect reason("{start} n=same N=1ft,0in") == "tank n is measured twice"
  expect reason("{start} n=same hours a=same")
    == "'a=same' isn't a well's hours, such as smith=12.5"
}

test reason {
  "sold 1"                                     => "'sold' isn't a kind of entry"
  "sale 1"                                     => "expected sale NUMBER BUYER NET PRICE"
  "sale 1 a&b 9 70"                            => "'a&b' isn't a name, which has only letters, digits, - and _"
  "sale 1 chs 9.005 70"                        => "'9.005' isn't a number of barrels, such as 160.25"
  "sale 1 chs 9 1001"                          => "'1001' isn't a price from 0 to 1000, such as 70.25 or 69.1275"
  "tank north"                                 => "expected tank NAME DEPTH=BARRELS..."
  "tank no.1 15ft=210"                         => "'no.1' isn't a name, which has only letters, digits, - and _"
  "tank north 15ft"                            => "'15ft' isn't a row of a table, such as 15ft=210"
  "tank north 2ft=20 1ft=10"                   => "a table's depths and barrels must both rise from 0in=0"
  "tank north 15=210"                          => "'15' isn't a depth, such as 4in, 5ft3.25in or 5ft3-1/4in"
  "gauge 2027-01-05 n=1ft,0in"                 => "'2027-01-05' isn't a time, such as 2027-01-05T07:30"
  "gauge 2027-01-05T07:00 n=1ft"               => "'n=1ft' isn't a tank's depth and bottom water, such as north=5ft3in,4in"
  "gauge 2027-01-05T07:00 n=1ft,2ft"           => "the water in 'n=1ft,2ft' is above the liquid"
  "gauge 2027-01-05T07:00 n=1ft,0in N=1ft,0in" => "tank n is measured twice"
  "ticket 2027-01-05T07:00 north 160"          => "expected ticket TIME NUMBER TANK BARRELS"
  "loss 2027-01-05T07:00 north -1"             => "'-1' isn't a number of barrels, such as 160.25"
}
