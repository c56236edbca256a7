// Each tank's room, and when it will be full.
import server/scenarios
import ../main { future_caution, output, sample, with_book }

test "the status says when each tank will fill" with scenarios {
  with_book(sample, () => {
    expect output("") == """
      Measured 2027-02-28T07:00
      Tank   Depth     Oil  Water    Room  Full
      north  1ft2in  10.00   4.00  106.00  not filling
      south  4ft3in  48.50   2.50   69.00  in 5.6 days, on 2027-03-07

      Unexplained losses, 2.00 barrels in all:
        2027-02-27T07:00 to 2027-02-28T07:00: north is 2.00 short.
      No sign of falling output.

      """
    expect output("transfer north south 40")
      .contains("29.00  in 1.7 days, on 2027-03-03. Call a truck!")
    expect output("transfer north south 20").contains("9.00  may be full now. Call a truck!")
  })
}

test "the status says when it has little to go on" with scenarios {
  with_book("tank north 10ft=120\n", () => {
    expect output("") == "The tanks haven't been measured yet.\n"
    first = output("gauge north=1ft,0in --at 2027-01-01T07:00")
    expect first.contains("Measured 2027-01-01T07:00, 59 days ago") and first.contains("no rate")
    expect output("gauge north=1ft1in,0in").contains("in over a year")
  })
}

test "a full tank calls for a truck even before there's a rate" with scenarios {
  with_book("tank north 10ft=120\n", () => {
    expect output("gauge north=10ft,4in").contains("0.00  may be full now. Call a truck!")
  })
}

test "a first measurement gives no rate, but a full tank calls for a truck" with scenarios {
  written = """
    tank north 15ft=180
    tank south 1ft=10 11ft=150
    gauge 2999-01-01T07:00 north=15ft,4in south=6ft,6in  # opening

    """
  with_book(written.replace("\n", "\r\n"), () => {
    expect output("status") == """
      {future_caution("2999-01-01T07:00")}

      Measured 2999-01-01T07:00
      Tank   Depth       Oil  Water   Room  Full
      north  15ft0in  176.00   4.00   0.00  may be full now. Call a truck!
      south  6ft0in    75.00   5.00  70.00  no rate to go by yet

      No unexplained losses.
      No sign of falling output.

      """
  })
}

test "tickets can't make more room than the tank has" with scenarios {
  with_book("tank north 15ft=180\ngauge 2027-02-01T07:00 north=160in,0in\n", () => {
    _ = output("ticket 1 north 170 --at 2027-02-03T12:00")
    expect output("ticket 2 north 170 --at 2027-02-20T12:00").contains("160.00   0.00  180.00")
  })
}

test "a truck is called for a tank that transfers fill" with scenarios {
  filled_by_transfers = """
    tank a 15ft=180
    tank b 15ft=180
    gauge 2027-02-26T09:00 a=50in,0in b=140in,0in
    transfer 2027-02-26T10:00 a b 10
    gauge 2027-02-27T09:00 a=50in,0in b=150in,0in
    transfer 2027-02-27T10:00 a b 10
    gauge 2027-02-28T09:00 a=50in,0in b=160in,0in
    transfer 2027-02-28T10:00 a b 10
    gauge 2027-03-01T09:00 a=50in,0in b=170in,0in
    """
  with_book(filled_by_transfers, () => {
    expect output("status").lines()[2..4] == [
      "a     4ft2in    50.00   0.00  130.00  in 13.0 days, on 2027-03-14",
      "b     14ft2in  170.00   0.00   10.00  in 1.0 days, on 2027-03-02. Call a truck!",
    ]
  })
}

// The tanks' rows in the status of a book that's dated in the future, where the clock has no part.
fn expect_tanks(text: Str, rows: [Str]) {
  with_book(text, () => { expect output("status").lines()[4..6] == rows })
}

test "a tank that transfers have all but filled may be full now" with scenarios {
  written = """
    tank a 15ft=18000
    tank b 15ft=180
    gauge 2999-01-04T07:00 a=1in,0in b=119.99in,0in
    transfer 2999-01-04T10:00 a b 20
    gauge 2999-01-05T07:00 a=1in,0in b=139.99in,0in
    transfer 2999-01-05T10:00 a b 20
    gauge 2999-01-06T07:00 a=1in,0in b=159.99in,0in
    transfer 2999-01-06T10:00 a b 20
    gauge 2999-01-07T07:00 a=1in,0in b=179.99in,0in
    """
  expect_tanks(written, [
    "a     0ft1in       100.00   0.00  17900.00  in over a year",
    "b     14ft11.99in  179.99   0.00      0.01  may be full now. Call a truck!",
  ])
}

test "a tank fills by transfers that outrun the wells" with scenarios {
  written = """
    tank a 15ft=18000
    tank b 15ft=18000
    gauge 2999-01-05T07:00 a=1in,0in b=1in,0in
    transfer 2999-01-05T10:00 a b 20
    gauge 2999-01-06T07:00 a=0.9in,0in b=1.2in,0in
    transfer 2999-01-06T10:00 a b 20
    gauge 2999-01-07T07:00 a=0.8in,0in b=1.4in,0in
    """
  expect_tanks(written, [
    "a     0ft0.8in   80.00   0.00  17920.00  in over a year",
    "b     0ft1.4in  140.00   0.00  17860.00  in over a year",
  ])
}

test "a missing ticket doesn't cancel a tank's rise by transfers" with scenarios {
  written = """
    tank a 15ft=18000
    tank b 15ft=18000
    gauge 2999-01-04T07:00 a=1in,0in b=1.5in,0in
    gauge 2999-01-05T07:00 a=1in,0in b=0.1in,0in
    transfer 2999-01-05T10:00 a b 10
    gauge 2999-01-06T07:00 a=1in,0in b=0.2in,0in
    transfer 2999-01-06T10:00 a b 10
    gauge 2999-01-07T07:00 a=1in,0in b=0.3in,0in
    """
  expect_tanks(written, [
    "a     0ft1in    100.00   0.00  17900.00  in over a year",
    "b     0ft0.3in   30.00   0.00  17970.00  in over a year",
  ])
}

test "the forecast leaves out a transfer whose interval ended 7 days before the last"
    with scenarios {
  written = """
    tank a 15ft=18000
    tank b 15ft=18000
    gauge 2999-01-01T07:00 a=1in,0in b=1in,0in
    transfer 2999-01-01T10:00 a b 10
    gauge 2999-01-02T07:00 a=1in,0in b=1.1in,0in
    gauge 2999-01-08T07:00 a=1.6in,0in b=1.1in,0in
    transfer 2999-01-08T10:00 a b 10
    gauge 2999-01-09T07:00 a=1.6in,0in b=1.2in,0in
    """
  expect_tanks(written, [
    "a     0ft1.6in  160.00   0.00  17840.00  in over a year",
    "b     0ft1.2in  120.00   0.00  17880.00  not filling",
  ])
}

test "the forecast counts a transfer whose interval ended 6 days before the last" with scenarios {
  written = """
    tank a 15ft=18000
    tank b 15ft=18000
    gauge 2999-01-02T07:00 a=1in,0in b=1in,0in
    transfer 2999-01-02T10:00 a b 10
    gauge 2999-01-03T07:00 a=1in,0in b=1.1in,0in
    gauge 2999-01-08T07:00 a=1.5in,0in b=1.1in,0in
    transfer 2999-01-08T10:00 a b 10
    gauge 2999-01-09T07:00 a=1.5in,0in b=1.2in,0in
    """
  expect_tanks(written, [
    "a     0ft1.5in  150.00   0.00  17850.00  in over a year",
    "b     0ft1.2in  120.00   0.00  17880.00  in over a year",
  ])
}

test "an idle month before the last week doesn't cancel the truck" with scenarios {
  written = """
    tank south 15ft=180
    gauge 2999-01-01T07:00 south=39.99in,0in
    gauge 2999-02-01T07:00 south=39.99in,0in
    gauge 2999-02-06T07:00 south=177.99in,0in
    gauge 2999-02-07T07:00 south=179.99in,0in
    """
  with_book(written, () => {
    expect output("status") == """
      {future_caution("2999-02-07T07:00")}

      Measured 2999-02-07T07:00
      Tank   Depth           Oil  Water  Room  Full
      south  14ft11.99in  179.99   0.00  0.01  may be full now. Call a truck!

      No unexplained losses.
      No sign of falling output.

      """
  })
}

test "a wobble in another tank's water line doesn't cancel the truck" with scenarios {
  written = """
    tank north 15ft=18000
    tank south 15ft=180
    gauge 2999-01-04T07:00 north=0.5in,0.04in south=107.99in,0in
    gauge 2999-01-05T07:00 north=0.5in,0.04in south=131.99in,0in
    gauge 2999-01-06T07:00 north=0.5in,0.04in south=155.99in,0in
    gauge 2999-01-07T07:00 north=0.5in,0.04in south=179.99in,0in
    gauge 2999-01-08T07:00 north=0.5in,0.053in south=179.99in,0in
    """
  with_book(written, () => {
    expect output("status") == """
      {future_caution("2999-01-08T07:00")}

      Measured 2999-01-08T07:00
      Tank   Depth           Oil  Water      Room  Full
      north  0ft0.5in      44.70   5.30  17950.00  in over a year
      south  14ft11.99in  179.99   0.00      0.01  may be full now. Call a truck!

      Unexplained losses, 1.30 barrels in all:
        2999-01-07T07:00 to 2999-01-08T07:00: north is 1.30 short.
      No sign of falling output.

      """
  })
}

test "a wobble in another tank's depth doesn't hide a slow flow" with scenarios {
  written = """
    tank north 15ft=18000
    tank south 15ft=18000
    tank spare 15ft=180
    gauge 2999-01-05T07:00 north=0.5in,0in south=1in,0in spare=20in,0in
    gauge 2999-01-06T07:00 north=0.5in,0in south=1.008in,0in spare=same
    gauge 2999-01-07T07:00 north=0.5in,0in south=1.016in,0in spare=same
    gauge 2999-01-08T07:00 north=0.503in,0in south=1.016in,0in spare=same
    """
  with_book(written, () => {
    expect output("status") == """
      {future_caution("2999-01-08T07:00")}

      Measured 2999-01-08T07:00
      Tank   Depth          Oil  Water      Room  Full
      north  0ft0.503in   50.30   0.00  17949.70  in over a year
      south  0ft1.016in  101.60   0.00  17898.40  in over a year
      spare  1ft8in       20.00   0.00    160.00  not filling

      No unexplained losses.
      No sign of falling output.

      """
  })
}

test "a tank's own rise counts even in an interval with another tank's missing ticket"
    with scenarios {
  written = """
    tank north 15ft=180
    tank big 15ft=18000
    gauge 2999-01-01T07:00 north=170in,0in big=1in,0in
    gauge 2999-01-02T07:00 north=10in,0in big=1.12in,0in
    gauge 2999-01-03T07:00 north=10in,0in big=1.12in,0in
    """
  with_book(written, () => {
    expect output("status") == """
      {future_caution("2999-01-03T07:00")}

      Measured 2999-01-03T07:00
      Tank   Depth         Oil  Water      Room  Full
      north  0ft10in     10.00   0.00    170.00  not filling
      big    0ft1.12in  112.00   0.00  17888.00  in over a year

      Unexplained losses, 160.00 barrels in all:
        2999-01-01T07:00 to 2999-01-02T07:00: north is 160.00 short.
      No sign of falling output.

      """
  })
}
