// These tests run the real main on a simulated machine, whose clock starts at 2027-03-01T09:00.
import server/scenarios {
  CommandResult, check_all_or_nothing, check_concurrent, read_file, run_command, start_command,
  write_file, read_file_bytes,
}

// In both tanks, each inch is a barrel.
const sample = """
  tank north 10ft=120
  tank south 5ft=60 10ft=120
  gauge 2027-02-26T07:00 north=8ft,4in south=1ft,2in
  transfer 2027-02-26T10:00 north south 20
  gauge 2027-02-27T07:00 north=6ft4in,4in south=3ft6-1/2in,2.5in
  ticket 2027-02-27T15:00 4471 north 60  # Plains
  loss 2027-02-27T16:00 south 1.5
  gauge 2027-02-28T07:00 north=1ft2in,4in south=4ft3in,2.5in

  """

fn with_files(files: [(Str, [u8])], scene: fn()) {
  scenarios.run(main, autostart: false, files: files, scene)
}

fn with_book(text: Str, scene: fn()) { with_files([("tankbook.txt", text)], scene) }

// Runs a command that has to succeed.
fn output(arguments: Str) -> Text {
  result = run_command(arguments)
  expect (result.exit_code, result.stderr) == (0, "")
  result.stdout
}

fn failure(exit_code: u8, message: Str) -> CommandResult {
  CommandResult { exit_code, stderr: "tankbook: {message}\n" }
}

// Many books here are dated in the future, so that the clock has no part in their status.
fn future_caution(latest: Str) -> Text {
  "An entry is dated {latest}, which is in the future. "
    + "Don't rely on these figures until it or the clock is corrected."
}

test "the report has a row for each interval, and a total" with scenarios {
  with_book(sample, () => {
    expect output("report").starts_with("""
      Barrels of oil since 2027-02-26T07:00
      Measured          Opening  Produced  Picked up  Known loss  Unexplained  Closing
      2027-02-27T07:00   102.00     10.00       0.00        0.00         0.00   112.00
      2027-02-28T07:00   112.00     10.00      60.00        1.50         2.00    58.50
      Total              102.00     20.00      60.00        1.50         2.00    58.50

      """)
  })
}

test "a report can cover just some dates" with scenarios {
  with_book(sample, () => {
    expect output("report --from 2027-02-28").contains("Total              112.00     10.00")
    expect output("report --to 2027-02-27").contains("Total              102.00     10.00")
    expect output("report --to 2027-02-26").starts_with("No interval")
    expect run_command("report --from 2027-02-28 --to 2027-02-27").exit_code == 2
  })
}

test "a book that's missing or has a mistake gives no figures" with scenarios {
  with_book(sample + "loss 2027-02-27T16:00 east 1", () => {
    expect run_command("report") == failure(2, "line 9 of the book: there's no tank named east")
    expect run_command("report --book x")
      == failure(2, "\"x\": no such file or folder. To start a book, add a tank (see --help)")
  })
}

test "a reader that goes away ends the tool with 141" with scenarios {
  with_book(sample, () => {
    process = start_command("report")
    process.close_output()
    expect process.wait_for_exit(1m) == 141
  })
}

test "the commands write a book from nothing" with scenarios {
  with_files([], () => {
    for command in [
      "tank north 10ft=120",
      "tank south 5ft=60 10ft=120",
      "gauge north=8ft,4in south=1ft,2in --at 2027-02-26T07:00",
      "transfer north south 20 --at 2027-02-26T10:00",
      "gauge north=6ft4in,4in south=3ft6-1/2in,2.5in --at 2027-02-27T07:00",
      "ticket 4471 north 60 --at 2027-02-27T15:00 --note Plains",
      "loss south 1.5 --at 2027-02-27T16:00",
      "gauge north=1ft2in,4in south=4ft3in,2.5in --at 2027-02-28T07:00",
    ] {
      _ = output(command)
    }

    expect read_file("tankbook.txt") == sample
  })
}

test "a measurement is dated by the local clock, and shows its interval" with scenarios {
  with_book(sample, () => {
    expect output("TZ=CST6 gauge north=1ft2in,4in south=5ft,2.5in").starts_with("""
      Saved as line 9: gauge 2027-03-01T03:00 north=1ft2in,4in south=5ft,2.5in
      From 2027-02-28T07:00 to 2027-03-01T03:00: produced 9.00, unexplained loss 0.00.

      """)
  })
}

test "a late ticket shows what it corrected" with scenarios {
  with_book(sample, () => {
    _ = output("gauge north=1ft2in,4in south=1ft,2.5in --at 2027-02-28T19:00")
    _ = output("gauge north=1ft2in,4in south=1ft5in,2.5in --at 2027-03-01T07:00")
    expect output("ticket 4480 south 44 --at 2027-02-28T11:00").lines()[1]
      == "Corrected 2027-02-28T07:00 to 2027-02-28T19:00: produced 5.00 (was 0.00), "
        + "unexplained loss 0.00 (was 39.00)."
  })
}

test "a refused entry changes nothing" with scenarios {
  with_book(sample, () => {
    expect run_command("ticket 4471 north 9 --at 2027-02-28T15:00")
      == failure(1, "not saved: ticket 4471 is already on line 6")
    expect run_command("ticket 4472 north 9").exit_code == 2
    expect read_file("tankbook.txt") == sample
  })
}

test "nothing is added to a book that has a mistake" with scenarios {
  with_book("tnak north", () => {
    expect run_command("tank south 1ft=1")
      == failure(2, "line 1 of the book: 'tnak' isn't a kind of entry")
    expect read_file("tankbook.txt") == "tnak north"
  })
}

test "a book that isn't UTF-8 is left alone" with scenarios {
  with_book("", () => {
    write_file("tankbook.txt", [0xff, 0xfe])
    expect run_command("well smith").exit_code == 2
    expect read_file_bytes("tankbook.txt") == [0xff, 0xfe]
  })
}

table Concurrent | arguments: Str {
  report         | "report"
  gauge          | "gauge north=1ft2in,4in south=5ft,2.5in --at 2027-03-01T07:00"
  ticket         | "ticket 4480 south 20 --at 2027-02-28T11:00"
  sale           | "sale 4471 plains 59.5 70"
}

test "two commands at once act as if one ran after the other" with scenarios {
  first = each(Concurrent.all)
  second = each(Concurrent.all)
  with_book(sample, () => check_concurrent(first.arguments, second.arguments))
}

test "whatever fails, an entry is saved whole or not at all" with scenarios {
  with_book(sample, () => check_all_or_nothing("ticket 4480 south 2 --at 2027-02-27T11:00", reads: [
    "report",
  ]))
}

test "the report shares production among the wells" with scenarios {
  with_book(sample, () => {
    for command in [
      "well smith",
      "well jones",
      "test smith 6 --at 2027-02-27T12:00",
      "test jones 4 --at 2027-02-27T12:00",
      "gauge north=1ft2in,4in south=4ft10in,2.5in --hours smith=12 --at 2027-03-01T07:00",
    ] {
      _ = output(command)
    }

    expect output("report").contains("""
      Barrels from each well
      Measured          smith  jones  Unshared
      2027-02-27T07:00   0.00   0.00     10.00
      2027-02-28T07:00   6.00   4.00      0.00
      2027-03-01T07:00   3.00   4.00      0.00
      Total              9.00   8.00     10.00
      Hours pumped       36.0   48.0

      """)
  })
}

test "every run reports the losses" with scenarios {
  command = each("", "status", "report", "well smith")
  with_book(sample, () => {
    expect output(command).contains("2027-02-27T07:00 to 2027-02-28T07:00: north is 2.00 short.")
  })
}

test "a low test is reported as it's entered" with scenarios {
  with_book(sample, () => {
    expect output("well smith").contains("Well smith gets no share until it has a test.")
    expect output("test smith 10 --at 2027-02-01T12:00").contains("No sign of falling output.")
    expect output("test smith 7").contains("Well smith is weak: it tested 7.00 barrels a day")
  })
}

test "the status says when each tank will fill" with scenarios {
  with_book(sample, () => {
    expect output("") == """
      Measured 2027-02-28T07:00
      Tank   Depth     Oil  Water    Room  Full
      north  1ft2in  10.00   4.00  106.00  not filling
      south  4ft3in  48.50   2.50   69.00  in 5.6 days, on 2027-03-07

      Unexplained losses, 2.00 barrels in all:
        2027-02-27T07:00 to 2027-02-28T07:00: north is 2.00 short.
      No sign of falling output.

      """
    expect output("transfer north south 40")
      .contains("29.00  in 1.7 days, on 2027-03-03. Call a truck!")
    expect output("transfer north south 20").contains("9.00  may be full now. Call a truck!")
  })
}

test "the status says when it has little to go on" with scenarios {
  with_book("tank north 10ft=120\n", () => {
    expect output("") == "The tanks haven't been measured yet.\n"
    first = output("gauge north=1ft,0in --at 2027-01-01T07:00")
    expect first.contains("Measured 2027-01-01T07:00, 59 days ago") and first.contains("no rate")
    expect output("gauge north=1ft1in,0in").contains("in over a year")
  })
}

test "a full tank calls for a truck even before there's a rate" with scenarios {
  with_book("tank north 10ft=120\n", () => {
    expect output("gauge north=10ft,4in").contains("0.00  may be full now. Call a truck!")
  })
}

test "tickets can't make more room than the tank has" with scenarios {
  with_book("tank north 15ft=180\ngauge 2027-02-01T07:00 north=160in,0in\n", () => {
    _ = output("ticket 1 north 170 --at 2027-02-03T12:00")
    expect output("ticket 2 north 170 --at 2027-02-20T12:00").contains("160.00   0.00  180.00")
  })
}

test "a report's dates choose its wells' totals and its losses too" with scenarios {
  with_book(sample + "well smith\ntest 2027-02-01T07:00 smith 10\n", () => {
    printed = output("report --to 2027-02-27")
    expect printed.contains("Total             10.00      0.00\nHours pumped       24.0\n")
    expect printed.contains("On other dates: 2.00,") and not printed.contains("short")
  })
}

test "an entry that only explains a loss shows what it corrected" with scenarios {
  with_book(sample, () => {
    expect output("loss north 2 --at 2027-02-27T18:00").lines()[2]
      == "Corrected 2027-02-27T07:00 to 2027-02-28T07:00: produced 10.00 (was 10.00), "
        + "unexplained loss 0.00 (was 2.00)."
    expect output("loss north 1")
      .starts_with("Saved as line 10: loss 2027-03-01T09:00 north 1\n{loss_advice}\n")
  })
}

test "a measurement with a mistyped year doesn't quietly stand in for the latest one"
    with scenarios {
  with_book(sample + "gauge 2028-02-28T19:00 north=1ft2in,4in south=4ft8in,2.5in\n", () => {
    expect output("gauge north=1ft2in,4in south=9ft11in,2.5in")
      .contains(future_caution("2028-02-28T19:00") + "\n")
  })
}

test "a truck is called for a tank that transfers fill" with scenarios {
  filled_by_transfers = """
    tank a 15ft=180
    tank b 15ft=180
    gauge 2027-02-26T09:00 a=50in,0in b=140in,0in
    transfer 2027-02-26T10:00 a b 10
    gauge 2027-02-27T09:00 a=50in,0in b=150in,0in
    transfer 2027-02-27T10:00 a b 10
    gauge 2027-02-28T09:00 a=50in,0in b=160in,0in
    transfer 2027-02-28T10:00 a b 10
    gauge 2027-03-01T09:00 a=50in,0in b=170in,0in
    """
  with_book(filled_by_transfers, () => {
    expect output("status").lines()[2..4] == [
      "a     4ft2in    50.00   0.00  130.00  in 13.0 days, on 2027-03-14",
      "b     14ft2in  170.00   0.00   10.00  in 1.0 days, on 2027-03-02. Call a truck!",
    ]
  })
}

// The tanks' rows in the status of a book that's dated in the future, where the clock has no part.
fn expect_tanks(text: Str, rows: [Str]) {
  with_book(text, () => { expect output("status").lines()[4..6] == rows })
}

test "a tank that transfers have all but filled may be full now" with scenarios {
  written = """
    tank a 15ft=18000
    tank b 15ft=180
    gauge 2999-01-04T07:00 a=1in,0in b=119.99in,0in
    transfer 2999-01-04T10:00 a b 20
    gauge 2999-01-05T07:00 a=1in,0in b=139.99in,0in
    transfer 2999-01-05T10:00 a b 20
    gauge 2999-01-06T07:00 a=1in,0in b=159.99in,0in
    transfer 2999-01-06T10:00 a b 20
    gauge 2999-01-07T07:00 a=1in,0in b=179.99in,0in
    """
  expect_tanks(written, [
    "a     0ft1in       100.00   0.00  17900.00  in over a year",
    "b     14ft11.99in  179.99   0.00      0.01  may be full now. Call a truck!",
  ])
}

test "a tank fills by transfers that outrun the wells" with scenarios {
  written = """
    tank a 15ft=18000
    tank b 15ft=18000
    gauge 2999-01-05T07:00 a=1in,0in b=1in,0in
    transfer 2999-01-05T10:00 a b 20
    gauge 2999-01-06T07:00 a=0.9in,0in b=1.2in,0in
    transfer 2999-01-06T10:00 a b 20
    gauge 2999-01-07T07:00 a=0.8in,0in b=1.4in,0in
    """
  expect_tanks(written, [
    "a     0ft0.8in   80.00   0.00  17920.00  in over a year",
    "b     0ft1.4in  140.00   0.00  17860.00  in over a year",
  ])
}

test "a missing ticket doesn't cancel a tank's rise by transfers" with scenarios {
  written = """
    tank a 15ft=18000
    tank b 15ft=18000
    gauge 2999-01-04T07:00 a=1in,0in b=1.5in,0in
    gauge 2999-01-05T07:00 a=1in,0in b=0.1in,0in
    transfer 2999-01-05T10:00 a b 10
    gauge 2999-01-06T07:00 a=1in,0in b=0.2in,0in
    transfer 2999-01-06T10:00 a b 10
    gauge 2999-01-07T07:00 a=1in,0in b=0.3in,0in
    """
  expect_tanks(written, [
    "a     0ft1in    100.00   0.00  17900.00  in over a year",
    "b     0ft0.3in   30.00   0.00  17970.00  in over a year",
  ])
}

test "a transfer doesn't count if its interval ended seven days before the last" with scenarios {
  written = """
    tank a 15ft=18000
    tank b 15ft=18000
    gauge 2999-01-01T07:00 a=1in,0in b=1in,0in
    transfer 2999-01-01T10:00 a b 10
    gauge 2999-01-02T07:00 a=1in,0in b=1.1in,0in
    gauge 2999-01-08T07:00 a=1.6in,0in b=1.1in,0in
    transfer 2999-01-08T10:00 a b 10
    gauge 2999-01-09T07:00 a=1.6in,0in b=1.2in,0in
    """
  expect_tanks(written, [
    "a     0ft1.6in  160.00   0.00  17840.00  in over a year",
    "b     0ft1.2in  120.00   0.00  17880.00  not filling",
  ])
}

test "a transfer counts if its interval ended six days before the last" with scenarios {
  written = """
    tank a 15ft=18000
    tank b 15ft=18000
    gauge 2999-01-02T07:00 a=1in,0in b=1in,0in
    transfer 2999-01-02T10:00 a b 10
    gauge 2999-01-03T07:00 a=1in,0in b=1.1in,0in
    gauge 2999-01-08T07:00 a=1.5in,0in b=1.1in,0in
    transfer 2999-01-08T10:00 a b 10
    gauge 2999-01-09T07:00 a=1.5in,0in b=1.2in,0in
    """
  expect_tanks(written, [
    "a     0ft1.5in  150.00   0.00  17850.00  in over a year",
    "b     0ft1.2in  120.00   0.00  17880.00  in over a year",
  ])
}

test "a loss that's larger than its tank is refused" with scenarios {
  emptied = """
    tank a 15ft=180
    gauge 2026-01-04T07:00 a=180in,0in
    gauge 2999-01-05T07:00 a=0in,0in

    """
  barrels = each("5000", "180.01")
  with_book(emptied, () => {
    expect run_command("loss a {barrels} --at 2026-01-04T10:00")
      == failure(1, "not saved: tank a holds only 180.00 barrels")
    expect read_file("tankbook.txt") == emptied
    expect output("loss a 180 --at 2026-01-04T10:00") == """
      Saved as line 4: loss 2026-01-04T10:00 a 180
      A loss counts in one interval. For a leak of several days, enter each interval's part separately.
      Corrected 2026-01-04T07:00 to 2999-01-05T07:00: produced 0.00 (was 0.00), unexplained loss 0.00 (was 180.00).

      {future_caution("2999-01-05T07:00")}

      Measured 2999-01-05T07:00
      Tank  Depth    Oil  Water    Room  Full
      a     0ft0in  0.00   0.00  180.00  not filling

      No unexplained losses.
      No sign of falling output.

      """
  })
}

test "a book with a loss that's larger than its tank gives no figures" with scenarios {
  mistyped = """
    tank a 15ft=180
    gauge 2026-01-04T07:00 a=100in,0in
    loss 2026-01-04T10:00 a 5000
    gauge 2026-01-05T07:00 a=60in,0in
    """
  with_book(mistyped, () => {
    expect run_command("report")
      == failure(2, "line 3 of the book: tank a holds only 180.00 barrels")
  })
}

test "a long leak that's entered as advised leaves production right" with scenarios {
  leaking = """
    tank a 15ft=180
    tank b 15ft=180
    gauge 2027-02-26T07:00 a=50in,0in b=100in,0in
    gauge 2027-02-27T07:00 a=60in,0in b=97in,0in
    gauge 2027-02-28T07:00 a=70in,0in b=94in,0in
    gauge 2027-03-01T07:00 a=80in,0in b=91in,0in
    """
  with_book(leaking, () => {
    for day in 26..=28 {
      expect output("loss b 3 --at 2027-02-{day}T12:00").contains(loss_advice)
    }

    expect output("report")
      .contains("Total              150.00     30.00       0.00        9.00         0.00   171.00")
    expect not output("transfer a b 1 --note loss").contains(loss_advice)
  })
}

// Two months and a day of pickups, some of them settled. The clock has no part in its status.
const sold = """
  tank north 15ft=180
  tank big 15ft=18000
  well smith
  well jones
  test 2999-01-01T06:00 smith 3
  test 2999-01-01T06:00 jones 2
  gauge 2999-01-01T07:00 north=100in,0in big=0in,0in
  ticket 2999-01-10T14:00 4471 north 90
  gauge 2999-01-16T07:00 north=10in,0in big=0.75in,0in
  ticket 2999-01-31T14:00 4480 big 100
  gauge 2999-02-01T07:00 north=10in,0in big=0.55in,0in
  ticket 2999-02-20T09:00 B7 big 60
  ticket 2999-02-20T09:00 a9 north 8
  loss 2999-02-21T09:00 big 1.5
  gauge 2999-03-01T07:00 north=1in,0in big=1.335in,0in
  ticket 2999-03-01T12:00 4502 big 120
  sale 4471 Plains 88.65 71.35
  sale b7 plains 63 69.1275
  sale a9 chs 7.9 70.05

  """

const sold_status = """

  {future_caution("2999-03-01T12:00")}

  Measured 2999-03-01T07:00
  Tank   Depth          Oil  Water      Room  Full
  north  0ft1in        1.00   0.00    179.00  not filling
  big    0ft1.335in  133.50   0.00  17866.50  in over a year

  Unexplained losses, 1.00 barrels in all:
    2999-02-01T07:00 to 2999-03-01T07:00: north is 1.00 short.
  No sign of falling output.

  """

test "a sale is saved, and shows its dollars" with scenarios {
  with_book(sold, () => {
    expect output("sale 4480 CHS 98.5 70.25")
      == "Saved as line 20: sale 4480 CHS 98.5 70.25\n"
        + "Ticket 4480: gross 100.00, net 98.50, 6919.63 dollars.\n"
        + sold_status
    _ = output("sale 4502 chs 126 0 --note disputed")
    expect read_file("tankbook.txt")
      == sold + "sale 4480 CHS 98.5 70.25\nsale 4502 chs 126 0  # disputed\n"
  })
}

test "a sale that's refused changes nothing" with scenarios {
  (arguments, reason) = each(
    ("4502 plains 126.01 70", "net is more than 5% above gross"),
    ("4503 plains 120 70", "there's no ticket 4503"),
    ("B7 plains 60 70", "ticket b7 already has a sale on line 18"),
    ("4502 plains -1 70", "'-1' isn't a number of barrels, such as 160.25"),
    ("4502 plains 120 7025", "'7025' isn't a price from 0 to 1000, such as 70.25 or 69.1275"),
  )
  with_book(sold, () => {
    expect run_command("sale {arguments}") == failure(1, "not saved: {reason}")
    expect read_file("tankbook.txt") == sold
  })
}

test "a book with two sales of a ticket gives no figures" with scenarios {
  sold_twice = """
    tank a 15ft=180
    gauge 2026-01-04T07:00 a=100in,0in
    ticket 2026-01-04T10:00 a17 a 50
    sale a17 chs 49 70
    sale A17 plains 49 71
    """
  with_book(sold_twice, () => {
    expect run_command("status")
      == failure(2, "line 5 of the book: ticket a17 already has a sale on line 4")
  })
}

test "a statement shows a month's tickets, buyers and wells" with scenarios {
  january = """
    Statement for 2999-01: 2999-01-01T07:00 to 2999-02-01T07:00

    Ticket  Picked up         Buyer    Gross    Net    Price  Dollars
    4471    2999-01-10T14:00  plains   90.00  88.65  71.3500  6325.18
    4480    2999-01-31T14:00  -       100.00      -        -        -

    Buyer      Tickets   Gross    Net  Dollars
    plains           1   90.00  88.65  6325.18
    Unsettled        1  100.00      -        -
    Total            2  190.00  88.65  6325.18

    Well      Opening  Produced  Picked up  Lost  Closing  Dollars
    smith        0.00     93.00      69.29  0.00    23.71  2306.69
    jones        0.00     62.00      46.20  0.00    15.80  1538.02
    Unshared   100.00      0.00      74.51  0.00    25.49  2480.47
    Total      100.00    155.00     190.00  0.00    65.00  6325.18

    """
  with_book(sold, () => { expect output("statement 2999-01") == january + sold_status })
}

test "a statement opens as the one before closed, whatever was settled since" with scenarios {
  february = """
    Statement for 2999-02: 2999-02-01T07:00 to 2999-03-01T07:00

    Ticket  Picked up         Buyer   Gross    Net    Price  Dollars
    a9      2999-02-20T09:00  chs      8.00   7.90  70.0500   553.40
    b7      2999-02-20T09:00  plains  60.00  63.00  69.1275  4355.03

    Buyer   Tickets  Gross    Net  Dollars
    chs           1   8.00   7.90   553.40
    plains        1  60.00  63.00  4355.03
    Total         2  68.00  70.90  4908.43

    Well      Opening  Produced  Picked up  Lost  Closing  Dollars
    smith       23.71     84.00      35.73  1.31    70.67  2579.09
    jones       15.80     56.00      23.82  0.88    47.10  1719.39
    Unshared    25.49      0.00       8.45  0.31    16.73   609.95
    Total       65.00    140.00      68.00  2.50   134.50  4908.43

    """
  with_book(sold, () => {
    expect output("statement 2999-02") == february + sold_status
    _ = output("sale 4480 CHS 98.5 70.25")
    expect output("statement 2999-02") == february + sold_status
  })
}

test "a month in which no interval begins has no tables" with scenarios {
  with_book(sold, () => {
    expect output("statement 2999-03")
      == "No interval begins in 2999-03.\n"
        + "Unfinished: tickets since the last measurement aren't counted.\n"
        + sold_status
    month = each("2998-12", "2998-03", "2999-04")
    expect output("statement {month}") == "No interval begins in {month}.\n" + sold_status
    write_file("tankbook.txt", "")
    expect output("statement 2999-03")
      == "No interval begins in 2999-03.\n\nThe tanks haven't been measured yet.\n"
  })
}

test "a bad month is a wrong command line" with scenarios {
  month = each("", "2999-13", "2999-00", "2999-1", "2999-01-01", "january")
  with_book(sold, () => {
    result = run_command("statement {month}")
    expect (result.exit_code, result.stdout) == (2, "")
  })
}

test "a month that wasn't measured on the first runs on into the next" with scenarios {
  written = """
    tank a 15ft=18000
    well w1
    well w2
    well w3
    test 2999-01-01T06:00 w1 1
    test 2999-01-01T06:00 w2 1
    test 2999-01-01T06:00 w3 1
    gauge 2999-01-01T07:00 a=0in,0in
    ticket 2999-02-02T10:00 1 a 10
    gauge 2999-02-03T07:00 a=0.89in,0in
    gauge 2999-02-10T07:00 a=1.1in,0in
    sale 1 chs 10 70
    """
  january = """
    Statement for 2999-01: 2999-01-01T07:00 to 2999-02-03T07:00

    Ticket  Picked up         Buyer  Gross    Net    Price  Dollars
    1       2999-02-02T10:00  chs    10.00  10.00  70.0000   700.00

    Buyer  Tickets  Gross    Net  Dollars
    chs          1  10.00  10.00   700.00
    Total        1  10.00  10.00   700.00

    Well      Opening  Produced  Picked up  Lost  Closing  Dollars
    w1           0.00     33.00       3.34  0.00    29.66   233.80
    w2           0.00     33.00       3.33  0.00    29.67   233.10
    w3           0.00     33.00       3.33  0.00    29.67   233.10
    Unshared     0.00      0.00       0.00  0.00     0.00     0.00
    Total        0.00     99.00      10.00  0.00    89.00   700.00

    """
  february = """
    Statement for 2999-02: 2999-02-03T07:00 to 2999-02-10T07:00
    Unfinished: tickets since the last measurement aren't counted.

    No pickups.

    Well      Opening  Produced  Picked up  Lost  Closing  Dollars
    w1          29.66      7.00       0.00  0.00    36.66     0.00
    w2          29.67      7.00       0.00  0.00    36.67     0.00
    w3          29.67      7.00       0.00  0.00    36.67     0.00
    Unshared     0.00      0.00       0.00  0.00     0.00     0.00
    Total       89.00     21.00       0.00  0.00   110.00     0.00

    """
  ending = """

    {future_caution("2999-02-10T07:00")}

    Measured 2999-02-10T07:00
    Tank  Depth        Oil  Water      Room  Full
    a     0ft1.1in  110.00   0.00  17890.00  in over a year

    No unexplained losses.
    No sign of falling output.

    """
  with_book(written, () => {
    expect output("statement 2999-01") == january + ending
    expect output("statement 2999-02") == february + ending
  })
}

test "the report, the statement and the status use the depths that same repeats" with scenarios {
  standing = """
    tank north 15ft=180
    tank big 15ft=18000
    well smith
    well jones
    test 2999-01-01T06:00 smith 6
    test 2999-01-01T06:00 jones 4
    gauge 2999-01-04T07:00 north=same big=1.28in,0in hours jones=12
    gauge 2999-01-01T07:00 north=100in,4in big=1in,0in
    gauge 2999-01-03T07:00 North=same big=1.2in,0in
    gauge 2999-01-02T07:00 north=99.75in,4in big=1.1in,0in

    """
  record = """
    Barrels of oil since 2999-01-01T07:00
    Measured          Opening  Produced  Picked up  Known loss  Unexplained  Closing
    2999-01-02T07:00   196.00     10.00       0.00        0.00         0.25   205.75
    2999-01-03T07:00   205.75     10.00       0.00        0.00         0.00   215.75
    2999-01-04T07:00   215.75      8.00       0.00        0.00         0.00   223.75
    Total              196.00     28.00       0.00        0.00         0.25   223.75

    Barrels from each well
    Measured          smith  jones  Unshared
    2999-01-02T07:00   6.00   4.00      0.00
    2999-01-03T07:00   6.00   4.00      0.00
    2999-01-04T07:00   6.00   2.00      0.00
    Total             18.00  10.00      0.00
    Hours pumped       72.0   60.0

    """
  january = """
    Statement for 2999-01: 2999-01-01T07:00 to 2999-01-04T07:00
    Unfinished: tickets since the last measurement aren't counted.

    No pickups.

    Well      Opening  Produced  Picked up  Lost  Closing  Dollars
    smith        0.00     18.00       0.00  0.02    17.98     0.00
    jones        0.00     10.00       0.00  0.01     9.99     0.00
    Unshared   196.00      0.00       0.00  0.22   195.78     0.00
    Total      196.00     28.00       0.00  0.25   223.75     0.00

    """
  ending = """

    {future_caution("2999-01-04T07:00")}

    Measured 2999-01-04T07:00
    Tank   Depth         Oil  Water      Room  Full
    north  8ft3.75in   95.75   4.00     80.25  not filling
    big    0ft1.28in  128.00   0.00  17872.00  in over a year

    Unexplained losses, 0.25 barrels in all:
      2999-01-01T07:00 to 2999-01-02T07:00: north is 0.25 short.
    No sign of falling output.

    """
  with_book(standing, () => {
    expect output("report") == record + ending
    expect output("statement 2999-01") == january + ending
  })
}

// Its last measurement is in the future, so the clock has no part in its status.
const read_twice = """
  tank north 15ft=180
  tank big 15ft=18000
  gauge 2026-01-04T07:00 north=100in,4in big=1in,0in
  gauge 2999-01-05T07:00 north=99in,4in big=1.5in,0in

  """

test "same is saved as typed, and follows a forgotten measurement" with scenarios {
  with_book(read_twice, () => {
    expect output("gauge north=same big=1.2in,0in --at 2026-01-06T07:00") == """
      Saved as line 5: gauge 2026-01-06T07:00 north=same big=1.2in,0in
      From 2026-01-04T07:00 to 2026-01-06T07:00: produced 20.00, unexplained loss 0.00.
      From 2026-01-06T07:00 to 2999-01-05T07:00: produced 30.00, unexplained loss 1.00.

      {future_caution("2999-01-05T07:00")}

      Measured 2999-01-05T07:00
      Tank   Depth        Oil  Water      Room  Full
      north  8ft3in     95.00   4.00     81.00  not filling
      big    0ft1.5in  150.00   0.00  17850.00  in over a year

      Unexplained losses, 1.00 barrels in all:
        2026-01-06T07:00 to 2999-01-05T07:00: north is 1.00 short.
      No sign of falling output.

      """
    expect output("gauge north=99in,4in big=1.1in,0in --at 2026-01-05T07:00") == """
      Saved as line 6: gauge 2026-01-05T07:00 north=99in,4in big=1.1in,0in
      From 2026-01-04T07:00 to 2026-01-05T07:00: produced 10.00, unexplained loss 1.00.
      From 2026-01-05T07:00 to 2026-01-06T07:00: produced 10.00, unexplained loss 0.00.
      Corrected 2026-01-06T07:00 to 2999-01-05T07:00: produced 30.00 (was 30.00), unexplained loss 0.00 (was 1.00).

      {future_caution("2999-01-05T07:00")}

      Measured 2999-01-05T07:00
      Tank   Depth        Oil  Water      Room  Full
      north  8ft3in     95.00   4.00     81.00  not filling
      big    0ft1.5in  150.00   0.00  17850.00  in over a year

      Unexplained losses, 1.00 barrels in all:
        On other dates: 1.00, which a report of those dates lists.
      No sign of falling output.

      """
    expect read_file("tankbook.txt")
      == read_twice
        + "gauge 2026-01-06T07:00 north=same big=1.2in,0in\n"
        + "gauge 2026-01-05T07:00 north=99in,4in big=1.1in,0in\n"
  })
}

test "a same that's refused changes nothing" with scenarios {
  with_book(read_twice, () => {
    expect run_command("gauge north=same,4in big=1.3in,0in --at 2026-01-07T07:00")
      == failure(1, "not saved: 'same' isn't a depth, such as 4in, 5ft3.25in or 5ft3-1/4in")
    expect run_command("gauge north=same big=0.9in,0in --at 2026-01-03T07:00")
      == failure(1, "not saved: tank north has no reading to repeat")
    expect read_file("tankbook.txt") == read_twice
  })
}

test "a book with nothing for a same to repeat gives no figures" with scenarios {
  left_out = """
    tank north 15ft=180
    tank spare 15ft=180
    gauge 2026-01-04T07:00 north=100in,4in spare=2in,2in
    gauge 2026-01-05T07:00 north=110in,4in
    gauge 2026-01-06T07:00 north=120in,4in spare=same
    """
  with_book(left_out, () => {
    expect run_command("status")
      == failure(2, "line 5 of the book: tank spare has no reading to repeat")
  })
}

test "every tank may be same, with the wells' hours" with scenarios {
  with_book(sample + "well smith\n", () => {
    expect output("gauge North=same south=same --hours smith=0").starts_with("""
      Saved as line 10: gauge 2027-03-01T09:00 North=same south=same hours smith=0
      From 2027-02-28T07:00 to 2027-03-01T09:00: produced 0.00, unexplained loss 0.00.

      """)
  })
}

test "of a transfer and a same that hides it, the second to be entered is refused" with scenarios {
  reason = "tank north had a transfer, so it needs its depths at 2027-03-01T09:00, not 'same'"
  (transfer, gauge) = ("transfer north south 5", "gauge north=same south=4ft8in,2.5in")
  with_book(sample, () => {
    _ = output(transfer)
    expect run_command(gauge) == failure(1, "not saved: line 9 would be wrong: {reason}")
    write_file("tankbook.txt", sample)
    _ = output(gauge)
    expect run_command(transfer) == failure(1, "not saved: {reason}")
  })
}

test "the help shows same" with scenarios {
  arguments = each("--help", "gauge --help")
  with_book("", () => { expect output(arguments).contains("south=same") })
}

test "a late ticket from a same tank corrects each interval up to its next reading" with scenarios {
  written = """
    tank north 15ft=180
    tank big 15ft=18000
    gauge 2026-01-01T07:00 north=170in,4in big=1in,0in
    gauge 2026-01-02T07:00 north=same big=1.12in,0in
    gauge 2026-01-03T07:00 north=same big=1.24in,0in
    gauge 2999-01-04T07:00 north=10in,4in big=1.36in,0in
    """
  with_book(written, () => {
    expect output("ticket 1 north 160 --at 2026-01-01T12:00") == """
      Saved as line 7: ticket 2026-01-01T12:00 1 north 160
      Corrected 2026-01-01T07:00 to 2026-01-02T07:00: produced 12.00 (was 12.00), unexplained loss 0.00 (was 0.00).
      Corrected 2026-01-02T07:00 to 2026-01-03T07:00: produced 12.00 (was 12.00), unexplained loss 0.00 (was 0.00).
      Corrected 2026-01-03T07:00 to 2999-01-04T07:00: produced 12.00 (was 12.00), unexplained loss 0.00 (was 160.00).

      {future_caution("2999-01-04T07:00")}

      Measured 2999-01-04T07:00
      Tank   Depth         Oil  Water      Room  Full
      north  0ft10in      6.00   4.00    170.00  not filling
      big    0ft1.36in  136.00   0.00  17864.00  in over a year

      No unexplained losses.
      No sign of falling output.

      """
  })
}

test "a same tank loses what was taken from it, and only an excess is production" with scenarios {
  written = """
    tank north 15ft=180
    tank east 15ft=180
    tank big 15ft=18000
    gauge 2999-01-01T07:00 north=170in,4in east=52in,2in big=1in,0in
    ticket 2999-01-01T12:00 1 east 51.5
    gauge 2999-01-02T07:00 north=same east=same big=1.12in,0in
    ticket 2999-01-02T12:00 2 north 160
    gauge 2999-01-03T07:00 north=same east=same big=1.24in,0in
    loss 2999-01-04T07:00 north 0.5
    gauge 2999-01-04T07:00 north=same east=same big=1.36in,0in
    """
  with_book(written, () => {
    expect output("report") == """
      Barrels of oil since 2999-01-01T07:00
      Measured          Opening  Produced  Picked up  Known loss  Unexplained  Closing
      2999-01-02T07:00   316.00     13.50      51.50        0.00         0.00   278.00
      2999-01-03T07:00   278.00     12.00     160.00        0.00         0.00   130.00
      2999-01-04T07:00   130.00     12.00       0.00        0.50         0.00   141.50
      Total              316.00     37.50     211.50        0.50         0.00   141.50

      {future_caution("2999-01-04T07:00")}

      Measured 2999-01-04T07:00
      Tank   Depth         Oil  Water      Room  Full
      north  not read     5.50   4.00    170.50  not filling
      east   not read     0.00   2.00    178.00  not filling
      big    0ft1.36in  136.00   0.00  17864.00  in over a year

      No unexplained losses.
      No sign of falling output.

      """
  })
}

test "an idle month before the last week doesn't cancel the truck" with scenarios {
  written = """
    tank south 15ft=180
    gauge 2999-01-01T07:00 south=39.99in,0in
    gauge 2999-02-01T07:00 south=39.99in,0in
    gauge 2999-02-06T07:00 south=177.99in,0in
    gauge 2999-02-07T07:00 south=179.99in,0in
    """
  with_book(written, () => {
    expect output("status") == """
      {future_caution("2999-02-07T07:00")}

      Measured 2999-02-07T07:00
      Tank   Depth           Oil  Water  Room  Full
      south  14ft11.99in  179.99   0.00  0.01  may be full now. Call a truck!

      No unexplained losses.
      No sign of falling output.

      """
  })
}

test "measuring a minute early doesn't hide falling output" with scenarios {
  written = """
    tank south 15ft=18000
    well smith
    test 2999-01-01T06:00 smith 4
    gauge 2999-01-01T07:00 south=0.1in,0in
    gauge 2999-01-08T07:00 south=0.38in,0in
    gauge 2999-01-15T07:00 south=0.66in,0in
    gauge 2999-01-22T07:00 south=0.94in,0in
    gauge 2999-01-29T07:00 south=1.22in,0in
    gauge 2999-02-05T06:59 south=1.39in,0in
    """
  with_book(written, () => {
    expect output("status") == """
      {future_caution("2999-02-05T06:59")}

      Measured 2999-02-05T06:59
      Tank   Depth         Oil  Water      Room  Full
      south  0ft1.39in  139.00   0.00  17861.00  in over a year

      No unexplained losses.
      Output is down 39%, from 4.00 to 2.43 barrels a day.
      Well smith's share is down 39%, from 4.00 to 2.43 barrels a day. It pumps 24.0 hours a day (was 24.0).

      """
  })
}

test "a long last interval is compared with just the 28 days before it" with scenarios {
  written = """
    tank south 15ft=18000
    gauge 2999-01-01T07:00 south=0in,0in
    gauge 2999-01-21T07:00 south=2in,0in
    gauge 2999-02-10T07:00 south=3in,0in
    gauge 2999-02-24T07:00 south=3.42in,0in
    """
  with_book(written, () => {
    expect output("status") == """
      {future_caution("2999-02-24T07:00")}

      Measured 2999-02-24T07:00
      Tank   Depth         Oil  Water      Room  Full
      south  0ft3.42in  342.00   0.00  17658.00  in over a year

      No unexplained losses.
      Output is down 53%, from 6.43 to 3.00 barrels a day.

      """
  })
}

test "a wobble in another tank's water line doesn't cancel the truck" with scenarios {
  written = """
    tank north 15ft=18000
    tank south 15ft=180
    gauge 2999-01-04T07:00 north=0.5in,0.04in south=107.99in,0in
    gauge 2999-01-05T07:00 north=0.5in,0.04in south=131.99in,0in
    gauge 2999-01-06T07:00 north=0.5in,0.04in south=155.99in,0in
    gauge 2999-01-07T07:00 north=0.5in,0.04in south=179.99in,0in
    gauge 2999-01-08T07:00 north=0.5in,0.053in south=179.99in,0in
    """
  with_book(written, () => {
    expect output("status") == """
      {future_caution("2999-01-08T07:00")}

      Measured 2999-01-08T07:00
      Tank   Depth           Oil  Water      Room  Full
      north  0ft0.5in      44.70   5.30  17950.00  in over a year
      south  14ft11.99in  179.99   0.00      0.01  may be full now. Call a truck!

      Unexplained losses, 1.30 barrels in all:
        2999-01-07T07:00 to 2999-01-08T07:00: north is 1.30 short.
      No sign of falling output.

      """
  })
}

test "a wobble in another tank's depth doesn't hide a slow flow" with scenarios {
  written = """
    tank north 15ft=18000
    tank south 15ft=18000
    tank spare 15ft=180
    gauge 2999-01-05T07:00 north=0.5in,0in south=1in,0in spare=20in,0in
    gauge 2999-01-06T07:00 north=0.5in,0in south=1.008in,0in spare=same
    gauge 2999-01-07T07:00 north=0.5in,0in south=1.016in,0in spare=same
    gauge 2999-01-08T07:00 north=0.503in,0in south=1.016in,0in spare=same
    """
  with_book(written, () => {
    expect output("status") == """
      {future_caution("2999-01-08T07:00")}

      Measured 2999-01-08T07:00
      Tank   Depth          Oil  Water      Room  Full
      north  0ft0.503in   50.30   0.00  17949.70  in over a year
      south  0ft1.016in  101.60   0.00  17898.40  in over a year
      spare  1ft8in       20.00   0.00    160.00  not filling

      No unexplained losses.
      No sign of falling output.

      """
  })
}

test "a small loss doesn't silence the warning of a breakdown" with scenarios {
  written = """
    tank south 15ft=18000
    well smith
    test 2999-01-01T07:00 smith 12
    gauge 2999-01-05T07:00 south=1in,0.04in
    gauge 2999-01-06T07:00 south=1.12in,0.04in
    gauge 2999-01-07T07:00 south=1.12in,0.053in
    """
  with_book(written, () => {
    expect output("status") == """
      {future_caution("2999-01-07T07:00")}

      Measured 2999-01-07T07:00
      Tank   Depth         Oil  Water      Room  Full
      south  0ft1.12in  106.70   5.30  17888.00  in over a year

      Unexplained losses, 1.30 barrels in all:
        2999-01-06T07:00 to 2999-01-07T07:00: south is 1.30 short.
      The last interval made 0.00 barrels, where the tests and hours suggest 12.00. Check the wells, and look for a leak.

      """
  })
}

test "a tank is saved as typed, with its note" with scenarios {
  with_files([], () => {
    expect output("tank North 1ft=13.90 15ft=209.50 --note 'by the gate'") == """
      Saved as line 1: tank North 1ft=13.90 15ft=209.50  # by the gate

      The tanks haven't been measured yet.

      """
  })
}

test "a first measurement gives no rate, but a full tank calls for a truck" with scenarios {
  written = """
    tank north 15ft=180
    tank south 1ft=10 11ft=150
    gauge 2999-01-01T07:00 north=15ft,4in south=6ft,6in  # opening

    """
  with_book(written.replace("\n", "\r\n"), () => {
    expect output("status") == """
      {future_caution("2999-01-01T07:00")}

      Measured 2999-01-01T07:00
      Tank   Depth       Oil  Water   Room  Full
      north  15ft0in  176.00   4.00   0.00  may be full now. Call a truck!
      south  6ft0in    75.00   5.00  70.00  no rate to go by yet

      No unexplained losses.
      No sign of falling output.

      """
  })
}

test "a report of one date in another book names an error in a transfer" with scenarios {
  written = """
    tank north 15ft=180
    tank big 15ft=18000
    gauge 2999-01-01T07:00 north=8ft4in,4in big=1in,0in
    gauge 2999-01-02T07:00 north=8ft2-1/2in,4in big=1.1in,0in
    transfer 2999-01-02T10:00 north big 28
    gauge 2999-01-03T07:00 north=5ft8-1/2in,4in big=1.5in,0in
    gauge 2999-01-04T07:00 north=same big=1.6in,0in
    """
  with_files([("lease/book.txt", written)], () => {
    expect output("report --book lease/book.txt --from 2999-01-03 --to 2999-01-03") == """
      Barrels of oil since 2999-01-02T07:00
      Measured          Opening  Produced  Picked up  Known loss  Unexplained  Closing
      2999-01-03T07:00   204.50     10.00       0.00        0.00         0.00   214.50
      Total              204.50     10.00       0.00        0.00         0.00   214.50

      {future_caution("2999-01-04T07:00")}

      Measured 2999-01-04T07:00
      Tank   Depth        Oil  Water      Room  Full
      north  5ft8.5in   64.50   4.00    111.50  not filling
      big    0ft1.6in  160.00   0.00  17840.00  in over a year

      Unexplained losses, 1.50 barrels in all:
        2999-01-02T07:00 to 2999-01-03T07:00: north is 2.00 short, and 2.00 of that is taken to be an error in a transfer.
        On other dates: 1.50, which a report of those dates lists.
      No sign of falling output.

      """
  })
}

test "falling output is found in the week before a missing ticket" with scenarios {
  written = """
    tank big 15ft=18000
    gauge 2999-01-01T07:00 big=1in,0in
    gauge 2999-01-08T07:00 big=1.28in,0in
    gauge 2999-01-15T07:00 big=1.56in,0in
    gauge 2999-01-22T07:00 big=1.84in,0in
    gauge 2999-01-29T07:00 big=2.12in,0in
    gauge 2999-02-05T07:00 big=2.26in,0in
    gauge 2999-02-12T07:00 big=1.26in,0in
    """
  with_book(written, () => {
    expect output("status") == """
      {future_caution("2999-02-12T07:00")}

      Measured 2999-02-12T07:00
      Tank  Depth         Oil  Water      Room  Full
      big   0ft1.26in  126.00   0.00  17874.00  in over a year

      Unexplained losses, 100.00 barrels in all:
        2999-02-05T07:00 to 2999-02-12T07:00: big is 100.00 short.
      Output is down 50%, from 4.00 to 2.00 barrels a day.

      """
  })
}

test "three large losses in a row are reported as a fall, with a caveat" with scenarios {
  written = """
    tank big 15ft=18000
    gauge 2999-01-01T07:00 big=1in,0in
    gauge 2999-01-08T07:00 big=1.28in,0in
    gauge 2999-01-15T07:00 big=1.56in,0in
    gauge 2999-01-22T07:00 big=1.84in,0in
    gauge 2999-01-29T07:00 big=2.12in,0in
    gauge 2999-02-05T07:00 big=1.98in,0in
    gauge 2999-02-12T07:00 big=1.84in,0in
    gauge 2999-02-19T07:00 big=1.7in,0in
    """
  with_book(written, () => {
    expect output("status") == """
      {future_caution("2999-02-19T07:00")}

      Measured 2999-02-19T07:00
      Tank  Depth        Oil  Water      Room  Full
      big   0ft1.7in  170.00   0.00  17830.00  in over a year

      Unexplained losses, 42.00 barrels in all:
        2999-01-29T07:00 to 2999-02-05T07:00: big is 14.00 short.
        2999-02-05T07:00 to 2999-02-12T07:00: big is 14.00 short.
        2999-02-12T07:00 to 2999-02-19T07:00: big is 14.00 short.
      Output is down 100%, from 2.00 to 0.00 barrels a day.
      Missing tickets or a leak may account for some of that. See the unexplained losses.

      """
  })
}

test "a tank's own rise counts even in an interval with another tank's missing ticket"
    with scenarios {
  written = """
    tank north 15ft=180
    tank big 15ft=18000
    gauge 2999-01-01T07:00 north=170in,0in big=1in,0in
    gauge 2999-01-02T07:00 north=10in,0in big=1.12in,0in
    gauge 2999-01-03T07:00 north=10in,0in big=1.12in,0in
    """
  with_book(written, () => {
    expect output("status") == """
      {future_caution("2999-01-03T07:00")}

      Measured 2999-01-03T07:00
      Tank   Depth         Oil  Water      Room  Full
      north  0ft10in     10.00   0.00    170.00  not filling
      big    0ft1.12in  112.00   0.00  17888.00  in over a year

      Unexplained losses, 160.00 barrels in all:
        2999-01-01T07:00 to 2999-01-02T07:00: north is 160.00 short.
      No sign of falling output.

      """
  })
}

test "a day that's far above the tests is pointed out, and so is a well with no test"
    with scenarios {
  written = """
    tank big 15ft=18000
    well smith
    well jones
    test 2999-01-01T06:00 smith 10
    gauge 2999-01-01T07:00 big=1in,0in
    gauge 2999-01-02T07:00 big=1.11in,0in hours smith=12
    """
  with_book(written, () => {
    expect output("") == """
      {future_caution("2999-01-02T07:00")}

      Measured 2999-01-02T07:00
      Tank  Depth         Oil  Water      Room  Full
      big   0ft1.11in  111.00   0.00  17889.00  in over a year

      No unexplained losses.
      The last interval made 11.00 barrels, where the tests and hours suggest 5.00. Check the entries.
      Well jones gets no share until it has a test.

      """
  })
}

test "same is refused for a tank that sent a transfer" with scenarios {
  written = """
    tank north 15ft=180
    tank big 15ft=18000
    gauge 2026-01-01T07:00 north=100in,4in big=1in,0in
    transfer 2026-01-01T10:00 north big 20
    """
  with_book(written, () => {
    reason = "tank north had a transfer, so it needs its depths at 2026-01-02T07:00, not 'same'"
    expect run_command("gauge north=same big=1.2in,0in --at 2026-01-02T07:00")
      == failure(1, "not saved: line 4 would be wrong: {reason}")
  })
}
