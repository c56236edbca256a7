// Runs the real main on a simulated machine, whose clock starts at 2027-03-01T09:00. The tests in
// commands/, which has a file for each subject, use these helpers too.
import server/scenarios {
  CommandResult, check_all_or_nothing, check_concurrent, read_file, read_file_bytes, run_command,
  start_command, write_file,
}

// In both tanks, each inch is a barrel.
pub const sample = """
  tank north 10ft=120
  tank south 5ft=60 10ft=120
  gauge 2027-02-26T07:00 north=8ft,4in south=1ft,2in
  transfer 2027-02-26T10:00 north south 20
  gauge 2027-02-27T07:00 north=6ft4in,4in south=3ft6-1/2in,2.5in
  ticket 2027-02-27T15:00 4471 north 60  # Plains
  loss 2027-02-27T16:00 south 1.5
  gauge 2027-02-28T07:00 north=1ft2in,4in south=4ft3in,2.5in

  """

pub fn with_files(files: [(Str, [u8])], scene: fn()) {
  scenarios.run(main, autostart: false, files: files, scene)
}

pub fn with_book(text: Str, scene: fn()) { with_files([("tankbook.txt", text)], scene) }

// Runs a command that has to succeed.
pub fn output(arguments: Str) -> Text {
  result = run_command(arguments)
  expect (result.exit_code, result.stderr) == (0, "")
  result.stdout
}

pub fn failure(exit_code: u8, message: Str) -> CommandResult {
  CommandResult { exit_code, stderr: "tankbook: {message}\n" }
}

// Many books here are dated in the future, so that the clock has no part in their status.
pub fn future_caution(latest: Str) -> Text {
  "An entry is dated {latest}, which is in the future. "
    + "Don't rely on these figures until it or the clock is corrected."
}

test "the report has a row for each interval, and a total" with scenarios {
  with_book(sample, () => {
    expect output("report").starts_with("""
      Barrels of oil since 2027-02-26T07:00
      Measured          Opening  Produced  Picked up  Known loss  Unexplained  Closing
      2027-02-27T07:00   102.00     10.00       0.00        0.00         0.00   112.00
      2027-02-28T07:00   112.00     10.00      60.00        1.50         2.00    58.50
      Total              102.00     20.00      60.00        1.50         2.00    58.50

      """)
  })
}

test "a report can cover just some dates" with scenarios {
  with_book(sample, () => {
    expect output("report --from 2027-02-28").contains("Total              112.00     10.00")
    expect output("report --to 2027-02-27").contains("Total              102.00     10.00")
    expect output("report --to 2027-02-26").starts_with("No interval")
    expect run_command("report --from 2027-02-28 --to 2027-02-27").exit_code == 2
  })
}

test "a book that's missing or has a mistake gives no figures" with scenarios {
  with_book(sample + "loss 2027-02-27T16:00 east 1", () => {
    expect run_command("report") == failure(2, "line 9 of the book: there's no tank named east")
    expect run_command("report --book x")
      == failure(2, "\"x\": no such file or folder. To start a book, add a tank (see --help)")
  })
}

test "a reader that goes away ends the tool with 141" with scenarios {
  with_book(sample, () => {
    process = start_command("report")
    process.close_output()
    expect process.wait_for_exit(1m) == 141
  })
}

test "the commands write a book from nothing" with scenarios {
  with_files([], () => {
    for command in [
      "tank north 10ft=120",
      "tank south 5ft=60 10ft=120",
      "gauge north=8ft,4in south=1ft,2in --at 2027-02-26T07:00",
      "transfer north south 20 --at 2027-02-26T10:00",
      "gauge north=6ft4in,4in south=3ft6-1/2in,2.5in --at 2027-02-27T07:00",
      "ticket 4471 north 60 --at 2027-02-27T15:00 --note Plains",
      "loss south 1.5 --at 2027-02-27T16:00",
      "gauge north=1ft2in,4in south=4ft3in,2.5in --at 2027-02-28T07:00",
    ] {
      _ = output(command)
    }

    expect read_file("tankbook.txt") == sample
  })
}

test "a measurement is dated by the local clock, and shows its interval" with scenarios {
  with_book(sample, () => {
    expect output("TZ=CST6 gauge north=1ft2in,4in south=5ft,2.5in").starts_with("""
      Saved as line 9: gauge 2027-03-01T03:00 north=1ft2in,4in south=5ft,2.5in
      From 2027-02-28T07:00 to 2027-03-01T03:00: produced 9.00, unexplained loss 0.00.

      """)
  })
}

test "a late ticket shows what it corrected" with scenarios {
  with_book(sample, () => {
    _ = output("gauge north=1ft2in,4in south=1ft,2.5in --at 2027-02-28T19:00")
    _ = output("gauge north=1ft2in,4in south=1ft5in,2.5in --at 2027-03-01T07:00")
    expect output("ticket 4480 south 44 --at 2027-02-28T11:00").lines()[1]
      == "Corrected 2027-02-28T07:00 to 2027-02-28T19:00: produced 5.00 (was 0.00), "
        + "unexplained loss 0.00 (was 39.00)."
  })
}

test "a refused entry changes nothing" with scenarios {
  with_book(sample, () => {
    expect run_command("ticket 4471 north 9 --at 2027-02-28T15:00")
      == failure(1, "not saved: ticket 4471 is already on line 6")
    expect run_command("ticket 4472 north 9").exit_code == 2
    expect read_file("tankbook.txt") == sample
  })
}

test "nothing is added to a book that has a mistake" with scenarios {
  with_book("tnak north", () => {
    expect run_command("tank south 1ft=1")
      == failure(2, "line 1 of the book: 'tnak' isn't a kind of entry")
    expect read_file("tankbook.txt") == "tnak north"
  })
}

test "a book that isn't UTF-8 is left alone" with scenarios {
  with_book("", () => {
    write_file("tankbook.txt", [0xff, 0xfe])
    expect run_command("well smith").exit_code == 2
    expect read_file_bytes("tankbook.txt") == [0xff, 0xfe]
  })
}

table Concurrent | arguments: Str {
  report         | "report"
  gauge          | "gauge north=1ft2in,4in south=5ft,2.5in --at 2027-03-01T07:00"
  ticket         | "ticket 4480 south 20 --at 2027-02-28T11:00"
  sale           | "sale 4471 plains 59.5 70"
}

test "two commands at once act as if one ran after the other" with scenarios {
  first = each(Concurrent.all)
  second = each(Concurrent.all)
  with_book(sample, () => check_concurrent(first.arguments, second.arguments))
}

test "whatever fails, an entry is saved whole or not at all" with scenarios {
  with_book(sample, () => check_all_or_nothing("ticket 4480 south 2 --at 2027-02-27T11:00", reads: [
    "report",
  ]))
}

test "the report shares production among the wells" with scenarios {
  with_book(sample, () => {
    for command in [
      "well smith",
      "well jones",
      "test smith 6 --at 2027-02-27T12:00",
      "test jones 4 --at 2027-02-27T12:00",
      "gauge north=1ft2in,4in south=4ft10in,2.5in --hours smith=12 --at 2027-03-01T07:00",
    ] {
      _ = output(command)
    }

    expect output("report").contains("""
      Barrels from each well
      Measured          smith  jones  Unshared
      2027-02-27T07:00   0.00   0.00     10.00
      2027-02-28T07:00   6.00   4.00      0.00
      2027-03-01T07:00   3.00   4.00      0.00
      Total              9.00   8.00     10.00
      Hours pumped       36.0   48.0

      """)
  })
}

test "every run reports the losses" with scenarios {
  command = each("", "status", "report", "well smith")
  with_book(sample, () => {
    expect output(command).contains("2027-02-27T07:00 to 2027-02-28T07:00: north is 2.00 short.")
  })
}

test "a low test is reported as it's entered" with scenarios {
  with_book(sample, () => {
    expect output("well smith").contains("Well smith gets no share until it has a test.")
    expect output("test smith 10 --at 2027-02-01T12:00").contains("No sign of falling output.")
    expect output("test smith 7").contains("Well smith is weak: it tested 7.00 barrels a day")
  })
}

test "the status says when each tank will fill" with scenarios {
  with_book(sample, () => {
    expect output("") == """
      Measured 2027-02-28T07:00
      Tank   Depth     Oil  Water    Room  Full
      north  1ft2in  10.00   4.00  106.00  not filling
      south  4ft3in  48.50   2.50   69.00  in 5.6 days, on 2027-03-07

      Unexplained losses, 2.00 barrels in all:
        2027-02-27T07:00 to 2027-02-28T07:00: north is 2.00 short.
      No sign of falling output.

      """
    expect output("transfer north south 40")
      .contains("29.00  in 1.7 days, on 2027-03-03. Call a truck!")
    expect output("transfer north south 20").contains("9.00  may be full now. Call a truck!")
  })
}

test "the status says when it has little to go on" with scenarios {
  with_book("tank north 10ft=120\n", () => {
    expect output("") == "The tanks haven't been measured yet.\n"
    first = output("gauge north=1ft,0in --at 2027-01-01T07:00")
    expect first.contains("Measured 2027-01-01T07:00, 59 days ago") and first.contains("no rate")
    expect output("gauge north=1ft1in,0in").contains("in over a year")
  })
}

test "a full tank calls for a truck even before there's a rate" with scenarios {
  with_book("tank north 10ft=120\n", () => {
    expect output("gauge north=10ft,4in").contains("0.00  may be full now. Call a truck!")
  })
}

test "tickets can't make more room than the tank has" with scenarios {
  with_book("tank north 15ft=180\ngauge 2027-02-01T07:00 north=160in,0in\n", () => {
    _ = output("ticket 1 north 170 --at 2027-02-03T12:00")
    expect output("ticket 2 north 170 --at 2027-02-20T12:00").contains("160.00   0.00  180.00")
  })
}

test "a report's dates choose its wells' totals and its losses too" with scenarios {
  with_book(sample + "well smith\ntest 2027-02-01T07:00 smith 10\n", () => {
    printed = output("report --to 2027-02-27")
    expect printed.contains("Total             10.00      0.00\nHours pumped       24.0\n")
    expect printed.contains("On other dates: 2.00,") and not printed.contains("short")
  })
}

test "an entry that only explains a loss shows what it corrected" with scenarios {
  with_book(sample, () => {
    expect output("loss north 2 --at 2027-02-27T18:00").lines()[2]
      == "Corrected 2027-02-27T07:00 to 2027-02-28T07:00: produced 10.00 (was 10.00), "
        + "unexplained loss 0.00 (was 2.00)."
    expect output("loss north 1")
      .starts_with("Saved as line 10: loss 2027-03-01T09:00 north 1\n{loss_advice}\n")
  })
}

test "a measurement with a mistyped year doesn't quietly stand in for the latest one"
    with scenarios {
  with_book(sample + "gauge 2028-02-28T19:00 north=1ft2in,4in south=4ft8in,2.5in\n", () => {
    expect output("gauge north=1ft2in,4in south=9ft11in,2.5in")
      .contains(future_caution("2028-02-28T19:00") + "\n")
  })
}

test "a truck is called for a tank that transfers fill" with scenarios {
  filled_by_transfers = """
    tank a 15ft=180
    tank b 15ft=180
    gauge 2027-02-26T09:00 a=50in,0in b=140in,0in
    transfer 2027-02-26T10:00 a b 10
    gauge 2027-02-27T09:00 a=50in,0in b=150in,0in
    transfer 2027-02-27T10:00 a b 10
    gauge 2027-02-28T09:00 a=50in,0in b=160in,0in
    transfer 2027-02-28T10:00 a b 10
    gauge 2027-03-01T09:00 a=50in,0in b=170in,0in
    """
  with_book(filled_by_transfers, () => {
    expect output("status").lines()[2..4] == [
      "a     4ft2in    50.00   0.00  130.00  in 13.0 days, on 2027-03-14",
      "b     14ft2in  170.00   0.00   10.00  in 1.0 days, on 2027-03-02. Call a truck!",
    ]
  })
}

// The tanks' rows in the status of a book that's dated in the future, where the clock has no part.
fn expect_tanks(text: Str, rows: [Str]) {
  with_book(text, () => { expect output("status").lines()[4..6] == rows })
}

test "a tank that transfers have all but filled may be full now" with scenarios {
  written = """
    tank a 15ft=18000
    tank b 15ft=180
    gauge 2999-01-04T07:00 a=1in,0in b=119.99in,0in
    transfer 2999-01-04T10:00 a b 20
    gauge 2999-01-05T07:00 a=1in,0in b=139.99in,0in
    transfer 2999-01-05T10:00 a b 20
    gauge 2999-01-06T07:00 a=1in,0in b=159.99in,0in
    transfer 2999-01-06T10:00 a b 20
    gauge 2999-01-07T07:00 a=1in,0in b=179.99in,0in
    """
  expect_tanks(written, [
    "a     0ft1in       100.00   0.00  17900.00  in over a year",
    "b     14ft11.99in  179.99   0.00      0.01  may be full now. Call a truck!",
  ])
}

test "a tank fills by transfers that outrun the wells" with scenarios {
  written = """
    tank a 15ft=18000
    tank b 15ft=18000
    gauge 2999-01-05T07:00 a=1in,0in b=1in,0in
    transfer 2999-01-05T10:00 a b 20
    gauge 2999-01-06T07:00 a=0.9in,0in b=1.2in,0in
    transfer 2999-01-06T10:00 a b 20
    gauge 2999-01-07T07:00 a=0.8in,0in b=1.4in,0in
    """
  expect_tanks(written, [
    "a     0ft0.8in   80.00   0.00  17920.00  in over a year",
    "b     0ft1.4in  140.00   0.00  17860.00  in over a year",
  ])
}

test "a missing ticket doesn't cancel a tank's rise by transfers" with scenarios {
  written = """
    tank a 15ft=18000
    tank b 15ft=18000
    gauge 2999-01-04T07:00 a=1in,0in b=1.5in,0in
    gauge 2999-01-05T07:00 a=1in,0in b=0.1in,0in
    transfer 2999-01-05T10:00 a b 10
    gauge 2999-01-06T07:00 a=1in,0in b=0.2in,0in
    transfer 2999-01-06T10:00 a b 10
    gauge 2999-01-07T07:00 a=1in,0in b=0.3in,0in
    """
  expect_tanks(written, [
    "a     0ft1in    100.00   0.00  17900.00  in over a year",
    "b     0ft0.3in   30.00   0.00  17970.00  in over a year",
  ])
}

test "a transfer doesn't count if its interval ended seven days before the last" with scenarios {
  written = """
    tank a 15ft=18000
    tank b 15ft=18000
    gauge 2999-01-01T07:00 a=1in,0in b=1in,0in
    transfer 2999-01-01T10:00 a b 10
    gauge 2999-01-02T07:00 a=1in,0in b=1.1in,0in
    gauge 2999-01-08T07:00 a=1.6in,0in b=1.1in,0in
    transfer 2999-01-08T10:00 a b 10
    gauge 2999-01-09T07:00 a=1.6in,0in b=1.2in,0in
    """
  expect_tanks(written, [
    "a     0ft1.6in  160.00   0.00  17840.00  in over a year",
    "b     0ft1.2in  120.00   0.00  17880.00  not filling",
  ])
}

test "a transfer counts if its interval ended six days before the last" with scenarios {
  written = """
    tank a 15ft=18000
    tank b 15ft=18000
    gauge 2999-01-02T07:00 a=1in,0in b=1in,0in
    transfer 2999-01-02T10:00 a b 10
    gauge 2999-01-03T07:00 a=1in,0in b=1.1in,0in
    gauge 2999-01-08T07:00 a=1.5in,0in b=1.1in,0in
    transfer 2999-01-08T10:00 a b 10
    gauge 2999-01-09T07:00 a=1.5in,0in b=1.2in,0in
    """
  expect_tanks(written, [
    "a     0ft1.5in  150.00   0.00  17850.00  in over a year",
    "b     0ft1.2in  120.00   0.00  17880.00  in over a year",
  ])
}

test "a loss that's larger than its tank is refused" with scenarios {
  emptied = """
    tank a 15ft=180
    gauge 2026-01-04T07:00 a=180in,0in
    gauge 2999-01-05T07:00 a=0in,0in

    """
  barrels = each("5000", "180.01")
  with_book(emptied, () => {
    expect run_command("loss a {barrels} --at 2026-01-04T10:00")
      == failure(1, "not saved: tank a holds only 180.00 barrels")
    expect read_file("tankbook.txt") == emptied
    expect output("loss a 180 --at 2026-01-04T10:00") == """
      Saved as line 4: loss 2026-01-04T10:00 a 180
      A loss counts in one interval. For a leak of several days, enter each interval's part separately.
      Corrected 2026-01-04T07:00 to 2999-01-05T07:00: produced 0.00 (was 0.00), unexplained loss 0.00 (was 180.00).

      {future_caution("2999-01-05T07:00")}

      Measured 2999-01-05T07:00
      Tank  Depth    Oil  Water    Room  Full
      a     0ft0in  0.00   0.00  180.00  not filling

      No unexplained losses.
      No sign of falling output.

      """
  })
}

test "a book with a loss that's larger than its tank gives no figures" with scenarios {
  mistyped = """
    tank a 15ft=180
    gauge 2026-01-04T07:00 a=100in,0in
    loss 2026-01-04T10:00 a 5000
    gauge 2026-01-05T07:00 a=60in,0in
    """
  with_book(mistyped, () => {
    expect run_command("report")
      == failure(2, "line 3 of the book: tank a holds only 180.00 barrels")
  })
}

test "a long leak that's entered as advised leaves production right" with scenarios {
  leaking = """
    tank a 15ft=180
    tank b 15ft=180
    gauge 2027-02-26T07:00 a=50in,0in b=100in,0in
    gauge 2027-02-27T07:00 a=60in,0in b=97in,0in
    gauge 2027-02-28T07:00 a=70in,0in b=94in,0in
    gauge 2027-03-01T07:00 a=80in,0in b=91in,0in
    """
  with_book(leaking, () => {
    for day in 26..=28 {
      expect output("loss b 3 --at 2027-02-{day}T12:00").contains(loss_advice)
    }

    expect output("report")
      .contains("Total              150.00     30.00       0.00        9.00         0.00   171.00")
    expect not output("transfer a b 1 --note loss").contains(loss_advice)
  })
}

test "an idle month before the last week doesn't cancel the truck" with scenarios {
  written = """
    tank south 15ft=180
    gauge 2999-01-01T07:00 south=39.99in,0in
    gauge 2999-02-01T07:00 south=39.99in,0in
    gauge 2999-02-06T07:00 south=177.99in,0in
    gauge 2999-02-07T07:00 south=179.99in,0in
    """
  with_book(written, () => {
    expect output("status") == """
      {future_caution("2999-02-07T07:00")}

      Measured 2999-02-07T07:00
      Tank   Depth           Oil  Water  Room  Full
      south  14ft11.99in  179.99   0.00  0.01  may be full now. Call a truck!

      No unexplained losses.
      No sign of falling output.

      """
  })
}

test "measuring a minute early doesn't hide falling output" with scenarios {
  written = """
    tank south 15ft=18000
    well smith
    test 2999-01-01T06:00 smith 4
    gauge 2999-01-01T07:00 south=0.1in,0in
    gauge 2999-01-08T07:00 south=0.38in,0in
    gauge 2999-01-15T07:00 south=0.66in,0in
    gauge 2999-01-22T07:00 south=0.94in,0in
    gauge 2999-01-29T07:00 south=1.22in,0in
    gauge 2999-02-05T06:59 south=1.39in,0in
    """
  with_book(written, () => {
    expect output("status") == """
      {future_caution("2999-02-05T06:59")}

      Measured 2999-02-05T06:59
      Tank   Depth         Oil  Water      Room  Full
      south  0ft1.39in  139.00   0.00  17861.00  in over a year

      No unexplained losses.
      Output is down 39%, from 4.00 to 2.43 barrels a day.
      Well smith's share is down 39%, from 4.00 to 2.43 barrels a day. It pumps 24.0 hours a day (was 24.0).

      """
  })
}

test "a long last interval is compared with just the 28 days before it" with scenarios {
  written = """
    tank south 15ft=18000
    gauge 2999-01-01T07:00 south=0in,0in
    gauge 2999-01-21T07:00 south=2in,0in
    gauge 2999-02-10T07:00 south=3in,0in
    gauge 2999-02-24T07:00 south=3.42in,0in
    """
  with_book(written, () => {
    expect output("status") == """
      {future_caution("2999-02-24T07:00")}

      Measured 2999-02-24T07:00
      Tank   Depth         Oil  Water      Room  Full
      south  0ft3.42in  342.00   0.00  17658.00  in over a year

      No unexplained losses.
      Output is down 53%, from 6.43 to 3.00 barrels a day.

      """
  })
}

test "a wobble in another tank's water line doesn't cancel the truck" with scenarios {
  written = """
    tank north 15ft=18000
    tank south 15ft=180
    gauge 2999-01-04T07:00 north=0.5in,0.04in south=107.99in,0in
    gauge 2999-01-05T07:00 north=0.5in,0.04in south=131.99in,0in
    gauge 2999-01-06T07:00 north=0.5in,0.04in south=155.99in,0in
    gauge 2999-01-07T07:00 north=0.5in,0.04in south=179.99in,0in
    gauge 2999-01-08T07:00 north=0.5in,0.053in south=179.99in,0in
    """
  with_book(written, () => {
    expect output("status") == """
      {future_caution("2999-01-08T07:00")}

      Measured 2999-01-08T07:00
      Tank   Depth           Oil  Water      Room  Full
      north  0ft0.5in      44.70   5.30  17950.00  in over a year
      south  14ft11.99in  179.99   0.00      0.01  may be full now. Call a truck!

      Unexplained losses, 1.30 barrels in all:
        2999-01-07T07:00 to 2999-01-08T07:00: north is 1.30 short.
      No sign of falling output.

      """
  })
}

test "a wobble in another tank's depth doesn't hide a slow flow" with scenarios {
  written = """
    tank north 15ft=18000
    tank south 15ft=18000
    tank spare 15ft=180
    gauge 2999-01-05T07:00 north=0.5in,0in south=1in,0in spare=20in,0in
    gauge 2999-01-06T07:00 north=0.5in,0in south=1.008in,0in spare=same
    gauge 2999-01-07T07:00 north=0.5in,0in south=1.016in,0in spare=same
    gauge 2999-01-08T07:00 north=0.503in,0in south=1.016in,0in spare=same
    """
  with_book(written, () => {
    expect output("status") == """
      {future_caution("2999-01-08T07:00")}

      Measured 2999-01-08T07:00
      Tank   Depth          Oil  Water      Room  Full
      north  0ft0.503in   50.30   0.00  17949.70  in over a year
      south  0ft1.016in  101.60   0.00  17898.40  in over a year
      spare  1ft8in       20.00   0.00    160.00  not filling

      No unexplained losses.
      No sign of falling output.

      """
  })
}

test "a small loss doesn't silence the warning of a breakdown" with scenarios {
  written = """
    tank south 15ft=18000
    well smith
    test 2999-01-01T07:00 smith 12
    gauge 2999-01-05T07:00 south=1in,0.04in
    gauge 2999-01-06T07:00 south=1.12in,0.04in
    gauge 2999-01-07T07:00 south=1.12in,0.053in
    """
  with_book(written, () => {
    expect output("status") == """
      {future_caution("2999-01-07T07:00")}

      Measured 2999-01-07T07:00
      Tank   Depth         Oil  Water      Room  Full
      south  0ft1.12in  106.70   5.30  17888.00  in over a year

      Unexplained losses, 1.30 barrels in all:
        2999-01-06T07:00 to 2999-01-07T07:00: south is 1.30 short.
      The last interval made 0.00 barrels, where the tests and hours suggest 12.00. Check the wells, and look for a leak.

      """
  })
}

test "a tank is saved as typed, with its note" with scenarios {
  with_files([], () => {
    expect output("tank North 1ft=13.90 15ft=209.50 --note 'by the gate'") == """
      Saved as line 1: tank North 1ft=13.90 15ft=209.50  # by the gate

      The tanks haven't been measured yet.

      """
  })
}

test "a first measurement gives no rate, but a full tank calls for a truck" with scenarios {
  written = """
    tank north 15ft=180
    tank south 1ft=10 11ft=150
    gauge 2999-01-01T07:00 north=15ft,4in south=6ft,6in  # opening

    """
  with_book(written.replace("\n", "\r\n"), () => {
    expect output("status") == """
      {future_caution("2999-01-01T07:00")}

      Measured 2999-01-01T07:00
      Tank   Depth       Oil  Water   Room  Full
      north  15ft0in  176.00   4.00   0.00  may be full now. Call a truck!
      south  6ft0in    75.00   5.00  70.00  no rate to go by yet

      No unexplained losses.
      No sign of falling output.

      """
  })
}

test "a report of one date in another book names an error in a transfer" with scenarios {
  written = """
    tank north 15ft=180
    tank big 15ft=18000
    gauge 2999-01-01T07:00 north=8ft4in,4in big=1in,0in
    gauge 2999-01-02T07:00 north=8ft2-1/2in,4in big=1.1in,0in
    transfer 2999-01-02T10:00 north big 28
    gauge 2999-01-03T07:00 north=5ft8-1/2in,4in big=1.5in,0in
    gauge 2999-01-04T07:00 north=same big=1.6in,0in
    """
  with_files([("lease/book.txt", written)], () => {
    expect output("report --book lease/book.txt --from 2999-01-03 --to 2999-01-03") == """
      Barrels of oil since 2999-01-02T07:00
      Measured          Opening  Produced  Picked up  Known loss  Unexplained  Closing
      2999-01-03T07:00   204.50     10.00       0.00        0.00         0.00   214.50
      Total              204.50     10.00       0.00        0.00         0.00   214.50

      {future_caution("2999-01-04T07:00")}

      Measured 2999-01-04T07:00
      Tank   Depth        Oil  Water      Room  Full
      north  5ft8.5in   64.50   4.00    111.50  not filling
      big    0ft1.6in  160.00   0.00  17840.00  in over a year

      Unexplained losses, 1.50 barrels in all:
        2999-01-02T07:00 to 2999-01-03T07:00: north is 2.00 short, and 2.00 of that is taken to be an error in a transfer.
        On other dates: 1.50, which a report of those dates lists.
      No sign of falling output.

      """
  })
}

test "falling output is found in the week before a missing ticket" with scenarios {
  written = """
    tank big 15ft=18000
    gauge 2999-01-01T07:00 big=1in,0in
    gauge 2999-01-08T07:00 big=1.28in,0in
    gauge 2999-01-15T07:00 big=1.56in,0in
    gauge 2999-01-22T07:00 big=1.84in,0in
    gauge 2999-01-29T07:00 big=2.12in,0in
    gauge 2999-02-05T07:00 big=2.26in,0in
    gauge 2999-02-12T07:00 big=1.26in,0in
    """
  with_book(written, () => {
    expect output("status") == """
      {future_caution("2999-02-12T07:00")}

      Measured 2999-02-12T07:00
      Tank  Depth         Oil  Water      Room  Full
      big   0ft1.26in  126.00   0.00  17874.00  in over a year

      Unexplained losses, 100.00 barrels in all:
        2999-02-05T07:00 to 2999-02-12T07:00: big is 100.00 short.
      Output is down 50%, from 4.00 to 2.00 barrels a day.

      """
  })
}

test "three large losses in a row are reported as a fall, with a caveat" with scenarios {
  written = """
    tank big 15ft=18000
    gauge 2999-01-01T07:00 big=1in,0in
    gauge 2999-01-08T07:00 big=1.28in,0in
    gauge 2999-01-15T07:00 big=1.56in,0in
    gauge 2999-01-22T07:00 big=1.84in,0in
    gauge 2999-01-29T07:00 big=2.12in,0in
    gauge 2999-02-05T07:00 big=1.98in,0in
    gauge 2999-02-12T07:00 big=1.84in,0in
    gauge 2999-02-19T07:00 big=1.7in,0in
    """
  with_book(written, () => {
    expect output("status") == """
      {future_caution("2999-02-19T07:00")}

      Measured 2999-02-19T07:00
      Tank  Depth        Oil  Water      Room  Full
      big   0ft1.7in  170.00   0.00  17830.00  in over a year

      Unexplained losses, 42.00 barrels in all:
        2999-01-29T07:00 to 2999-02-05T07:00: big is 14.00 short.
        2999-02-05T07:00 to 2999-02-12T07:00: big is 14.00 short.
        2999-02-12T07:00 to 2999-02-19T07:00: big is 14.00 short.
      Output is down 100%, from 2.00 to 0.00 barrels a day.
      Missing tickets or a leak may account for some of that. See the unexplained losses.

      """
  })
}

test "a tank's own rise counts even in an interval with another tank's missing ticket"
    with scenarios {
  written = """
    tank north 15ft=180
    tank big 15ft=18000
    gauge 2999-01-01T07:00 north=170in,0in big=1in,0in
    gauge 2999-01-02T07:00 north=10in,0in big=1.12in,0in
    gauge 2999-01-03T07:00 north=10in,0in big=1.12in,0in
    """
  with_book(written, () => {
    expect output("status") == """
      {future_caution("2999-01-03T07:00")}

      Measured 2999-01-03T07:00
      Tank   Depth         Oil  Water      Room  Full
      north  0ft10in     10.00   0.00    170.00  not filling
      big    0ft1.12in  112.00   0.00  17888.00  in over a year

      Unexplained losses, 160.00 barrels in all:
        2999-01-01T07:00 to 2999-01-02T07:00: north is 160.00 short.
      No sign of falling output.

      """
  })
}

test "a day that's far above the tests is pointed out, and so is a well with no test"
    with scenarios {
  written = """
    tank big 15ft=18000
    well smith
    well jones
    test 2999-01-01T06:00 smith 10
    gauge 2999-01-01T07:00 big=1in,0in
    gauge 2999-01-02T07:00 big=1.11in,0in hours smith=12
    """
  with_book(written, () => {
    expect output("") == """
      {future_caution("2999-01-02T07:00")}

      Measured 2999-01-02T07:00
      Tank  Depth         Oil  Water      Room  Full
      big   0ft1.11in  111.00   0.00  17889.00  in over a year

      No unexplained losses.
      The last interval made 11.00 barrels, where the tests and hours suggest 5.00. Check the entries.
      Well jones gets no share until it has a test.

      """
  })
}
