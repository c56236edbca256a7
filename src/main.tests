// Runs the real main on a simulated machine, whose clock starts at 2027-03-01T09:00. The tests in
// commands/, which has a file for each subject, use these helpers too.
import server/scenarios {
  CommandResult, check_all_or_nothing, check_concurrent, read_file, read_file_bytes, run_command,
  start_command, write_file,
}

// In both tanks, each inch is a barrel.
pub const sample = """
  tank north 10ft=120
  tank south 5ft=60 10ft=120
  gauge 2027-02-26T07:00 north=8ft,4in south=1ft,2in
  transfer 2027-02-26T10:00 north south 20
  gauge 2027-02-27T07:00 north=6ft4in,4in south=3ft6-1/2in,2.5in
  ticket 2027-02-27T15:00 4471 north 60  # Plains
  loss 2027-02-27T16:00 south 1.5
  gauge 2027-02-28T07:00 north=1ft2in,4in south=4ft3in,2.5in

  """

pub fn with_files(files: [(Str, [u8])], scene: fn()) {
  scenarios.run(main, autostart: false, files: files, scene)
}

pub fn with_book(text: Str, scene: fn()) { with_files([("tankbook.txt", text)], scene) }

// Runs a command that has to succeed.
pub fn output(arguments: Str) -> Text {
  result = run_command(arguments)
  expect (result.exit_code, result.stderr) == (0, "")
  result.stdout
}

pub fn failure(exit_code: u8, message: Str) -> CommandResult {
  CommandResult { exit_code, stderr: "tankbook: {message}\n" }
}

// Many books here are dated in the future, so that the clock has no part in their status.
pub fn future_caution(latest: Str) -> Text {
  "An entry is dated {latest}, which is in the future. "
    + "Don't rely on these figures until it or the clock is corrected."
}

test "the report has a row for each interval, and a total" with scenarios {
  with_book(sample, () => {
    expect output("report").starts_with("""
      Barrels of oil since 2027-02-26T07:00
      Measured          Opening  Produced  Picked up  Known loss  Unexplained  Closing
      2027-02-27T07:00   102.00     10.00       0.00        0.00         0.00   112.00
      2027-02-28T07:00   112.00     10.00      60.00        1.50         2.00    58.50
      Total              102.00     20.00      60.00        1.50         2.00    58.50

      """)
  })
}

test "a report can cover just some dates" with scenarios {
  with_book(sample, () => {
    expect output("report --from 2027-02-28").contains("Total              112.00     10.00")
    expect output("report --to 2027-02-27").contains("Total              102.00     10.00")
    expect output("report --to 2027-02-26").starts_with("No interval")
    expect run_command("report --from 2027-02-28 --to 2027-02-27").exit_code == 2
  })
}

test "a book that's missing or has a mistake gives no figures" with scenarios {
  with_book(sample + "loss 2027-02-27T16:00 east 1", () => {
    expect run_command("report") == failure(2, "line 9 of the book: there's no tank named east")
    expect run_command("report --book x")
      == failure(2, "\"x\": no such file or folder. To start a book, add a tank (see --help)")
  })
}

test "a reader that goes away ends the tool with 141" with scenarios {
  with_book(sample, () => {
    process = start_command("report")
    process.close_output()
    expect process.wait_for_exit(1m) == 141
  })
}

test "the commands write a book from nothing" with scenarios {
  with_files([], () => {
    for command in [
      "tank north 10ft=120",
      "tank south 5ft=60 10ft=120",
      "gauge north=8ft,4in south=1ft,2in --at 2027-02-26T07:00",
      "transfer north south 20 --at 2027-02-26T10:00",
      "gauge north=6ft4in,4in south=3ft6-1/2in,2.5in --at 2027-02-27T07:00",
      "ticket 4471 north 60 --at 2027-02-27T15:00 --note Plains",
      "loss south 1.5 --at 2027-02-27T16:00",
      "gauge north=1ft2in,4in south=4ft3in,2.5in --at 2027-02-28T07:00",
    ] {
      _ = output(command)
    }

    expect read_file("tankbook.txt") == sample
  })
}

test "a measurement is dated by the local clock, and shows its interval" with scenarios {
  with_book(sample, () => {
    expect output("TZ=CST6 gauge north=1ft2in,4in south=5ft,2.5in").starts_with("""
      Saved as line 9: gauge 2027-03-01T03:00 north=1ft2in,4in south=5ft,2.5in
      From 2027-02-28T07:00 to 2027-03-01T03:00: produced 9.00, unexplained loss 0.00.

      """)
  })
}

test "a late ticket shows what it corrected" with scenarios {
  with_book(sample, () => {
    _ = output("gauge north=1ft2in,4in south=1ft,2.5in --at 2027-02-28T19:00")
    _ = output("gauge north=1ft2in,4in south=1ft5in,2.5in --at 2027-03-01T07:00")
    expect output("ticket 4480 south 44 --at 2027-02-28T11:00").lines()[1]
      == "Corrected 2027-02-28T07:00 to 2027-02-28T19:00: produced 5.00 (was 0.00), "
        + "unexplained loss 0.00 (was 39.00)."
  })
}

test "a refused entry changes nothing" with scenarios {
  with_book(sample, () => {
    expect run_command("ticket 4471 north 9 --at 2027-02-28T15:00")
      == failure(1, "not saved: ticket 4471 is already on line 6")
    expect run_command("ticket 4472 north 9").exit_code == 2
    expect read_file("tankbook.txt") == sample
  })
}

test "nothing is added to a book that has a mistake" with scenarios {
  with_book("tnak north", () => {
    expect run_command("tank south 1ft=1")
      == failure(2, "line 1 of the book: 'tnak' isn't a kind of entry")
    expect read_file("tankbook.txt") == "tnak north"
  })
}

test "a book that isn't UTF-8 is left alone" with scenarios {
  with_book("", () => {
    write_file("tankbook.txt", [0xff, 0xfe])
    expect run_command("well smith").exit_code == 2
    expect read_file_bytes("tankbook.txt") == [0xff, 0xfe]
  })
}

table Concurrent | arguments: Str {
  report         | "report"
  gauge          | "gauge north=1ft2in,4in south=5ft,2.5in --at 2027-03-01T07:00"
  ticket         | "ticket 4480 south 20 --at 2027-02-28T11:00"
  sale           | "sale 4471 plains 59.5 70"
}

test "two commands at once act as if one ran after the other" with scenarios {
  first = each(Concurrent.all)
  second = each(Concurrent.all)
  with_book(sample, () => check_concurrent(first.arguments, second.arguments))
}

test "whatever fails, an entry is saved whole or not at all" with scenarios {
  with_book(sample, () => check_all_or_nothing("ticket 4480 south 2 --at 2027-02-27T11:00", reads: [
    "report",
  ]))
}

test "the report shares production among the wells" with scenarios {
  with_book(sample, () => {
    for command in [
      "well smith",
      "well jones",
      "test smith 6 --at 2027-02-27T12:00",
      "test jones 4 --at 2027-02-27T12:00",
      "gauge north=1ft2in,4in south=4ft10in,2.5in --hours smith=12 --at 2027-03-01T07:00",
    ] {
      _ = output(command)
    }

    expect output("report").contains("""
      Barrels from each well
      Measured          smith  jones  Unshared
      2027-02-27T07:00   0.00   0.00     10.00
      2027-02-28T07:00   6.00   4.00      0.00
      2027-03-01T07:00   3.00   4.00      0.00
      Total              9.00   8.00     10.00
      Hours pumped       36.0   48.0

      """)
  })
}

test "every run reports the losses" with scenarios {
  command = each("", "status", "report", "well smith")
  with_book(sample, () => {
    expect output(command).contains("2027-02-27T07:00 to 2027-02-28T07:00: north is 2.00 short.")
  })
}

test "a report's dates choose its wells' totals and its losses too" with scenarios {
  with_book(sample + "well smith\ntest 2027-02-01T07:00 smith 10\n", () => {
    printed = output("report --to 2027-02-27")
    expect printed.contains("Total             10.00      0.00\nHours pumped       24.0\n")
    expect printed.contains("On other dates: 2.00,") and not printed.contains("short")
  })
}

test "an entry that only explains a loss shows what it corrected" with scenarios {
  with_book(sample, () => {
    expect output("loss north 2 --at 2027-02-27T18:00").lines()[2]
      == "Corrected 2027-02-27T07:00 to 2027-02-28T07:00: produced 10.00 (was 10.00), "
        + "unexplained loss 0.00 (was 2.00)."
    expect output("loss north 1")
      .starts_with("Saved as line 10: loss 2027-03-01T09:00 north 1\n{loss_advice}\n")
  })
}

test "a loss that's larger than its tank is refused" with scenarios {
  emptied = """
    tank a 15ft=180
    gauge 2026-01-04T07:00 a=180in,0in
    gauge 2999-01-05T07:00 a=0in,0in

    """
  barrels = each("5000", "180.01")
  with_book(emptied, () => {
    expect run_command("loss a {barrels} --at 2026-01-04T10:00")
      == failure(1, "not saved: tank a holds only 180.00 barrels")
    expect read_file("tankbook.txt") == emptied
    expect output("loss a 180 --at 2026-01-04T10:00") == """
      Saved as line 4: loss 2026-01-04T10:00 a 180
      A loss counts in one interval. For a leak of several days, enter each interval's part separately.
      Corrected 2026-01-04T07:00 to 2999-01-05T07:00: produced 0.00 (was 0.00), unexplained loss 0.00 (was 180.00).

      {future_caution("2999-01-05T07:00")}

      Measured 2999-01-05T07:00
      Tank  Depth    Oil  Water    Room  Full
      a     0ft0in  0.00   0.00  180.00  not filling

      No unexplained losses.
      No sign of falling output.

      """
  })
}

test "a book with a loss that's larger than its tank gives no figures" with scenarios {
  mistyped = """
    tank a 15ft=180
    gauge 2026-01-04T07:00 a=100in,0in
    loss 2026-01-04T10:00 a 5000
    gauge 2026-01-05T07:00 a=60in,0in
    """
  with_book(mistyped, () => {
    expect run_command("report")
      == failure(2, "line 3 of the book: tank a holds only 180.00 barrels")
  })
}

test "a long leak that's entered as advised leaves production right" with scenarios {
  leaking = """
    tank a 15ft=180
    tank b 15ft=180
    gauge 2027-02-26T07:00 a=50in,0in b=100in,0in
    gauge 2027-02-27T07:00 a=60in,0in b=97in,0in
    gauge 2027-02-28T07:00 a=70in,0in b=94in,0in
    gauge 2027-03-01T07:00 a=80in,0in b=91in,0in
    """
  with_book(leaking, () => {
    for day in 26..=28 {
      expect output("loss b 3 --at 2027-02-{day}T12:00").contains(loss_advice)
    }

    expect output("report")
      .contains("Total              150.00     30.00       0.00        9.00         0.00   171.00")
    expect not output("transfer a b 1 --note loss").contains(loss_advice)
  })
}

test "a tank is saved as typed, with its note" with scenarios {
  with_files([], () => {
    expect output("tank North 1ft=13.90 15ft=209.50 --note 'by the gate'") == """
      Saved as line 1: tank North 1ft=13.90 15ft=209.50  # by the gate

      The tanks haven't been measured yet.

      """
  })
}

test "a report of one date in another book names an error in a transfer" with scenarios {
  written = """
    tank north 15ft=180
    tank big 15ft=18000
    gauge 2999-01-01T07:00 north=8ft4in,4in big=1in,0in
    gauge 2999-01-02T07:00 north=8ft2-1/2in,4in big=1.1in,0in
    transfer 2999-01-02T10:00 north big 28
    gauge 2999-01-03T07:00 north=5ft8-1/2in,4in big=1.5in,0in
    gauge 2999-01-04T07:00 north=same big=1.6in,0in
    """
  with_files([("lease/book.txt", written)], () => {
    expect output("report --book lease/book.txt --from 2999-01-03 --to 2999-01-03") == """
      Barrels of oil since 2999-01-02T07:00
      Measured          Opening  Produced  Picked up  Known loss  Unexplained  Closing
      2999-01-03T07:00   204.50     10.00       0.00        0.00         0.00   214.50
      Total              204.50     10.00       0.00        0.00         0.00   214.50

      {future_caution("2999-01-04T07:00")}

      Measured 2999-01-04T07:00
      Tank   Depth        Oil  Water      Room  Full
      north  5ft8.5in   64.50   4.00    111.50  not filling
      big    0ft1.6in  160.00   0.00  17840.00  in over a year

      Unexplained losses, 1.50 barrels in all:
        2999-01-02T07:00 to 2999-01-03T07:00: north is 2.00 short, and 2.00 of that is taken to be an error in a transfer.
        On other dates: 1.50, which a report of those dates lists.
      No sign of falling output.

      """
  })
}
