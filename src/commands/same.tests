// Tanks that are written as `same`.
import server/scenarios { read_file, run_command, write_file }
import ../main { failure, future_caution, output, sample, with_book }

// Its last measurement is in the future, so the clock has no part in its status.
const read_twice = """
  tank north 15ft=180
  tank big 15ft=18000
  gauge 2026-01-04T07:00 north=100in,4in big=1in,0in
  gauge 2999-01-05T07:00 north=99in,4in big=1.5in,0in

  """

test "same is saved as typed, and follows a forgotten measurement" with scenarios {
  with_book(read_twice, () => {
    expect output("gauge north=same big=1.2in,0in --at 2026-01-06T07:00") == """
      Saved as line 5: gauge 2026-01-06T07:00 north=same big=1.2in,0in
      From 2026-01-04T07:00 to 2026-01-06T07:00: produced 20.00, unexplained loss 0.00.
      From 2026-01-06T07:00 to 2999-01-05T07:00: produced 30.00, unexplained loss 1.00.

      {future_caution("2999-01-05T07:00")}

      Measured 2999-01-05T07:00
      Tank   Depth        Oil  Water      Room  Full
      north  8ft3in     95.00   4.00     81.00  not filling
      big    0ft1.5in  150.00   0.00  17850.00  in over a year

      Unexplained losses, 1.00 barrels in all:
        2026-01-06T07:00 to 2999-01-05T07:00: north is 1.00 short.
      No sign of falling output.

      """
    expect output("gauge north=99in,4in big=1.1in,0in --at 2026-01-05T07:00") == """
      Saved as line 6: gauge 2026-01-05T07:00 north=99in,4in big=1.1in,0in
      From 2026-01-04T07:00 to 2026-01-05T07:00: produced 10.00, unexplained loss 1.00.
      From 2026-01-05T07:00 to 2026-01-06T07:00: produced 10.00, unexplained loss 0.00.
      Corrected 2026-01-06T07:00 to 2999-01-05T07:00: produced 30.00 (was 30.00), unexplained loss 0.00 (was 1.00).

      {future_caution("2999-01-05T07:00")}

      Measured 2999-01-05T07:00
      Tank   Depth        Oil  Water      Room  Full
      north  8ft3in     95.00   4.00     81.00  not filling
      big    0ft1.5in  150.00   0.00  17850.00  in over a year

      Unexplained losses, 1.00 barrels in all:
        On other dates: 1.00, which a report of those dates lists.
      No sign of falling output.

      """
    expect read_file("tankbook.txt")
      == read_twice
        + "gauge 2026-01-06T07:00 north=same big=1.2in,0in\n"
        + "gauge 2026-01-05T07:00 north=99in,4in big=1.1in,0in\n"
  })
}

test "every tank may be same, with the wells' hours" with scenarios {
  with_book(sample + "well smith\n", () => {
    expect output("gauge North=same south=same --hours smith=0").starts_with("""
      Saved as line 10: gauge 2027-03-01T09:00 North=same south=same hours smith=0
      From 2027-02-28T07:00 to 2027-03-01T09:00: produced 0.00, unexplained loss 0.00.

      """)
  })
}

test "the help shows same" with scenarios {
  arguments = each("--help", "gauge --help")
  with_book("", () => { expect output(arguments).contains("south=same") })
}

test "a same that's refused changes nothing" with scenarios {
  with_book(read_twice, () => {
    expect run_command("gauge north=same,4in big=1.3in,0in --at 2026-01-07T07:00")
      == failure(1, "not saved: 'same' isn't a depth, such as 4in, 5ft3.25in or 5ft3-1/4in")
    expect run_command("gauge north=same big=0.9in,0in --at 2026-01-03T07:00")
      == failure(1, "not saved: tank north has no reading to repeat")
    expect read_file("tankbook.txt") == read_twice
  })
}

test "a book with nothing for a same to repeat gives no figures" with scenarios {
  left_out = """
    tank north 15ft=180
    tank spare 15ft=180
    gauge 2026-01-04T07:00 north=100in,4in spare=2in,2in
    gauge 2026-01-05T07:00 north=110in,4in
    gauge 2026-01-06T07:00 north=120in,4in spare=same
    """
  with_book(left_out, () => {
    expect run_command("status")
      == failure(2, "line 5 of the book: tank spare has no reading to repeat")
  })
}

test "of a transfer and a same that hides it, the second to be entered is refused" with scenarios {
  reason = "tank north had a transfer, so it needs its depths at 2027-03-01T09:00, not 'same'"
  (transfer, gauge) = ("transfer north south 5", "gauge north=same south=4ft8in,2.5in")
  with_book(sample, () => {
    _ = output(transfer)
    expect run_command(gauge) == failure(1, "not saved: line 9 would be wrong: {reason}")
    write_file("tankbook.txt", sample)
    _ = output(gauge)
    expect run_command(transfer) == failure(1, "not saved: {reason}")
  })
}

test "same is refused for a tank that sent a transfer" with scenarios {
  written = """
    tank north 15ft=180
    tank big 15ft=18000
    gauge 2026-01-01T07:00 north=100in,4in big=1in,0in
    transfer 2026-01-01T10:00 north big 20
    """
  with_book(written, () => {
    reason = "tank north had a transfer, so it needs its depths at 2026-01-02T07:00, not 'same'"
    expect run_command("gauge north=same big=1.2in,0in --at 2026-01-02T07:00")
      == failure(1, "not saved: line 4 would be wrong: {reason}")
  })
}

test "a late ticket from a same tank corrects each interval up to its next reading" with scenarios {
  written = """
    tank north 15ft=180
    tank big 15ft=18000
    gauge 2026-01-01T07:00 north=170in,4in big=1in,0in
    gauge 2026-01-02T07:00 north=same big=1.12in,0in
    gauge 2026-01-03T07:00 north=same big=1.24in,0in
    gauge 2999-01-04T07:00 north=10in,4in big=1.36in,0in
    """
  with_book(written, () => {
    expect output("ticket 1 north 160 --at 2026-01-01T12:00") == """
      Saved as line 7: ticket 2026-01-01T12:00 1 north 160
      Corrected 2026-01-01T07:00 to 2026-01-02T07:00: produced 12.00 (was 12.00), unexplained loss 0.00 (was 0.00).
      Corrected 2026-01-02T07:00 to 2026-01-03T07:00: produced 12.00 (was 12.00), unexplained loss 0.00 (was 0.00).
      Corrected 2026-01-03T07:00 to 2999-01-04T07:00: produced 12.00 (was 12.00), unexplained loss 0.00 (was 160.00).

      {future_caution("2999-01-04T07:00")}

      Measured 2999-01-04T07:00
      Tank   Depth         Oil  Water      Room  Full
      north  0ft10in      6.00   4.00    170.00  not filling
      big    0ft1.36in  136.00   0.00  17864.00  in over a year

      No unexplained losses.
      No sign of falling output.

      """
  })
}

test "a same tank loses what was taken from it, and only an excess is production" with scenarios {
  written = """
    tank north 15ft=180
    tank east 15ft=180
    tank big 15ft=18000
    gauge 2999-01-01T07:00 north=170in,4in east=52in,2in big=1in,0in
    ticket 2999-01-01T12:00 1 east 51.5
    gauge 2999-01-02T07:00 north=same east=same big=1.12in,0in
    ticket 2999-01-02T12:00 2 north 160
    gauge 2999-01-03T07:00 north=same east=same big=1.24in,0in
    loss 2999-01-04T07:00 north 0.5
    gauge 2999-01-04T07:00 north=same east=same big=1.36in,0in
    """
  with_book(written, () => {
    expect output("report") == """
      Barrels of oil since 2999-01-01T07:00
      Measured          Opening  Produced  Picked up  Known loss  Unexplained  Closing
      2999-01-02T07:00   316.00     13.50      51.50        0.00         0.00   278.00
      2999-01-03T07:00   278.00     12.00     160.00        0.00         0.00   130.00
      2999-01-04T07:00   130.00     12.00       0.00        0.50         0.00   141.50
      Total              316.00     37.50     211.50        0.50         0.00   141.50

      {future_caution("2999-01-04T07:00")}

      Measured 2999-01-04T07:00
      Tank   Depth         Oil  Water      Room  Full
      north  not read     5.50   4.00    170.50  not filling
      east   not read     0.00   2.00    178.00  not filling
      big    0ft1.36in  136.00   0.00  17864.00  in over a year

      No unexplained losses.
      No sign of falling output.

      """
  })
}

test "the report, the statement and the status use the depths that same repeats" with scenarios {
  standing = """
    tank north 15ft=180
    tank big 15ft=18000
    well smith
    well jones
    test 2999-01-01T06:00 smith 6
    test 2999-01-01T06:00 jones 4
    gauge 2999-01-04T07:00 north=same big=1.28in,0in hours jones=12
    gauge 2999-01-01T07:00 north=100in,4in big=1in,0in
    gauge 2999-01-03T07:00 North=same big=1.2in,0in
    gauge 2999-01-02T07:00 north=99.75in,4in big=1.1in,0in

    """
  record = """
    Barrels of oil since 2999-01-01T07:00
    Measured          Opening  Produced  Picked up  Known loss  Unexplained  Closing
    2999-01-02T07:00   196.00     10.00       0.00        0.00         0.25   205.75
    2999-01-03T07:00   205.75     10.00       0.00        0.00         0.00   215.75
    2999-01-04T07:00   215.75      8.00       0.00        0.00         0.00   223.75
    Total              196.00     28.00       0.00        0.00         0.25   223.75

    Barrels from each well
    Measured          smith  jones  Unshared
    2999-01-02T07:00   6.00   4.00      0.00
    2999-01-03T07:00   6.00   4.00      0.00
    2999-01-04T07:00   6.00   2.00      0.00
    Total             18.00  10.00      0.00
    Hours pumped       72.0   60.0

    """
  january = """
    Statement for 2999-01: 2999-01-01T07:00 to 2999-01-04T07:00
    Unfinished: tickets since the last measurement aren't counted.

    No pickups.

    Well      Opening  Produced  Picked up  Lost  Closing  Dollars
    smith        0.00     18.00       0.00  0.02    17.98     0.00
    jones        0.00     10.00       0.00  0.01     9.99     0.00
    Unshared   196.00      0.00       0.00  0.22   195.78     0.00
    Total      196.00     28.00       0.00  0.25   223.75     0.00

    """
  ending = """

    {future_caution("2999-01-04T07:00")}

    Measured 2999-01-04T07:00
    Tank   Depth         Oil  Water      Room  Full
    north  8ft3.75in   95.75   4.00     80.25  not filling
    big    0ft1.28in  128.00   0.00  17872.00  in over a year

    Unexplained losses, 0.25 barrels in all:
      2999-01-01T07:00 to 2999-01-02T07:00: north is 0.25 short.
    No sign of falling output.

    """
  with_book(standing, () => {
    expect output("report") == record + ending
    expect output("statement 2999-01") == january + ending
  })
}
