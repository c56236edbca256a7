// The production record.
import server/scenarios { run_command }
import ../main { future_caution, output, sample, with_book, with_files }

test "the report has a row for each interval, and a total" with scenarios {
  with_book(sample, () => {
    expect output("report").starts_with("""
      Barrels of oil since 2027-02-26T07:00
      Measured          Opening  Produced  Picked up  Known loss  Unexplained  Closing
      2027-02-27T07:00   102.00     10.00       0.00        0.00         0.00   112.00
      2027-02-28T07:00   112.00     10.00      60.00        1.50         2.00    58.50
      Total              102.00     20.00      60.00        1.50         2.00    58.50

      """)
  })
}

test "the report shares production among the wells" with scenarios {
  with_book(sample, () => {
    for command in [
      "well smith",
      "well jones",
      "test smith 6 --at 2027-02-27T12:00",
      "test jones 4 --at 2027-02-27T12:00",
      "gauge north=1ft2in,4in south=4ft10in,2.5in --hours smith=12 --at 2027-03-01T07:00",
    ] {
      _ = output(command)
    }

    expect output("report").contains("""
      Barrels from each well
      Measured          smith  jones  Unshared
      2027-02-27T07:00   0.00   0.00     10.00
      2027-02-28T07:00   6.00   4.00      0.00
      2027-03-01T07:00   3.00   4.00      0.00
      Total              9.00   8.00     10.00
      Hours pumped       36.0   48.0

      """)
  })
}

test "a report can cover just some dates" with scenarios {
  with_book(sample, () => {
    expect output("report --from 2027-02-28").contains("Total              112.00     10.00")
    expect output("report --to 2027-02-27").contains("Total              102.00     10.00")
    expect output("report --to 2027-02-26").starts_with("No interval")
    expect run_command("report --from 2027-02-28 --to 2027-02-27").exit_code == 2
  })
}

test "a report's dates choose its wells' totals and its losses too" with scenarios {
  with_book(sample + "well smith\ntest 2027-02-01T07:00 smith 10\n", () => {
    printed = output("report --to 2027-02-27")
    expect printed.contains("Total             10.00      0.00\nHours pumped       24.0\n")
    expect printed.contains("On other dates: 2.00,") and not printed.contains("short")
  })
}

test "a report of one date in another book names an error in a transfer" with scenarios {
  written = """
    tank north 15ft=180
    tank big 15ft=18000
    gauge 2999-01-01T07:00 north=8ft4in,4in big=1in,0in
    gauge 2999-01-02T07:00 north=8ft2-1/2in,4in big=1.1in,0in
    transfer 2999-01-02T10:00 north big 28
    gauge 2999-01-03T07:00 north=5ft8-1/2in,4in big=1.5in,0in
    gauge 2999-01-04T07:00 north=same big=1.6in,0in
    """
  with_files([("lease/book.txt", written)], () => {
    expect output("report --book lease/book.txt --from 2999-01-03 --to 2999-01-03") == """
      Barrels of oil since 2999-01-02T07:00
      Measured          Opening  Produced  Picked up  Known loss  Unexplained  Closing
      2999-01-03T07:00   204.50     10.00       0.00        0.00         0.00   214.50
      Total              204.50     10.00       0.00        0.00         0.00   214.50

      {future_caution("2999-01-04T07:00")}

      Measured 2999-01-04T07:00
      Tank   Depth        Oil  Water      Room  Full
      north  5ft8.5in   64.50   4.00    111.50  not filling
      big    0ft1.6in  160.00   0.00  17840.00  in over a year

      Unexplained losses, 1.50 barrels in all:
        2999-01-02T07:00 to 2999-01-03T07:00: north is 2.00 short, and 2.00 of that is taken to be an error in a transfer.
        On other dates: 1.50, which a report of those dates lists.
      No sign of falling output.

      """
  })
}
