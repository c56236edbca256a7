// Unexplained losses, and entering known ones.
import server/scenarios { read_file, run_command }
import ../main { failure, future_caution, output, sample, with_book }

const advice = "A loss counts in one interval. For a leak of several days, enter each interval's part separately.\n"

test "every run reports the losses" with scenarios {
  command = each("", "status", "report", "well smith")
  with_book(sample, () => {
    expect output(command).contains("2027-02-27T07:00 to 2027-02-28T07:00: north is 2.00 short.")
  })
}

test "an entry that only explains a loss shows what it corrected" with scenarios {
  with_book(sample, () => {
    expect output("loss north 2 --at 2027-02-27T18:00").lines()[2]
      == "Corrected 2027-02-27T07:00 to 2027-02-28T07:00: produced 10.00 (was 10.00), "
        + "unexplained loss 0.00 (was 2.00)."
    expect output("loss north 1")
      .starts_with("Saved as line 10: loss 2027-03-01T09:00 north 1\n{advice}\n")
  })
}

test "a long leak that's entered as advised leaves production right" with scenarios {
  leaking = """
    tank a 15ft=180
    tank b 15ft=180
    gauge 2027-02-26T07:00 a=50in,0in b=100in,0in
    gauge 2027-02-27T07:00 a=60in,0in b=97in,0in
    gauge 2027-02-28T07:00 a=70in,0in b=94in,0in
    gauge 2027-03-01T07:00 a=80in,0in b=91in,0in
    """
  with_book(leaking, () => {
    for day in 26..=28 {
      expect output("loss b 3 --at 2027-02-{day}T12:00").contains(advice)
    }

    expect output("report")
      .contains("Total              150.00     30.00       0.00        9.00         0.00   171.00")
    expect not output("transfer a b 1 --note loss").contains(advice)
  })
}

test "a loss that's larger than its tank is refused" with scenarios {
  emptied = """
    tank a 15ft=180
    gauge 2026-01-04T07:00 a=180in,0in
    gauge 2999-01-05T07:00 a=0in,0in

    """
  barrels = each("5000", "180.01")
  with_book(emptied, () => {
    expect run_command("loss a {barrels} --at 2026-01-04T10:00")
      == failure(1, "not saved: tank a holds only 180.00 barrels")
    expect read_file("tankbook.txt") == emptied
    expect output("loss a 180 --at 2026-01-04T10:00") == """
      Saved as line 4: loss 2026-01-04T10:00 a 180
      A loss counts in one interval. For a leak of several days, enter each interval's part separately.
      Corrected 2026-01-04T07:00 to 2999-01-05T07:00: produced 0.00 (was 0.00), unexplained loss 0.00 (was 180.00).

      {future_caution("2999-01-05T07:00")}

      Measured 2999-01-05T07:00
      Tank  Depth    Oil  Water    Room  Full
      a     0ft0in  0.00   0.00  180.00  not filling

      No unexplained losses.
      No sign of falling output.

      """
  })
}

test "a book with a loss that's larger than its tank gives no figures" with scenarios {
  mistyped = """
    tank a 15ft=180
    gauge 2026-01-04T07:00 a=100in,0in
    loss 2026-01-04T10:00 a 5000
    gauge 2026-01-05T07:00 a=60in,0in
    """
  with_book(mistyped, () => {
    expect run_command("report")
      == failure(2, "line 3 of the book: tank a holds only 180.00 barrels")
  })
}
