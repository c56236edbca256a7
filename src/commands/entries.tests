// Saving an entry, or refusing it.
import server/scenarios {
  check_all_or_nothing, check_concurrent, read_file, read_file_bytes, run_command, write_file,
}
import ../main { failure, output, sample, with_book, with_files }

test "the commands write a book from nothing" with scenarios {
  with_files([], () => {
    for command in [
      "tank north 10ft=120",
      "tank south 5ft=60 10ft=120",
      "gauge north=8ft,4in south=1ft,2in --at 2027-02-26T07:00",
      "transfer north south 20 --at 2027-02-26T10:00",
      "gauge north=6ft4in,4in south=3ft6-1/2in,2.5in --at 2027-02-27T07:00",
      "ticket 4471 north 60 --at 2027-02-27T15:00 --note Plains",
      "loss south 1.5 --at 2027-02-27T16:00",
      "gauge north=1ft2in,4in south=4ft3in,2.5in --at 2027-02-28T07:00",
    ] {
      _ = output(command)
    }

    expect read_file("tankbook.txt") == sample
  })
}

test "a tank is saved as typed, with its note" with scenarios {
  with_files([], () => {
    expect output("tank North 1ft=13.90 15ft=209.50 --note 'by the gate'") == """
      Saved as line 1: tank North 1ft=13.90 15ft=209.50  # by the gate

      The tanks haven't been measured yet.

      """
  })
}

test "a measurement is dated by the local clock, and shows its interval" with scenarios {
  with_book(sample, () => {
    expect output("TZ=CST6 gauge north=1ft2in,4in south=5ft,2.5in").starts_with("""
      Saved as line 9: gauge 2027-03-01T03:00 north=1ft2in,4in south=5ft,2.5in
      From 2027-02-28T07:00 to 2027-03-01T03:00: produced 9.00, unexplained loss 0.00.

      """)
  })
}

test "a late ticket shows what it corrected" with scenarios {
  with_book(sample, () => {
    _ = output("gauge north=1ft2in,4in south=1ft,2.5in --at 2027-02-28T19:00")
    _ = output("gauge north=1ft2in,4in south=1ft5in,2.5in --at 2027-03-01T07:00")
    expect output("ticket 4480 south 44 --at 2027-02-28T11:00").lines()[1]
      == "Corrected 2027-02-28T07:00 to 2027-02-28T19:00: produced 5.00 (was 0.00), "
        + "unexplained loss 0.00 (was 39.00)."
  })
}

test "a refused entry changes nothing" with scenarios {
  with_book(sample, () => {
    expect run_command("ticket 4471 north 9 --at 2027-02-28T15:00")
      == failure(1, "not saved: ticket 4471 is already on line 6")
    expect run_command("ticket 4472 north 9").exit_code == 2
    expect read_file("tankbook.txt") == sample
  })
}

test "nothing is added to a book that has a mistake" with scenarios {
  with_book("tnak north", () => {
    expect run_command("tank south 1ft=1")
      == failure(2, "line 1 of the book: 'tnak' isn't a kind of entry")
    expect read_file("tankbook.txt") == "tnak north"
  })
}

test "a book that isn't UTF-8 is left alone" with scenarios {
  with_book("", () => {
    write_file("tankbook.txt", [0xff, 0xfe])
    expect run_command("well smith").exit_code == 2
    expect read_file_bytes("tankbook.txt") == [0xff, 0xfe]
  })
}

table Concurrent | arguments: Str {
  report         | "report"
  gauge          | "gauge north=1ft2in,4in south=5ft,2.5in --at 2027-03-01T07:00"
  ticket         | "ticket 4480 south 20 --at 2027-02-28T11:00"
  sale           | "sale 4471 plains 59.5 70"
}

test "two commands at once act as if one ran after the other" with scenarios {
  first = each(Concurrent.all)
  second = each(Concurrent.all)
  with_book(sample, () => check_concurrent(first.arguments, second.arguments))
}

test "whatever fails, an entry is saved whole or not at all" with scenarios {
  with_book(sample, () => check_all_or_nothing("ticket 4480 south 2 --at 2027-02-27T11:00", reads: [
    "report",
  ]))
}
