// Entering what a buyer paid, and the monthly statement.
import server/scenarios { read_file, run_command, write_file }
import ../main { failure, future_caution, output, with_book }

// Two months and a day of pickups, some of them settled. The clock has no part in its status.
const sold = """
  tank north 15ft=180
  tank big 15ft=18000
  well smith
  well jones
  test 2999-01-01T06:00 smith 3
  test 2999-01-01T06:00 jones 2
  gauge 2999-01-01T07:00 north=100in,0in big=0in,0in
  ticket 2999-01-10T14:00 4471 north 90
  gauge 2999-01-16T07:00 north=10in,0in big=0.75in,0in
  ticket 2999-01-31T14:00 4480 big 100
  gauge 2999-02-01T07:00 north=10in,0in big=0.55in,0in
  ticket 2999-02-20T09:00 B7 big 60
  ticket 2999-02-20T09:00 a9 north 8
  loss 2999-02-21T09:00 big 1.5
  gauge 2999-03-01T07:00 north=1in,0in big=1.335in,0in
  ticket 2999-03-01T12:00 4502 big 120
  sale 4471 Plains 88.65 71.35
  sale b7 plains 63 69.1275
  sale a9 chs 7.9 70.05

  """

const sold_status = """

  {future_caution("2999-03-01T12:00")}

  Measured 2999-03-01T07:00
  Tank   Depth          Oil  Water      Room  Full
  north  0ft1in        1.00   0.00    179.00  not filling
  big    0ft1.335in  133.50   0.00  17866.50  in over a year

  Unexplained losses, 1.00 barrels in all:
    2999-02-01T07:00 to 2999-03-01T07:00: north is 1.00 short.
  No sign of falling output.

  """

test "a sale is saved, and shows its dollars" with scenarios {
  with_book(sold, () => {
    expect output("sale 4480 CHS 98.5 70.25")
      == "Saved as line 20: sale 4480 CHS 98.5 70.25\n"
        + "Ticket 4480: gross 100.00, net 98.50, 6919.63 dollars.\n"
        + sold_status
    _ = output("sale 4502 chs 126 0 --note disputed")
    expect read_file("tankbook.txt")
      == sold + "sale 4480 CHS 98.5 70.25\nsale 4502 chs 126 0  # disputed\n"
  })
}

test "a sale that's refused changes nothing" with scenarios {
  (arguments, reason) = each(
    ("4502 plains 126.01 70", "net is more than 5% above gross"),
    ("4503 plains 120 70", "there's no ticket 4503"),
    ("B7 plains 60 70", "ticket b7 already has a sale on line 18"),
    ("4502 plains -1 70", "'-1' isn't a number of barrels, such as 160.25"),
    ("4502 plains 120 7025", "'7025' isn't a price from 0 to 1000, such as 70.25 or 69.1275"),
  )
  with_book(sold, () => {
    expect run_command("sale {arguments}") == failure(1, "not saved: {reason}")
    expect read_file("tankbook.txt") == sold
  })
}

test "a book with two sales of a ticket gives no figures" with scenarios {
  sold_twice = """
    tank a 15ft=180
    gauge 2026-01-04T07:00 a=100in,0in
    ticket 2026-01-04T10:00 a17 a 50
    sale a17 chs 49 70
    sale A17 plains 49 71
    """
  with_book(sold_twice, () => {
    expect run_command("status")
      == failure(2, "line 5 of the book: ticket a17 already has a sale on line 4")
  })
}

test "a statement shows a month's tickets, buyers and wells" with scenarios {
  january = """
    Statement for 2999-01: 2999-01-01T07:00 to 2999-02-01T07:00

    Ticket  Picked up         Buyer    Gross    Net    Price  Dollars
    4471    2999-01-10T14:00  plains   90.00  88.65  71.3500  6325.18
    4480    2999-01-31T14:00  -       100.00      -        -        -

    Buyer      Tickets   Gross    Net  Dollars
    plains           1   90.00  88.65  6325.18
    Unsettled        1  100.00      -        -
    Total            2  190.00  88.65  6325.18

    Well      Opening  Produced  Picked up  Lost  Closing  Dollars
    smith        0.00     93.00      69.29  0.00    23.71  2306.69
    jones        0.00     62.00      46.20  0.00    15.80  1538.02
    Unshared   100.00      0.00      74.51  0.00    25.49  2480.47
    Total      100.00    155.00     190.00  0.00    65.00  6325.18

    """
  with_book(sold, () => { expect output("statement 2999-01") == january + sold_status })
}

test "a statement opens as the one before closed, whatever was settled since" with scenarios {
  february = """
    Statement for 2999-02: 2999-02-01T07:00 to 2999-03-01T07:00

    Ticket  Picked up         Buyer   Gross    Net    Price  Dollars
    a9      2999-02-20T09:00  chs      8.00   7.90  70.0500   553.40
    b7      2999-02-20T09:00  plains  60.00  63.00  69.1275  4355.03

    Buyer   Tickets  Gross    Net  Dollars
    chs           1   8.00   7.90   553.40
    plains        1  60.00  63.00  4355.03
    Total         2  68.00  70.90  4908.43

    Well      Opening  Produced  Picked up  Lost  Closing  Dollars
    smith       23.71     84.00      35.73  1.31    70.67  2579.09
    jones       15.80     56.00      23.82  0.88    47.10  1719.39
    Unshared    25.49      0.00       8.45  0.31    16.73   609.95
    Total       65.00    140.00      68.00  2.50   134.50  4908.43

    """
  with_book(sold, () => {
    expect output("statement 2999-02") == february + sold_status
    _ = output("sale 4480 CHS 98.5 70.25")
    expect output("statement 2999-02") == february + sold_status
  })
}

test "a month in which no interval begins has no tables" with scenarios {
  with_book(sold, () => {
    expect output("statement 2999-03")
      == "No interval begins in 2999-03.\n"
        + "Unfinished: tickets since the last measurement aren't counted.\n"
        + sold_status
    month = each("2998-12", "2998-03", "2999-04")
    expect output("statement {month}") == "No interval begins in {month}.\n" + sold_status
    write_file("tankbook.txt", "")
    expect output("statement 2999-03")
      == "No interval begins in 2999-03.\n\nThe tanks haven't been measured yet.\n"
  })
}

test "a bad month is a wrong command line" with scenarios {
  month = each("", "2999-13", "2999-00", "2999-1", "2999-01-01", "january")
  with_book(sold, () => {
    result = run_command("statement {month}")
    expect (result.exit_code, result.stdout) == (2, "")
  })
}

test "a month that wasn't measured on the first runs on into the next" with scenarios {
  written = """
    tank a 15ft=18000
    well w1
    well w2
    well w3
    test 2999-01-01T06:00 w1 1
    test 2999-01-01T06:00 w2 1
    test 2999-01-01T06:00 w3 1
    gauge 2999-01-01T07:00 a=0in,0in
    ticket 2999-02-02T10:00 1 a 10
    gauge 2999-02-03T07:00 a=0.89in,0in
    gauge 2999-02-10T07:00 a=1.1in,0in
    sale 1 chs 10 70
    """
  january = """
    Statement for 2999-01: 2999-01-01T07:00 to 2999-02-03T07:00

    Ticket  Picked up         Buyer  Gross    Net    Price  Dollars
    1       2999-02-02T10:00  chs    10.00  10.00  70.0000   700.00

    Buyer  Tickets  Gross    Net  Dollars
    chs          1  10.00  10.00   700.00
    Total        1  10.00  10.00   700.00

    Well      Opening  Produced  Picked up  Lost  Closing  Dollars
    w1           0.00     33.00       3.34  0.00    29.66   233.80
    w2           0.00     33.00       3.33  0.00    29.67   233.10
    w3           0.00     33.00       3.33  0.00    29.67   233.10
    Unshared     0.00      0.00       0.00  0.00     0.00     0.00
    Total        0.00     99.00      10.00  0.00    89.00   700.00

    """
  february = """
    Statement for 2999-02: 2999-02-03T07:00 to 2999-02-10T07:00
    Unfinished: tickets since the last measurement aren't counted.

    No pickups.

    Well      Opening  Produced  Picked up  Lost  Closing  Dollars
    w1          29.66      7.00       0.00  0.00    36.66     0.00
    w2          29.67      7.00       0.00  0.00    36.67     0.00
    w3          29.67      7.00       0.00  0.00    36.67     0.00
    Unshared     0.00      0.00       0.00  0.00     0.00     0.00
    Total       89.00     21.00       0.00  0.00   110.00     0.00

    """
  ending = """

    {future_caution("2999-02-10T07:00")}

    Measured 2999-02-10T07:00
    Tank  Depth        Oil  Water      Room  Full
    a     0ft1.1in  110.00   0.00  17890.00  in over a year

    No unexplained losses.
    No sign of falling output.

    """
  with_book(written, () => {
    expect output("statement 2999-01") == january + ending
    expect output("statement 2999-02") == february + ending
  })
}
