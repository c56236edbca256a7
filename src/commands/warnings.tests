// The warnings about output, wells and dates.
import server/scenarios
import ../main { future_caution, output, sample, with_book }

test "measuring a minute early doesn't hide falling output" with scenarios {
  written = """
    tank south 15ft=18000
    well smith
    test 2999-01-01T06:00 smith 4
    gauge 2999-01-01T07:00 south=0.1in,0in
    gauge 2999-01-08T07:00 south=0.38in,0in
    gauge 2999-01-15T07:00 south=0.66in,0in
    gauge 2999-01-22T07:00 south=0.94in,0in
    gauge 2999-01-29T07:00 south=1.22in,0in
    gauge 2999-02-05T06:59 south=1.39in,0in
    """
  with_book(written, () => {
    expect output("status") == """
      {future_caution("2999-02-05T06:59")}

      Measured 2999-02-05T06:59
      Tank   Depth         Oil  Water      Room  Full
      south  0ft1.39in  139.00   0.00  17861.00  in over a year

      No unexplained losses.
      Output is down 39%, from 4.00 to 2.43 barrels a day.
      Well smith's share is down 39%, from 4.00 to 2.43 barrels a day. It pumps 24.0 hours a day (was 24.0).

      """
  })
}

test "a long last interval is compared with just the 28 days before it" with scenarios {
  written = """
    tank south 15ft=18000
    gauge 2999-01-01T07:00 south=0in,0in
    gauge 2999-01-21T07:00 south=2in,0in
    gauge 2999-02-10T07:00 south=3in,0in
    gauge 2999-02-24T07:00 south=3.42in,0in
    """
  with_book(written, () => {
    expect output("status") == """
      {future_caution("2999-02-24T07:00")}

      Measured 2999-02-24T07:00
      Tank   Depth         Oil  Water      Room  Full
      south  0ft3.42in  342.00   0.00  17658.00  in over a year

      No unexplained losses.
      Output is down 53%, from 6.43 to 3.00 barrels a day.

      """
  })
}

test "falling output is found in the week before a missing ticket" with scenarios {
  written = """
    tank big 15ft=18000
    gauge 2999-01-01T07:00 big=1in,0in
    gauge 2999-01-08T07:00 big=1.28in,0in
    gauge 2999-01-15T07:00 big=1.56in,0in
    gauge 2999-01-22T07:00 big=1.84in,0in
    gauge 2999-01-29T07:00 big=2.12in,0in
    gauge 2999-02-05T07:00 big=2.26in,0in
    gauge 2999-02-12T07:00 big=1.26in,0in
    """
  with_book(written, () => {
    expect output("status") == """
      {future_caution("2999-02-12T07:00")}

      Measured 2999-02-12T07:00
      Tank  Depth         Oil  Water      Room  Full
      big   0ft1.26in  126.00   0.00  17874.00  in over a year

      Unexplained losses, 100.00 barrels in all:
        2999-02-05T07:00 to 2999-02-12T07:00: big is 100.00 short.
      Output is down 50%, from 4.00 to 2.00 barrels a day.

      """
  })
}

test "three large losses in a row are reported as a fall, with a caveat" with scenarios {
  written = """
    tank big 15ft=18000
    gauge 2999-01-01T07:00 big=1in,0in
    gauge 2999-01-08T07:00 big=1.28in,0in
    gauge 2999-01-15T07:00 big=1.56in,0in
    gauge 2999-01-22T07:00 big=1.84in,0in
    gauge 2999-01-29T07:00 big=2.12in,0in
    gauge 2999-02-05T07:00 big=1.98in,0in
    gauge 2999-02-12T07:00 big=1.84in,0in
    gauge 2999-02-19T07:00 big=1.7in,0in
    """
  with_book(written, () => {
    expect output("status") == """
      {future_caution("2999-02-19T07:00")}

      Measured 2999-02-19T07:00
      Tank  Depth        Oil  Water      Room  Full
      big   0ft1.7in  170.00   0.00  17830.00  in over a year

      Unexplained losses, 42.00 barrels in all:
        2999-01-29T07:00 to 2999-02-05T07:00: big is 14.00 short.
        2999-02-05T07:00 to 2999-02-12T07:00: big is 14.00 short.
        2999-02-12T07:00 to 2999-02-19T07:00: big is 14.00 short.
      Output is down 100%, from 2.00 to 0.00 barrels a day.
      Missing tickets or a leak may account for some of that. See the unexplained losses.

      """
  })
}

test "a low test is reported as it's entered" with scenarios {
  with_book(sample, () => {
    expect output("well smith").contains("Well smith gets no share until it has a test.")
    expect output("test smith 10 --at 2027-02-01T12:00").contains("No sign of falling output.")
    expect output("test smith 7").contains("Well smith is weak: it tested 7.00 barrels a day")
  })
}

test "a small loss doesn't silence the warning of a breakdown" with scenarios {
  written = """
    tank south 15ft=18000
    well smith
    test 2999-01-01T07:00 smith 12
    gauge 2999-01-05T07:00 south=1in,0.04in
    gauge 2999-01-06T07:00 south=1.12in,0.04in
    gauge 2999-01-07T07:00 south=1.12in,0.053in
    """
  with_book(written, () => {
    expect output("status") == """
      {future_caution("2999-01-07T07:00")}

      Measured 2999-01-07T07:00
      Tank   Depth         Oil  Water      Room  Full
      south  0ft1.12in  106.70   5.30  17888.00  in over a year

      Unexplained losses, 1.30 barrels in all:
        2999-01-06T07:00 to 2999-01-07T07:00: south is 1.30 short.
      The last interval made 0.00 barrels, where the tests and hours suggest 12.00. Check the wells, and look for a leak.

      """
  })
}

test "a day that's far above the tests is pointed out, and so is a well with no test"
    with scenarios {
  written = """
    tank big 15ft=18000
    well smith
    well jones
    test 2999-01-01T06:00 smith 10
    gauge 2999-01-01T07:00 big=1in,0in
    gauge 2999-01-02T07:00 big=1.11in,0in hours smith=12
    """
  with_book(written, () => {
    expect output("") == """
      {future_caution("2999-01-02T07:00")}

      Measured 2999-01-02T07:00
      Tank  Depth         Oil  Water      Room  Full
      big   0ft1.11in  111.00   0.00  17889.00  in over a year

      No unexplained losses.
      The last interval made 11.00 barrels, where the tests and hours suggest 5.00. Check the entries.
      Well jones gets no share until it has a test.

      """
  })
}

test "a measurement with a mistyped year doesn't quietly stand in for the latest one"
    with scenarios {
  with_book(sample + "gauge 2028-02-28T19:00 north=1ft2in,4in south=4ft8in,2.5in\n", () => {
    expect output("gauge north=1ft2in,4in south=9ft11in,2.5in")
      .contains(future_caution("2028-02-28T19:00") + "\n")
  })
}
