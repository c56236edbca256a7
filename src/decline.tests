import ./book { Book }
import ./sample_books { daily_book, daily_lines, days, morning }

const two_wells = "well smith\nwell jones\ntest {morning(0)} smith 6\ntest {morning(0)} jones 4\n"

fn warned(lease: Book, today: Int = 35) -> List<Text> {
  warnings(ledger.intervals(lease), lease.wells, morning(today))
}

test "a week that's a fifth below the four before it is reported" {
  expect warned(daily_book(days(28, 10) + days(7, 8)))
    == ["Output is down 20%, from 10.00 to 8.00 barrels a day."]
  expect warned(daily_book(days(28, 10) + days(6, 8) + [9])).is_empty()
  expect warned(daily_book(days(10, 30) + days(35, 10))).is_empty()
}

test "there's no trend without a week to compare with, or without any output" {
  expect warned(daily_book(days(6, 10) + days(7, 1))).is_empty()
  expect warned(daily_book(days(7, 10) + days(7, 1))).size == 1
  expect warned(daily_book(days(each(0, 35), 0))).is_empty()
}

test "missing tickets don't make the wells look weak" {
  expect warned(daily_book(days(30, 10) + [-150, 10, 10, -140], two_wells)).is_empty()
}

test "a well that pumps less is named" {
  lines =
    daily_lines(days(28, 10) + days(7, 9), day => if day > 28 { "hours jones=18" } else { "" })
  expect warned(book.parse(lines + two_wells)) == [
    "Well jones's share is down 25%, from 4.00 to 3.00 barrels a day. It pumps 18.0 hours a day (was 24.0).",
  ]
}

test "a slow slide in a well's tests is reported for three months" {
  lease = book.parse(two_wells + "test {morning(100)} jones 3.6\ntest {morning(200)} jones 3.2")
  expect warned(lease, 199).is_empty() and warned(lease, 291).is_empty()
  expect warned(lease, each(200, 290)) == [
    "Well jones is weak: it tested 3.20 barrels a day on 1970-07-20, down 20% from 4.00 on 1970-01-01.",
  ]
}

test "a test from over a year ago counts only if there's none since" {
  low = "test {morning(400)} jones 3\n"
  expect warned(book.parse(two_wells + low), 400).size == 1
  expect warned(book.parse(two_wells + low + "test {morning(300)} jones 3.1"), 400).is_empty()
}

test "one day that's far from the tests is reported at once" {
  expect warned(daily_book([10, 4], two_wells)) == [
    "The last interval made 4.00 barrels, where the tests and hours suggest 10.00. Check the wells, and look for a leak.",
  ]
  expect warned(daily_book([10, 21], two_wells))[0].ends_with("Check the entries.")
  expect warned(daily_book([10, each(5, 20)], two_wells)).is_empty()
}

test "the week is compared with all four weeks before it" {
  expect warned(daily_book(days(7, 18) + days(21, 10) + days(7, 9)))
    == ["Output is down 25%, from 12.00 to 9.00 barrels a day."]
}

test "days that lose no more than a gauge's error count as days without output" {
  expect warned(daily_book(days(28, 10) + days(7, -1)))
    == ["Output is down 100%, from 10.00 to 0.00 barrels a day."]
}

test "a small well that's a barrel off its test gets no warning" {
  small_well = "well smith\ntest {morning(0)} smith 1\n"
  expect warned(daily_book([0], small_well)).is_empty()
}

test "a day that couldn't be shared says nothing about the wells" {
  lines = daily_lines(days(34, 10) + [25], day => if day == 35 { "hours creek=24" } else { "" })
  expect warned(book.parse(lines + two_wells + "well creek")).is_empty()
}

test "a leak doesn't hide that the wells have stopped" {
  expect warned(daily_book(days(28, 10) + days(7, -2))) == [
    "Output is down 100%, from 10.00 to 0.00 barrels a day.",
    "Missing tickets or a leak may account for some of that. See the unexplained losses.",
  ]
}

type Daily = Int where 1 <= it <= 20
type Percent = Int where 0 <= it <= 70
type Leak = Int where 0 <= it <= 50
type Leaks = List<Leak> where 7 <= it.size <= 14

// The wells fill north. After four weeks their output falls, and south leaks so much each day.
test "a deep fall that has lasted a week is reported, whatever another tank loses" (
  before: Daily,
  percent: Percent,
  leaks: Leaks,
) {
  var lines = "tank north 1000in=1000\ntank south 1000in=1000\n" + two_wells
  var north = Barrels(0), south = 1000
  for day, leak in days(29, 0) + leaks.map(each => Int(each)) {
    north += Barrels.units(before * if day <= 28 { 100 } else { percent })
    south -= leak
    lines.add("gauge {morning(day)} north={north}in,0in south={south}in,0in\n")
  }

  found = warned(book.parse(lines), 28 + leaks.size)
  for subject in ["Output", "Well smith's share", "Well jones's share"] {
    expect found.any(warning => warning.starts_with("{subject} is down"))
  }
}

test "the third large loss in a week isn't taken for a missing ticket" {
  expect warned(daily_book(days(28, 10) + [-20, 10, 10, -20, 10, 10, -20]))[0]
    == "Output is down 42%, from 10.00 to 5.71 barrels a day."
  expect warned(daily_book(days(28, 10) + [-20, 10, 10, -20, 10, 10, 10, -20]), 36).is_empty()
}

test "with weekly measurements, a third large loss in a row isn't taken for a missing ticket" {
  weeks = each(2, 3)
  var lines = daily_lines(days(28, 10), _ => "")
  for count in 1..=weeks {
    lines.add("gauge {morning(28 + 7 * count)} north={380 - 14 * count}in,0in\n")
  }

  expect warned(book.parse(lines), 49).is_empty() == (weeks == 2)
}

// The four weeks made 93 barrels and a third.
test "a fall of just a fifth isn't lost by rounding an interval's part" {
  lease = book.parse("""
    tank north 1000in=1000
    gauge {morning(0)} north=0in,0in
    gauge {morning(30)} north=100in,0in
    gauge {morning(39)} north=124in,0in
    """)
  expect warned(lease, 39) == ["Output is down 20%, from 3.33 to 2.67 barrels a day."]
}

// In quarters of a barrel, so that the amounts often meet the limits exactly.
type Quarters = Int where 0 <= it <= 24

// The well fills north, and south is short.
test "a day that's far short of its test is reported, unless its loss could account for that" (
  tested: Quarters,
  made: Quarters,
) {
  lost = each(0..=12)
  lease = book.parse("""
    tank north 100in=100
    tank south 100in=100
    well smith
    test {morning(0)} smith {Barrels.units(25 * tested)}
    gauge {morning(0)} north=0in,0in south={Barrels.units(25 * lost)}in,0in
    gauge {morning(1)} north={Barrels.units(25 * made)}in,0in south=0in,0in
    """)
  at_most = if lost > made and lost > 4 { made + lost } else { made }
  warning = "The last interval made {Barrels.units(25 * made)} barrels, where the tests and hours "
    + "suggest {Barrels.units(25 * tested)}. Check the wells, and look for a leak."
  expect warned(lease, 1).has(warning) == (2 * at_most < tested and tested - at_most > 4)
}

test "a day with a missing ticket stays quiet, whatever another tank gained" {
  lease = book.parse("""
    tank north 180in=180
    tank south 180in=180
    well smith
    test {morning(0)} smith 12
    gauge {morning(0)} north=170in,0in south=0in,0in
    gauge {morning(1)} north=10in,0in south={each(0, 12, 100)}in,0in
    """)
  expect warned(lease, 1).is_empty()
}
