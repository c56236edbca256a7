// Builds books for the tests of rates.
import ./book { Book }
import ./units { Time, minutes_per_day }

// The time of a daily measurement. Day 0 is 1970-01-01.
pub fn morning(day: Int) -> Time { Time { minutes: day * minutes_per_day + 7 * 60 } }

// A tank in which each inch is a barrel, measured on day 0 and after each of these daily rises.
// `ending` gives the end of each day's line.
pub fn daily_lines(rises: [Int], ending: fn(Int) -> Text) -> Text {
  var text = "tank north 1000in=1000\ngauge {morning(0)} north=100in,0in\n", depth = 100
  for index, rise in rises {
    depth += rise
    text.add("gauge {morning(index + 1)} north={depth}in,0in {ending(index + 1)}\n")
  }

  text
}

pub fn daily_book(rises: [Int], more: Str = "") -> Book {
  book.parse(daily_lines(rises, _ => "") + more)
}

pub fn days(count: Size, rise: Int) -> List<Int> { List.filled(count, rise) }
