// Writes down what a model acted out, and asks the program for its forecast. Each model works out
// the truth for itself, so none of that belongs here. Amounts are in hundredths of a barrel.
import ../book
import ../forecast { Outlook }
import ../ledger
import ../units { Time }

pub type Tank = north | south

pub fn Tank.other(self) -> Tank {
  if self == :north { :south } else { :north }
}

pub fn decimal(hundredths: Int) -> Text { "{hundredths / 100}.{(hundredths % 100).zero_pad(2)}" }

pub fn inches(thousandths: Int) -> Text {
  "{thousandths / 1000}.{(thousandths % 1000).zero_pad(3)}in"
}

// A thousandth of an inch is a hundredth of a barrel, so every amount can be gauged exactly.
pub fn tank_line(tank: Tank, capacity: Int) -> Text {
  "tank {tank} {inches(capacity)}={decimal(capacity)}"
}

pub fn both_tanks(capacity: Int) -> List<Text> { Tank.all.map(tank => tank_line(tank, capacity)) }

// The lists have north's amount, and then south's if the book has that tank.
pub fn gauge_line(at: Time, oil: [Int], water: [Int]) -> Text {
  readings = List.filled_by(oil.size, tank => {
    "{Tank.all[tank]}={inches(oil[tank] + water[tank])},{inches(water[tank])}"
  })

  "gauge {at} {readings.join(" ")}"
}

pub fn ticket_line(at: Time, tank: Tank, amount: Int) -> Text {
  "ticket {at} {tank}{at.minutes} {tank} {decimal(amount)}"
}

pub fn transfer_line(at: Time, from: Tank, amount: Int) -> Text {
  "transfer {at} {from} {from.other()} {decimal(amount)}"
}

// The tanks come in the order of their lines.
pub fn forecast_of(lines: [Text], now: Time) -> List<Outlook> {
  written = book.parse(lines.join("\n"))
  last = written.measurements[written.measurements.size - 1]
  forecast.outlooks(written, last, ledger.intervals(written), now)
}
