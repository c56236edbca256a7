// Works out each month's statement by hand, from the rules in README.md, and compares every figure.
// Barrels and dollars are in hundredths, and prices in ten-thousandths.
import random
import time { Date, YearMonth }
import ../book
import ../ledger { Period }
import ../report
import ../statement_text
import ../status
import ../units { Time }
import ./model_book { decimal }

type Amount = Int where 0 <= it <= 20_000
type Days = Int where 1 <= it <= 70
type Hours = Int where 0 <= it <= 2
type Percent = Int where 0 <= it <= 105
type Price = Int where 0 <= it <= 10_000_000

// Ticket numbers begin with these too, so that some have a capital.
table Buyer | written: Str {
  chs       | "chs"
  plains    | "Plains"
  zephyr    | "zephyr"
}

data Settlement { buyer: Buyer, percent: Percent, price: Price }
data Load { series: Buyer, wanted: Amount, is_last_minute: Bool, sale: Settlement? }
type Loads = List<Load> where it.size <= 3

// One interval. Its oil flows in before any leaves.
data Stretch {
  days: Days,
  inflow: Amount,
  hours: [Hours; 2],
  loads: Loads,
  spill: Amount,
  theft: Amount,
}

type Stretches = List<Stretch> where it.size <= 8

data Pickup { at: Text, number: Text, gross: Int, sale: Settlement? }

data Truth {
  month: YearMonth,
  start: Text,
  end: Text,
  pickups: List<Pickup> = [],
  produced: List<Int> = [0, 0, 0],
  lost: Int = 0,
}

type Lease {
  day: Date = Date { year: 2026, month: 12, day: 31 },
  oil: Int,
  lines: List<Text> = [],
  sale_lines: List<Text> = [],
  months: List<Truth> = [],
}

fn Settlement.price_text(self) -> Text { "{@price / 10_000}.{(@price % 10_000).zero_pad(4)}" }

fn Pickup.net(self) -> Int { @gross * (@sale?.percent else 0) / 100 }

fn Pickup.cents(self) -> Int { (@net() * (@sale?.price else 0) + 5000) / 10_000 }

fn split(amount: Int, weights: [Int]) -> List<Int> {
  if amount == 0 { return weights.map(_ => 0) }
  var parts = weights.map(weight => amount * weight / weights.sum())
  var remainders = weights.map(weight => amount * weight % weights.sum())
  while parts.sum() < amount {
    var best = 0
    for row, remainder in remainders {
      if remainder > remainders[best] { best = row }
    }

    parts[best] += 1
    remainders[best] = -1
  }

  parts
}

fn Lease.draw(edit self, wanted: Int) -> Int {
  drawn = min(wanted, @oil)
  @oil -= drawn
  drawn
}

fn Lease.pick_up(edit self, load: Load, at: Str) -> Pickup? {
  // The book refuses a second load with the same time and barrels.
  gross = min(load.wanted, @oil)
  if @lines.any(line => line.contains(at) and line.ends_with(" a {decimal(gross)}")) { return none }

  number = "{load.series.written}-{@lines.size}"
  pickup = Pickup { at, number: number.lower_ascii(), gross: @draw(gross), sale: load.sale }
  @lines.push("ticket {at} {number} a {decimal(gross)}")
  if load.sale is some(sale) {
    @sale_lines.push(
      "sale {number} {sale.buyer.written} {decimal(pickup.net())} {sale.price_text()}"
    )
  }

  pickup
}

fn Lease.live(edit self, stretch: Stretch) {
  start = @day
  @day = start.plus_days(stretch.days) else panic("the calendar is long enough")
  var truth = Truth { month: start.year_month(), start: "{start}T07:00", end: "{@day}T07:00" }
  if @months.last() is some(last) and last.month == truth.month {
    truth = Truth { ..last, end: truth.end }
    _ = @months.pop()
  }

  @oil += stretch.inflow
  for load in stretch.loads {
    at = if load.is_last_minute { "{@day}T07:00" } else { "{start}T07:01" }
    if @pick_up(load, at) is some(pickup) { truth.pickups.push(pickup) }
  }

  spilled = @draw(stretch.spill)
  @lines.push("loss {start}T08:00 a {decimal(spilled)}")
  gain = stretch.inflow - @draw(stretch.theft)
  truth.lost += spilled + max(-gain, 0)

  // The wells tested alike, so they share by their hours.
  [smith, jones] = stretch.hours
  for row, share in split(max(gain, 0), [smith, jones, if smith + jones == 0 { 1 } else { 0 }]) {
    truth.produced[row] += share
  }

  @lines.push("gauge {@day}T07:00 a={decimal(@oil)}in,0in hours smith={smith} jones={jones}")
  @months.push(truth)
}

fn buyer_row(label: Str, pickups: [Pickup]) -> Text {
  net = decimal(pickups.sum(pickup => pickup.net()))
  dollars = decimal(pickups.sum(pickup => pickup.cents()))
  paid = if label == "Unsettled" { "- -" } else { "{net} {dollars}" }
  "{label} {pickups.size} {decimal(pickups.sum(pickup => pickup.gross))} {paid}"
}

fn pickup_rows(pickups: [Pickup]) -> List<Text> {
  if pickups.is_empty() { return ["No pickups."] }
  var rows: List<Text> = ["Ticket Picked up Buyer Gross Net Price Dollars"]
  for pickup in pickups.sorted_by(pickup => "{pickup.at} {pickup.number}") {
    gross = decimal(pickup.gross)
    rows.push(
      "{pickup.number} {pickup.at} " + match pickup.sale {
        some(sale) => "{sale.buyer} {gross} {decimal(pickup.net())} {sale.price_text()} {decimal(pickup.cents())}"
        none => "- {gross} - - -"
      }
    )
  }

  rows += ["", "Buyer Tickets Gross Net Dollars"]
  for label in ["chs", "plains", "zephyr", "Unsettled"] {
    theirs = pickups.filter(pickup => (pickup.sale?.buyer.name else "Unsettled") == label)
    if not theirs.is_empty() { rows.push(buyer_row(label, theirs)) }
  }

  rows + [buyer_row("Total", pickups)]
}

// Leaves the month's closing in `stock`.
fn well_rows(truth: Truth, edit stock: List<Int>) -> List<Text> {
  opening = copy stock
  for row in 0..3 { stock[row] += truth.produced[row] }
  picked_up = split(truth.pickups.sum(pickup => pickup.gross), stock)
  for row in 0..3 { stock[row] -= picked_up[row] }
  lost = split(truth.lost, stock)
  for row in 0..3 { stock[row] -= lost[row] }
  cents = split(truth.pickups.sum(pickup => pickup.cents()), picked_up)

  columns = [opening, truth.produced, picked_up, lost, stock, cents]
  var rows: List<Text> = ["Well Opening Produced Picked up Lost Closing Dollars"]
  for row, name in ["smith", "jones", "Unshared"] {
    rows.push("{name} {columns.map(column => decimal(column[row])).join(" ")}")
  }

  rows + ["Total {columns.map(column => decimal(column.sum())).join(" ")}"]
}

fn lease_after(opening: Amount, stretches: [Stretch]) -> Lease {
  var lease = Lease { oil: opening }
  lease.lines = [
    "tank a 1000ft=12000",
    "test 2026-12-01T07:00 smith 5",
    "test 2026-12-01T07:00 jones 5",
    "gauge {lease.day}T07:00 a={decimal(opening)}in,0in",
  ]
  for stretch in stretches { lease.live(stretch) }
  lease
}

fn shuffled_book(take lines: List<Text>, seed: u64) -> book.Book {
  var rng = random.new(seed)
  rng.shuffle(edit lines)
  book.parse(lines.join("\n") + "\nwell smith\nwell jones")
}

test "each statement is what the rules give by hand" (
  opening: Amount,
  stretches: Stretches,
  seed: u64,
) {
  lease = lease_after(opening, stretches)
  written = shuffled_book(lease.lines + lease.sale_lines, seed)
  record = ledger.intervals(written)
  var stock: List<Int> = [0, 0, opening]
  for month in YearMonth { year: 2026, month: 11 }.through(lease.day.year_month()) {
    var expected: List<Text> = ["No interval begins in {month}."]
    if lease.months.first_where(each => each.month == month) is some(truth) {
      expected = ["Statement for {month}: {truth.start} to {truth.end}", ""]
      expected += pickup_rows(truth.pickups) + [""] + well_rows(truth, edit stock)
    }

    if month == lease.day.year_month() {
      expected.insert(1, "Unfinished: tickets since the last measurement aren't counted.")
    }

    printed = statement_text.text(written, record, month)
    expect printed.lines().map(line => line.words().list().join(" ")) == expected
  }

  expect stock.sum() == lease.oil
}

fn report_and_status(written: book.Book, now: Time) -> Text {
  record = ledger.intervals(written)
  report.text(record, written.wells, Period { from: none, to: none })
    + status.text(written, record, now)
}

test "sales change nothing in the report or the status" (
  opening: Amount,
  stretches: Stretches,
  seed: u64,
) {
  lease = lease_after(opening, stretches)
  now = Time.parse("{lease.day}T09:00") else panic("that's a time")
  expect report_and_status(shuffled_book(lease.lines + lease.sale_lines, seed), now)
    == report_and_status(shuffled_book(lease.lines, seed), now)
}
