// One line of the book, read by itself. book.stet checks the lines against each other.
import ./sales { Sale }
import ./tank_table { Reading, Row, TankTable }
import ./units { Depth, Minutes, Price, Time, Volume }

pub type Entry =
  | tank(name: Text, tank_table: TankTable)
  | well(name: Text)
  | well_test(at: Time, well: Text, per_day: Volume)
  | gauge(Gauge)
  | ticket(at: Time, number: Text, tank: Text, barrels: Volume)
  | sale(number: Text, sale: Sale)
  | transfer(at: Time, from: Text, to: Text, barrels: Volume)
  | loss(at: Time, tank: Text, barrels: Volume)

// One visit to the tanks, with how long the wells have pumped since the one before.
pub data Gauge { at: Time, readings: Map<Text, WrittenReading>, pumped: Map<Text, Minutes> }

// `same` stands for the tank's reading at the measurement just before.
pub type WrittenReading = depths(Reading) | same

// Why an entry can't go in the book, in words for the person who wrote it.
pub data Refusal { reason: Text }

pub fn refusal(take reason: Text) -> Refusal { Refusal { reason } }

pub fn Entry.time(self) -> Time? {
  match self {
    :tank(_, _) | :well(_) | :sale(_, _) => none
    :gauge(visit) => visit.at
    :well_test(at, _, _) | :ticket(at, _, _, _) | :transfer(at, _, _, _) | :loss(at, _, _) => at
  }
}

table usage(kind: Str) -> Str? {
  "tank"     => "tank NAME DEPTH=BARRELS..."
  "well"     => "well NAME"
  "test"     => "test TIME WELL BARRELS"
  "gauge"    => "gauge TIME TANK=DEPTH,WATER... [hours WELL=HOURS...]"
  "ticket"   => "ticket TIME NUMBER TANK BARRELS"
  "sale"     => "sale NUMBER BUYER NET PRICE"
  "transfer" => "transfer TIME FROM TO BARRELS"
  "loss"     => "loss TIME TANK BARRELS"
  else       => none
}

pub fn parse(words: [Str]) -> Entry {
  require not words.is_empty()

  match words {
    ["tank", tank, _, ..] => :tank(name(tank), table_of(words[2..]))
    ["well", well] => :well(name(well))
    ["test", at, well, amount] => :well_test(time(at), name(well), barrels(amount))
    ["gauge", at, first, ..] if first != "hours" => :gauge(gauge(time(at), words[2..]))
    ["ticket", at, number, tank, amount] =>
      :ticket(time(at), name(number), name(tank), barrels(amount))
    ["sale", number, buyer, net, per_barrel] =>
      :sale(name(number), Sale { buyer: name(buyer), net: barrels(net), price: price(per_barrel) })
    ["transfer", at, from, to, amount] => :transfer(time(at), name(from), name(to), barrels(amount))
    ["loss", at, tank, amount] => :loss(time(at), name(tank), barrels(amount))
    else => {
      expected = usage(words[0]) else fail refusal("'{words[0]}' isn't a kind of entry")
      fail refusal("expected {expected}")
    }
  }
}

fn table_of(words: [Str]) -> TankTable {
  rows = words.map(word => {
    (row_depth, some(row_barrels)) =
      word.cut('=') else fail refusal("'{word}' isn't a row of a table, such as 15ft=210")

    Row { depth: depth(row_depth), barrels: barrels(row_barrels) }
  })

  TankTable.of(rows) else fail refusal("a table's depths and barrels must both rise from 0in=0")
}

fn gauge(at: Time, words: [Str]) -> Gauge {
  var readings = Map<Text, WrittenReading>(), pumped = Map<Text, Minutes>(), is_hours = false
  for word in words {
    if word == "hours" {
      is_hours = true
    } else if is_hours {
      (well, minutes) = well_hours(word)
      if pumped.has(well) { fail refusal("well {well} has its hours twice") }
      pumped[well] = minutes
    } else {
      (tank, reading) = tank_reading(word)
      if readings.has(tank) { fail refusal("tank {tank} is measured twice") }
      readings[tank] = reading
    }
  }

  Gauge { at, readings, pumped }
}

fn well_hours(word: Str) -> (Text, Minutes) {
  (well, hours) = word.cut('=')
  minutes = units.parse_hours(hours else "")
    else fail refusal("'{word}' isn't a well's hours, such as smith=12.5")
  (name(well), minutes)
}

// The water has no default, since water that was left out would count as oil.
fn tank_reading(word: Str) -> (Text, WrittenReading) {
  (tank, depths) = word.cut('=')
  if depths == "same" { return (name(tank), :same) }
  (liquid, some(water)) = (depths else "").cut(',')
    else fail refusal("'{word}' isn't a tank's depth and bottom water, such as north=5ft3in,4in")

  if depth(water) > depth(liquid) { fail refusal("the water in '{word}' is above the liquid") }
  (name(tank), :depths(Reading { depth: depth(liquid), water_depth: depth(water) }))
}

// Capitals are ignored, so that ticket A17 can't be entered again as a17.
fn name(word: Str) -> Text {
  if word.is_empty() or not word.bytes.all(c => c.is_letter() or c.is_digit() or c is '-' | '_') {
    fail refusal("'{word}' isn't a name, which has only letters, digits, - and _")
  }

  word.lower_ascii()
}

fn time(word: Str) -> Time {
  Time.parse(word) else fail refusal("'{word}' isn't a time, such as 2027-01-05T07:30")
}

fn depth(word: Str) -> Depth {
  units.parse_depth(word)
    else fail refusal("'{word}' isn't a depth, such as 4in, 5ft3.25in or 5ft3-1/4in")
}

fn barrels(word: Str) -> Volume {
  units.parse_volume(word) else fail refusal("'{word}' isn't a number of barrels, such as 160.25")
}

fn price(word: Str) -> Price {
  units.parse_price(word)
    else fail refusal("'{word}' isn't a price from 0 to 1000, such as 70.25 or 69.1275")
}
