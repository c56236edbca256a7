// The whole book, with its entries checked against each other. They may be written in any order.
import ./balance { Kind, Movement }
import ./book/lines { Line, on_line, read_lines }
import ./book/tanks { Tank, find_tank, read_tanks }
import ./book/tested_wells { find_well, has_own_tests, read_wells }
import ./entry { Entry, Gauge, WrittenReading, refusal }
import ./ledger
import ./sales { Ticket }
import ./tank_table { Reading }
import ./units { Minutes, Time, Volume, depth_text, hours_text }
import ./wells { Well }

// A tank that was left out has no reading, and holds nothing. One that's `same` has its last real
// reading, and less oil than that shows if any has been taken since.
pub data Measurement {
  at: Time,
  readings: List<Reading?>,  // for each tank, as are is_repeated, oil and water
  is_repeated: List<Bool>,   // whether the reading was written as `same`
  oil: List<Volume>,
  water: List<Volume>,
  pumped: List<Minutes?>,  // for each well, since the measurement before
}

pub data Book {
  tanks: List<Tank>,
  wells: List<Well>,
  measurements: List<Measurement>,
  movements: List<Movement>,
  tickets: List<Ticket>,  // for each pickup among the movements
} where every i in 1..measurements.size { measurements[i - 1].at < measurements[i].at }

pub fn Book.latest_time(self) -> Time? {
  tested = @wells.flat_map(well => well.tests.map(each => each.at))
  (@measurements.map(each => each.at) + @movements.map(each => each.at) + tested).max()
}

// Whether the tickets have just the pickups' barrels over any span of time, and no sale is for much
// more than its ticket.
pub spec fn Book.has_sound_tickets(self) -> Bool {
  (every ticket in @tickets { ticket.is_within_gross() }) and every start: Time, end: Time {
    sales.gross_between(@tickets, start, end) == ledger.pickups_between(@movements, start, end)
  }
}

// Whether each tank's water is what its own table gives for its reading. So is its oil, or for a
// tank that's `same`, no more than that.
spec fn follows_tables(measurement: Measurement, tanks: [Tank]) -> Bool {
  measurement.readings.size == tanks.size
    and measurement.is_repeated.size == tanks.size
    and measurement.oil.size == tanks.size
    and measurement.water.size == tanks.size
    and every at, tank in tanks {
      match measurement.readings[at] {
        some(reading) => tank.tank_table.contents(reading) is some(held)
          and held.oil >= measurement.oil[at]
          and (held.oil == measurement.oil[at] or measurement.is_repeated[at])
          and held.water == measurement.water[at]
        none => measurement.oil[at] == 0 and measurement.water[at] == 0
      }
    }
}

// Whether each tank that's `same` has the reading and the water that it had before, and what the
// interval's pickups and known losses left of its oil.
spec fn Measurement.repeats(self, before: Measurement, since: [Movement]) -> Bool {
  every tank, is_repeated in @is_repeated {
    if is_repeated {
      taken = since.sum(each => each.removed_from(tank))
      before.readings.get(tank) is some(some(_))
        and @readings.get(tank) == before.readings.get(tank)
        and before.oil.get(tank) is some(had)
        and @oil.get(tank) is some(left)
        and left.units == max(had.units - taken, 0)
        and @water.get(tank) == before.water.get(tank)
    }
  }
}

pub spec fn has_its_repeats(measurements: [Measurement], movements: [Movement]) -> Bool {
  every i, measurement in measurements {
    if i == 0 {
      not measurement.is_repeated.has(true)
    } else {
      before = measurements[i - 1]
      measurement.repeats(before, ledger.during(movements, before.at, measurement.at))
    }
  }
}

// Whether both tanks of a transfer were really read at the end of its interval, if that has ended.
spec fn is_not_hidden_by_same(movement: Movement, measurements: [Measurement]) -> Bool {
  :transfer(to) = movement.kind else return true
  every i in 1..measurements.size {
    if measurements[i - 1].at.minutes < movement.at.minutes <= measurements[i].at.minutes {
      measurements[i].is_repeated.get(movement.tank) == false
        and measurements[i].is_repeated.get(to) == false
    }
  }
}

spec fn is_in_order(measurements: [Measurement]) -> Bool {
  every i in 1..measurements.size { measurements[i - 1].at.minutes < measurements[i].at.minutes }
}

// All but a transfer takes oil off the lease, and so can add its barrels to production.
spec fn fits_its_tank(movement: Movement, tanks: [Tank]) -> Bool {
  movement.kind is :transfer(_)
    or (tanks.get(movement.tank) is some(tank)
      and movement.barrels <= tank.tank_table.top().barrels)
}

// Fails with a line that's wrong. No entry is ever skipped, since the totals would then be wrong.
pub fn parse(text: Str) -> Book {
  claim if succeeds {
    every measurement in result.measurements { follows_tables(measurement, result.tanks) }
  }

  // Every entry is in the book, and only once.
  claim if succeeds and read_lines(text) returns lines {
    result.movements == movements_of(lines, result.tanks)
      and has_own_tests(result.wells, lines)
      and has_each_gauge(result.measurements, lines, result.tanks, result.wells)
  }

  claim if succeeds { has_its_repeats(result.measurements, result.movements) }

  // No transfer is hidden by a `same`, where its oil would become production.
  claim if succeeds {
    every movement in result.movements { is_not_hidden_by_same(movement, result.measurements) }
  }

  // No entry takes more oil off the lease than its tank can hold.
  claim if succeeds {
    every movement in result.movements { fits_its_tank(movement, result.tanks) }
  }

  claim if succeeds and read_lines(text) returns lines {
    has_each_ticket(result.tickets, lines) and has_own_sales(result.tickets, lines)
  }

  claim if succeeds { result.has_sound_tickets() }

  lines = read_lines(text)
  tanks = read_tanks(lines)
  wells = read_wells(lines)

  // What a `same` holds depends on the movements, which can only be checked against measurements.
  movements = read_movements(lines, tanks)
  measurements = read_measurements(lines, tanks, wells, movements)
  check_movements(lines, tanks, measurements)

  tickets = read_tickets(lines)
  prove every start: Time, end: Time {
    sales.gross_between(tickets, start, end) == ledger.pickups_between(movements, start, end)
  } by {
    tickets_are_the_pickups(lines, tanks, start, end)
  }

  Book { tanks, wells, measurements, movements, tickets }
}

spec fn Measurement.written_reading(self, tank: Int) -> WrittenReading? {
  if @is_repeated.get(tank) == true { return :same }
  reading = try @readings.get(tank)
  :depths(try reading)
}

// The measurement as its own line gives it, with nothing filled in for a `same`.
spec fn Measurement.as_written(self) -> Measurement {
  Measurement {
    ..self,
    readings: List.filled_by(@readings.size, at => if @is_repeated.get(at) == true {
      none
    } else {
      @readings[at]
    }),
    oil: List.filled_by(@oil.size, at => if @is_repeated.get(at) == true {
      Volume(0)
    } else {
      @oil[at]
    }),
    water: List.filled_by(@water.size, at => if @is_repeated.get(at) == true {
      Volume(0)
    } else {
      @water[at]
    }),
  }
}

spec fn has_each_gauge(
  measurements: [Measurement],
  lines: [Line],
  tanks: [Tank],
  wells: [Well],
) -> Bool {
  is_permutation(
    measurements.map(each => each.as_written()),
    lines.filter_map(line => measurement_of(line.entry, tanks, wells)),
  )
}

spec fn measurement_of(written: Entry, tanks: [Tank], wells: [Well]) -> Measurement? {
  :gauge(gauge) = written else return none
  some(measure(gauge, tanks, wells)) catch _ { none }
}

fn read_measurements(
  lines: [Line],
  tanks: [Tank],
  wells: [Well],
  movements: [Movement],
) -> List<Measurement> {
  claim if succeeds {
    every measurement in result { follows_tables(measurement, tanks) }
  }

  claim if succeeds { has_each_gauge(result, lines, tanks, wells) }
  claim if succeeds { has_its_repeats(result, movements) }

  var numbered = List<(Int, Measurement)>()
  for done, line in lines {
    // Without these two, the proof takes half a minute.
    invariant every (_, measurement) in numbered {
      follows_tables(measurement, tanks) and measurement.as_written() == measurement
    }

    invariant numbered.map(((_, measurement)) => measurement)
      == lines[..done].filter_map(each => measurement_of(each.entry, tanks, wells))

    :gauge(gauge) = line.entry else continue
    numbered.push((line.number, on_line(line.number, () => measure(gauge, tanks, wells))))
  }

  numbered.sort_by_int(((_, measurement)) => measurement.at.minutes)
  prove is_permutation(
    numbered.map(((_, written)) => written),
    lines.filter_map(line => measurement_of(line.entry, tanks, wells)),
  )

  measurements = fill_in_repeats(numbered, tanks, movements)
  for i in 1..measurements.size {
    (earlier_line, later_line) = (numbered[i - 1].0, numbered[i].0)
    earlier = measurements[i - 1]
    later = measurements[i]
    on_line(max(earlier_line, later_line), () => check_follows(earlier, later, tanks))
    on_line(later_line, () => check_hours(earlier, later, wells))
  }

  measurements
}

// Takes the measurements in order of time, each with the number of its line.
fn fill_in_repeats(
  numbered: [(Int, Measurement)],
  tanks: [Tank],
  movements: [Movement],
) -> List<Measurement> {
  proved require every (_, written) in numbered {
    follows_tables(written, tanks) and written.as_written() == written
  }

  proved require every i in 1..numbered.size {
    numbered[i - 1].1.at.minutes <= numbered[i].1.at.minutes
  }

  claim if succeeds {
    every measurement in result { follows_tables(measurement, tanks) }
  }

  claim if succeeds {
    result.map(each => each.as_written()) == numbered.map(((_, written)) => written)
  }

  claim if succeeds { has_its_repeats(result, movements) }

  entered = by_interval(movements, numbered.map(((_, written)) => written.at))
  var filled = List<Measurement>()
  for done, (number, written) in numbered {
    invariant filled.size == done and has_its_repeats(filled, movements)
    invariant every i, each in filled {
      follows_tables(each, tanks) and each.as_written() == numbered[i].1
    }

    measurement = on_line(number, () => with_repeats(written, filled, tanks, entered[done]))
    filled.push(measurement)
  }

  filled
}

// For each of these times, the movements since the time before.
fn by_interval(movements: [Movement], times: [Time]) -> List<List<Movement>> {
  proved require every i in 1..times.size { times[i - 1].minutes <= times[i].minutes }
  claim result.size == times.size
  claim every i in 1..times.size {
    result[i] == ledger.during(movements, times[i - 1], times[i])
  }

  var groups = List.filled(times.size, List<Movement>())
  for done, movement in movements {
    invariant groups.size == times.size and every i in 1..times.size {
      groups[i] == ledger.during(movements[..done], times[i - 1], times[i])
    }

    next = times.partition_point(time => time < movement.at)
    if next < times.size { groups[next].push(movement) }
  }

  groups
}

fn with_repeats(
  written: Measurement,
  earlier: [Measurement],
  tanks: [Tank],
  since: [Movement],
) -> Measurement {
  proved require follows_tables(written, tanks),
    every each in earlier { follows_tables(each, tanks) }
  claim if succeeds {
    follows_tables(result, tanks) and result.as_written() == written.as_written()
  }

  claim if succeeds and earlier.last() is some(before) { result.repeats(before, since) }

  // It's refused just when there's nothing to repeat.
  claim fails == any at, is_repeated in written.is_repeated {
    is_repeated and (earlier.last() is not some(before) or before.readings[at] is none)
  }

  var filled = written
  for at, tank in tanks {
    if not written.is_repeated[at] { continue }
    if earlier.last() is not some(before) or before.readings[at] is none {
      fail refusal("tank {tank.name} has no reading to repeat")
    }

    filled.readings[at] = before.readings[at]
    filled.oil[at] = max(before.oil[at] - balance.taken_from(at, since), 0)
    filled.water[at] = before.water[at]
  }

  filled
}

// A tank that's `same` is only marked here, since the line that it repeats may be further down.
fn measure(gauge: Gauge, tanks: [Tank], wells: [Well]) -> Measurement {
  claim if succeeds { result.at == gauge.at and follows_tables(result, tanks) }
  claim if succeeds { result.as_written() == result }

  // Each reading goes to the tank that it names, and each well's hours to that well.
  claim if succeeds {
    every name, written in gauge.readings {
      any at, tank in tanks { tank.name == name and result.written_reading(at) == written }
    }
  }

  claim if succeeds {
    every at, tank in tanks {
      result.written_reading(at) is none
        or result.written_reading(at) == gauge.readings.get(tank.name)
    }
  }

  claim if succeeds {
    result.pumped.size == wells.size and every at, well in wells {
      result.pumped[at] is none or result.pumped[at] == gauge.pumped.get(well.name)
    }
  }

  claim if succeeds {
    every name, minutes in gauge.pumped {
      any at, well in wells { well.name == name and result.pumped[at] == minutes }
    }
  }

  var readings = List<Reading?>.filled(tanks.size, none)
  var oil = List.filled(tanks.size, Volume(0)), water = List.filled(tanks.size, Volume(0))
  var is_repeated = List.filled(tanks.size, false)
  for name, written in gauge.readings {
    tank = find_tank(tanks, name)
    :depths(reading) = written else {
      is_repeated[tank] = true
      continue
    }

    contents = tanks[tank].tank_table.contents(reading) else fail refusal(
      "tank {name}'s table ends at {depth_text(tanks[tank].tank_table.top().depth)}"
    )

    readings[tank] = reading
    oil[tank] = contents.oil
    water[tank] = contents.water
  }

  var pumped = List<Minutes?>.filled(wells.size, none)
  for name, minutes in gauge.pumped { pumped[find_well(wells, name)] = minutes }

  Measurement { at: gauge.at, readings, is_repeated, oil, water, pumped }
}

// A tank joins and leaves the measurements with no oil in it. Otherwise forgetting it once would
// show its oil as lost, and then as produced.
fn check_follows(earlier: Measurement, later: Measurement, tanks: [Tank]) {
  if earlier.at == later.at {
    fail refusal("the tanks were already measured at {later.at}")
  }

  for (one, other) in [(earlier, later), (later, earlier)] {
    for at, tank in tanks {
      if one.oil[at] > 0 and other.readings[at] is none {
        fail refusal(
          "tank {tank.name} has oil at {one.at}, so it must be measured at {other.at} too"
        )
      }
    }
  }
}

// The spare hour allows for the night when clocks go back, and for calling 23 hours and a half 24.
fn check_hours(earlier: Measurement, later: Measurement, wells: [Well]) {
  elapsed = later.at.minutes - earlier.at.minutes
  for at, well in wells {
    if later.pumped[at] is some(minutes) and minutes > elapsed + 60 {
      fail refusal(
        "well {well.name} can't pump {hours_text(minutes)} hours in {hours_text(elapsed)}"
      )
    }
  }
}

spec fn movements_of(lines: [Line], tanks: [Tank]) -> [Movement] {
  lines.filter_map(line => movement_in(line.entry, tanks) catch _ { none })
}

// This leaves out an entry that names an unknown tank. `check_movements` refuses that, so that a
// wrong measurement is reported first, and then the first wrong movement, whatever is wrong with
// it.
fn read_movements(lines: [Line], tanks: [Tank]) -> List<Movement> {
  claim result == movements_of(lines, tanks)

  lines.filter_map(line => movement_in(line.entry, tanks) catch _ { none })
}

fn check_movements(lines: [Line], tanks: [Tank], measurements: [Measurement]) {
  // So no ticket, transfer or loss was left out.
  claim if succeeds {
    every line in lines { movement_in(line.entry, tanks) returns _ }
  }

  claim if succeeds {
    every movement in movements_of(lines, tanks) { fits_its_tank(movement, tanks) }
  }

  claim if succeeds and is_in_order(measurements) {
    every movement in movements_of(lines, tanks) { is_not_hidden_by_same(movement, measurements) }
  }

  var ticket_lines = Map<Text, Int>(), movement_lines = Map<Movement, Int>()
  for line in lines {
    on_line(line.number, () => {
      if line.entry is :ticket(_, number, _, _) {
        if ticket_lines.get(number) is some(first) {
          fail refusal("ticket {number} is already on line {first}")
        }

        ticket_lines[number] = line.number
      }

      movement = movement_in(line.entry, tanks) else return
      if movement_lines.get(movement) is some(first) {
        fail refusal("line {first} already has the same time, tank and barrels")
      }

      check_movement(movement, tanks, measurements)
      movement_lines[movement] = line.number
    })
  }
}

spec fn is_written_as(movement: Movement, written: Entry, tanks: [Tank]) -> Bool {
  if movement.tank >= tanks.size { return false }
  tank = tanks[movement.tank].name
  (at, barrels) = (movement.at, movement.barrels)
  match movement.kind {
    :pickup => written is :ticket(_, number, _, _) and written == :ticket(at, number, tank, barrels)
    :known_loss => written == :loss(at, tank, barrels)
    :transfer(to) => to < tanks.size and written == :transfer(at, tank, tanks[to].name, barrels)
  }
}

fn movement_in(written: Entry, tanks: [Tank]) -> Movement? {
  claim if succeeds {
    (result is not none)
      == (written is :ticket(_, _, _, _) | :loss(_, _, _) | :transfer(_, _, _, _))
  }

  claim if succeeds and result is some(movement) { is_written_as(movement, written, tanks) }

  match written {
    :ticket(at, _, tank, barrels) => Movement {
      at,
      tank: find_tank(tanks, tank),
      barrels,
      kind: :pickup,
    }
    :loss(at, tank, barrels) => Movement {
      at,
      tank: find_tank(tanks, tank),
      barrels,
      kind: :known_loss,
    }
    :transfer(at, from, to, barrels) => Movement {
      at,
      tank: find_tank(tanks, from),
      barrels,
      kind: :transfer(find_tank(tanks, to)),
    }
    :tank(_, _) | :well(_) | :well_test(_, _, _) | :gauge(_) | :sale(_, _) => none
  }
}

fn check_movement(movement: Movement, tanks: [Tank], measurements: [Measurement]) {
  claim if succeeds { fits_its_tank(movement, tanks) }
  claim if succeeds and is_in_order(measurements) { is_not_hidden_by_same(movement, measurements) }

  next = measurements.partition_point(measurement => measurement.at < movement.at)
  if next == 0 {
    fail refusal("the tanks weren't measured before {movement.at}")
  }

  around = measurements[next - 1..].first_items(2)
  check_is_measured(movement.tank, tanks, around)

  from = tanks[movement.tank]
  match movement.kind {
    :pickup | :known_loss => if movement.barrels > from.tank_table.top().barrels {
      fail refusal("tank {from.name} holds only {from.tank_table.top().barrels} barrels")
    }
    :transfer(to) => {
      if to == movement.tank { fail refusal("a transfer needs two different tanks") }
      check_is_measured(to, tanks, around)
      if measurements.get(next) is some(after) {
        check_is_really_read(movement.tank, tanks, after)
        check_is_really_read(to, tanks, after)
      }
    }
  }
}

fn check_is_measured(tank: Size, tanks: [Tank], measurements: [Measurement]) {
  if measurements.first_where(measurement => measurement.readings[tank] is none) is some(without) {
    fail refusal("tank {tanks[tank].name} wasn't measured at {without.at}")
  }
}

// If `same` hid either end of a transfer, the oil that moved would count as production, in that
// interval or when the tank is next read.
fn check_is_really_read(tank: Size, tanks: [Tank], after: Measurement) {
  if after.is_repeated[tank] {
    fail refusal(
      "tank {tanks[tank].name} had a transfer, so it needs its depths at {after.at}, not 'same'"
    )
  }
}

// Whether there's a ticket for each ticket's line, with its number, time and barrels.
spec fn has_each_ticket(tickets: [Ticket], lines: [Line]) -> Bool {
  tickets.map(ticket => Ticket { ..ticket, sale: none })
    == lines.filter_map(line => ticket_of(line.entry))
}

spec fn ticket_of(written: Entry) -> Ticket? {
  :ticket(at, number, _, gross) = written else return none
  Ticket { number, at, gross, sale: none }
}

// Whether each sale is on the ticket that it names, and no ticket has any other.
spec fn has_own_sales(tickets: [Ticket], lines: [Line]) -> Bool {
  (every line in lines {
    if line.entry is :sale(number, sale) {
      any ticket in tickets { ticket.number == number and ticket.sale == sale }
    }
  })
    and every ticket in tickets {
      if ticket.sale is some(sale) {
        any line in lines { line.entry == :sale(ticket.number, sale) }
      }
    }
}

fn read_tickets(lines: [Line]) -> List<Ticket> {
  claim if succeeds {
    has_each_ticket(result, lines) and has_own_sales(result, lines)
  }

  claim if succeeds {
    every ticket in result { ticket.is_within_gross() }
  }

  // So no ticket has two sales in the book.
  claim if succeeds {
    result.count(ticket => ticket.sale is not none)
      == lines.count(line => line.entry is :sale(_, _))
  }

  var tickets = List<Ticket>(), positions = Map<Text, Size>()
  for done, line in lines {
    invariant tickets == lines[..done].filter_map(each => ticket_of(each.entry))
    invariant every number, position in positions { tickets.get(position)?.number == number }

    :ticket(at, number, _, gross) = line.entry else continue
    positions[number] = tickets.size
    tickets.push(Ticket { number, at, gross, sale: none })
  }

  var sale_lines = List<Int?>.filled(tickets.size, none)
  for done, line in lines {
    invariant has_each_ticket(tickets, lines) and has_own_sales(tickets, lines[..done])
    invariant sale_lines.size == tickets.size
      and every at, ticket in tickets { (ticket.sale is none) == (sale_lines[at] is none) }
    invariant tickets.count(ticket => ticket.sale is not none)
      == lines[..done].count(each => each.entry is :sale(_, _))

    :sale(number, sale) = line.entry else continue
    on_line(line.number, () => {
      position = positions.get(number) else fail refusal("there's no ticket {number}")
      if sale_lines[position] is some(first) {
        fail refusal("ticket {number} already has a sale on line {first}")
      }

      if not sales.is_believable(sale.net, tickets[position].gross) {
        fail refusal("net is more than 5% above gross")
      }

      tickets[position].sale = sale
      sale_lines[position] = line.number
    })
  }

  tickets
}

proof fn tickets_are_the_pickups(lines: [Line], tanks: [Tank], start: Time, end: Time) {
  require every line in lines { movement_in(line.entry, tanks) returns _ }
  claim sales.gross_between(lines.filter_map(line => ticket_of(line.entry)), start, end)
    == ledger.pickups_between(movements_of(lines, tanks), start, end)

  if lines.size > 0 {
    last = lines.size - 1
    tickets_are_the_pickups(lines[..last], tanks, start, end)
  }
}
