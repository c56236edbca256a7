// The whole book, with its entries checked against each other. They may be written in any order.
import ./balance { Movement }
import ./book/lines { Line, on_line, read_lines }
import ./book/movements {
  check_movements, fits_its_tank, is_not_hidden_by_same, movements_of, read_movements,
}
import ./book/tanks { Tank, find_tank, read_tanks }
import ./book/tested_wells { find_well, has_own_tests, read_wells }
import ./book/tickets { has_each_ticket, has_own_sales, read_tickets, tickets_are_the_pickups }
import ./entry { Entry, Gauge, WrittenReading, refusal }
import ./ledger
import ./sales { Ticket }
import ./tank_table { Reading }
import ./units { Minutes, Time, Volume, depth_text, hours_text }
import ./wells { Well }

// A tank that was left out has no reading, and holds nothing. One that's `same` has its last real
// reading, and less oil than that shows if any has been taken since.
pub data Measurement {
  at: Time,
  readings: List<Reading?>,  // for each tank, as are is_repeated, oil and water
  is_repeated: List<Bool>,   // whether the reading was written as `same`
  oil: List<Volume>,
  water: List<Volume>,
  pumped: List<Minutes?>,  // for each well, since the measurement before
}

pub data Book {
  tanks: List<Tank>,
  wells: List<Well>,
  measurements: List<Measurement>,
  movements: List<Movement>,
  tickets: List<Ticket>,  // for each pickup among the movements
} where every i in 1..measurements.size { measurements[i - 1].at < measurements[i].at }

pub fn Book.latest_time(self) -> Time? {
  tested = @wells.flat_map(well => well.tests.map(each => each.at))
  (@measurements.map(each => each.at) + @movements.map(each => each.at) + tested).max()
}

// Whether the tickets have just the pickups' barrels over any span of time, and no sale is for much
// more than its ticket.
pub spec fn Book.has_sound_tickets(self) -> Bool {
  (every ticket in @tickets { ticket.is_within_gross() }) and every start: Time, end: Time {
    sales.gross_between(@tickets, start, end) == ledger.pickups_between(@movements, start, end)
  }
}

// Whether each tank's water is what its own table gives for its reading. So is its oil, or for a
// tank that's `same`, no more than that.
spec fn follows_tables(measurement: Measurement, tanks: [Tank]) -> Bool {
  measurement.readings.size == tanks.size
    and measurement.is_repeated.size == tanks.size
    and measurement.oil.size == tanks.size
    and measurement.water.size == tanks.size
    and every at, tank in tanks {
      match measurement.readings[at] {
        some(reading) => tank.tank_table.contents(reading) is some(held)
          and held.oil >= measurement.oil[at]
          and (held.oil == measurement.oil[at] or measurement.is_repeated[at])
          and held.water == measurement.water[at]
        none => measurement.oil[at] == 0 and measurement.water[at] == 0
      }
    }
}

// Whether each tank that's `same` has the reading and the water that it had before, and what the
// interval's pickups and known losses left of its oil.
spec fn Measurement.repeats(self, before: Measurement, since: [Movement]) -> Bool {
  every tank, is_repeated in @is_repeated {
    if is_repeated {
      taken = since.sum(each => each.removed_from(tank))
      before.readings.get(tank) is some(some(_))
        and @readings.get(tank) == before.readings.get(tank)
        and before.oil.get(tank) is some(had)
        and @oil.get(tank) is some(left)
        and left.units == max(had.units - taken, 0)
        and @water.get(tank) == before.water.get(tank)
    }
  }
}

pub spec fn has_its_repeats(measurements: [Measurement], movements: [Movement]) -> Bool {
  every i, measurement in measurements {
    if i == 0 {
      not measurement.is_repeated.has(true)
    } else {
      before = measurements[i - 1]
      measurement.repeats(before, ledger.during(movements, before.at, measurement.at))
    }
  }
}

// Fails with a line that's wrong. No entry is ever skipped, since the totals would then be wrong.
pub fn parse(text: Str) -> Book {
  claim if succeeds {
    every measurement in result.measurements { follows_tables(measurement, result.tanks) }
  }

  // Every entry is in the book, and only once.
  claim if succeeds and read_lines(text) returns lines {
    result.movements == movements_of(lines, result.tanks)
      and has_own_tests(result.wells, lines)
      and has_each_gauge(result.measurements, lines, result.tanks, result.wells)
  }

  claim if succeeds { has_its_repeats(result.measurements, result.movements) }

  // No transfer is hidden by a `same`, where its oil would become production.
  claim if succeeds {
    every movement in result.movements { is_not_hidden_by_same(movement, result.measurements) }
  }

  // No entry takes more oil off the lease than its tank can hold.
  claim if succeeds {
    every movement in result.movements { fits_its_tank(movement, result.tanks) }
  }

  claim if succeeds and read_lines(text) returns lines {
    has_each_ticket(result.tickets, lines) and has_own_sales(result.tickets, lines)
  }

  claim if succeeds { result.has_sound_tickets() }

  lines = read_lines(text)
  tanks = read_tanks(lines)
  wells = read_wells(lines)

  // What a `same` holds depends on the movements, which can only be checked against measurements.
  movements = read_movements(lines, tanks)
  measurements = read_measurements(lines, tanks, wells, movements)
  check_movements(lines, tanks, measurements)

  tickets = read_tickets(lines)
  prove every start: Time, end: Time {
    sales.gross_between(tickets, start, end) == ledger.pickups_between(movements, start, end)
  } by {
    tickets_are_the_pickups(lines, tanks, start, end)
  }

  Book { tanks, wells, measurements, movements, tickets }
}

spec fn Measurement.written_reading(self, tank: Int) -> WrittenReading? {
  if @is_repeated.get(tank) == true { return :same }
  reading = try @readings.get(tank)
  :depths(try reading)
}

// The measurement as its own line gives it, with nothing filled in for a `same`.
spec fn Measurement.as_written(self) -> Measurement {
  Measurement {
    ..self,
    readings: List.filled_by(@readings.size, at => if @is_repeated.get(at) == true {
      none
    } else {
      @readings[at]
    }),
    oil: List.filled_by(@oil.size, at => if @is_repeated.get(at) == true {
      Volume(0)
    } else {
      @oil[at]
    }),
    water: List.filled_by(@water.size, at => if @is_repeated.get(at) == true {
      Volume(0)
    } else {
      @water[at]
    }),
  }
}

spec fn has_each_gauge(
  measurements: [Measurement],
  lines: [Line],
  tanks: [Tank],
  wells: [Well],
) -> Bool {
  is_permutation(
    measurements.map(each => each.as_written()),
    lines.filter_map(line => measurement_of(line.entry, tanks, wells)),
  )
}

spec fn measurement_of(written: Entry, tanks: [Tank], wells: [Well]) -> Measurement? {
  :gauge(gauge) = written else return none
  some(measure(gauge, tanks, wells)) catch _ { none }
}

fn read_measurements(
  lines: [Line],
  tanks: [Tank],
  wells: [Well],
  movements: [Movement],
) -> List<Measurement> {
  claim if succeeds {
    every measurement in result { follows_tables(measurement, tanks) }
  }

  claim if succeeds { has_each_gauge(result, lines, tanks, wells) }
  claim if succeeds { has_its_repeats(result, movements) }

  var numbered = List<(Int, Measurement)>()
  for done, line in lines {
    // Without these two, the proof takes half a minute.
    invariant every (_, measurement) in numbered {
      follows_tables(measurement, tanks) and measurement.as_written() == measurement
    }

    invariant numbered.map(((_, measurement)) => measurement)
      == lines[..done].filter_map(each => measurement_of(each.entry, tanks, wells))

    :gauge(gauge) = line.entry else continue
    numbered.push((line.number, on_line(line.number, () => measure(gauge, tanks, wells))))
  }

  numbered.sort_by_int(((_, measurement)) => measurement.at.minutes)
  prove is_permutation(
    numbered.map(((_, written)) => written),
    lines.filter_map(line => measurement_of(line.entry, tanks, wells)),
  )

  measurements = fill_in_repeats(numbered, tanks, movements)
  for i in 1..measurements.size {
    (earlier_line, later_line) = (numbered[i - 1].0, numbered[i].0)
    earlier = measurements[i - 1]
    later = measurements[i]
    on_line(max(earlier_line, later_line), () => check_follows(earlier, later, tanks))
    on_line(later_line, () => check_hours(earlier, later, wells))
  }

  measurements
}

// Takes the measurements in order of time, each with the number of its line.
fn fill_in_repeats(
  numbered: [(Int, Measurement)],
  tanks: [Tank],
  movements: [Movement],
) -> List<Measurement> {
  proved require every (_, written) in numbered {
    follows_tables(written, tanks) and written.as_written() == written
  }

  proved require every i in 1..numbered.size {
    numbered[i - 1].1.at.minutes <= numbered[i].1.at.minutes
  }

  claim if succeeds {
    every measurement in result { follows_tables(measurement, tanks) }
  }

  claim if succeeds {
    result.map(each => each.as_written()) == numbered.map(((_, written)) => written)
  }

  claim if succeeds { has_its_repeats(result, movements) }

  entered = by_interval(movements, numbered.map(((_, written)) => written.at))
  var filled = List<Measurement>()
  for done, (number, written) in numbered {
    invariant filled.size == done and has_its_repeats(filled, movements)
    invariant every i, each in filled {
      follows_tables(each, tanks) and each.as_written() == numbered[i].1
    }

    measurement = on_line(number, () => with_repeats(written, filled, tanks, entered[done]))
    filled.push(measurement)
  }

  filled
}

// For each of these times, the movements since the time before.
fn by_interval(movements: [Movement], times: [Time]) -> List<List<Movement>> {
  proved require every i in 1..times.size { times[i - 1].minutes <= times[i].minutes }
  claim result.size == times.size
  claim every i in 1..times.size {
    result[i] == ledger.during(movements, times[i - 1], times[i])
  }

  var groups = List.filled(times.size, List<Movement>())
  for done, movement in movements {
    invariant groups.size == times.size and every i in 1..times.size {
      groups[i] == ledger.during(movements[..done], times[i - 1], times[i])
    }

    next = times.partition_point(time => time < movement.at)
    if next < times.size { groups[next].push(movement) }
  }

  groups
}

fn with_repeats(
  written: Measurement,
  earlier: [Measurement],
  tanks: [Tank],
  since: [Movement],
) -> Measurement {
  proved require follows_tables(written, tanks),
    every each in earlier { follows_tables(each, tanks) }
  claim if succeeds {
    follows_tables(result, tanks) and result.as_written() == written.as_written()
  }

  claim if succeeds and earlier.last() is some(before) { result.repeats(before, since) }

  // It's refused just when there's nothing to repeat.
  claim fails == any at, is_repeated in written.is_repeated {
    is_repeated and (earlier.last() is not some(before) or before.readings[at] is none)
  }

  var filled = written
  for at, tank in tanks {
    if not written.is_repeated[at] { continue }
    if earlier.last() is not some(before) or before.readings[at] is none {
      fail refusal("tank {tank.name} has no reading to repeat")
    }

    filled.readings[at] = before.readings[at]
    filled.oil[at] = max(before.oil[at] - balance.taken_from(at, since), 0)
    filled.water[at] = before.water[at]
  }

  filled
}

// A tank that's `same` is only marked here, since the line that it repeats may be further down.
fn measure(gauge: Gauge, tanks: [Tank], wells: [Well]) -> Measurement {
  claim if succeeds { result.at == gauge.at and follows_tables(result, tanks) }
  claim if succeeds { result.as_written() == result }

  // Each reading goes to the tank that it names, and each well's hours to that well.
  claim if succeeds {
    every name, written in gauge.readings {
      any at, tank in tanks { tank.name == name and result.written_reading(at) == written }
    }
  }

  claim if succeeds {
    every at, tank in tanks {
      result.written_reading(at) is none
        or result.written_reading(at) == gauge.readings.get(tank.name)
    }
  }

  claim if succeeds {
    result.pumped.size == wells.size and every at, well in wells {
      result.pumped[at] is none or result.pumped[at] == gauge.pumped.get(well.name)
    }
  }

  claim if succeeds {
    every name, minutes in gauge.pumped {
      any at, well in wells { well.name == name and result.pumped[at] == minutes }
    }
  }

  var readings = List<Reading?>.filled(tanks.size, none)
  var oil = List.filled(tanks.size, Volume(0)), water = List.filled(tanks.size, Volume(0))
  var is_repeated = List.filled(tanks.size, false)
  for name, written in gauge.readings {
    tank = find_tank(tanks, name)
    :depths(reading) = written else {
      is_repeated[tank] = true
      continue
    }

    contents = tanks[tank].tank_table.contents(reading) else fail refusal(
      "tank {name}'s table ends at {depth_text(tanks[tank].tank_table.top().depth)}"
    )

    readings[tank] = reading
    oil[tank] = contents.oil
    water[tank] = contents.water
  }

  var pumped = List<Minutes?>.filled(wells.size, none)
  for name, minutes in gauge.pumped { pumped[find_well(wells, name)] = minutes }

  Measurement { at: gauge.at, readings, is_repeated, oil, water, pumped }
}

// A tank joins and leaves the measurements with no oil in it. Otherwise forgetting it once would
// show its oil as lost, and then as produced.
fn check_follows(earlier: Measurement, later: Measurement, tanks: [Tank]) {
  if earlier.at == later.at {
    fail refusal("the tanks were already measured at {later.at}")
  }

  for (one, other) in [(earlier, later), (later, earlier)] {
    for at, tank in tanks {
      if one.oil[at] > 0 and other.readings[at] is none {
        fail refusal(
          "tank {tank.name} has oil at {one.at}, so it must be measured at {other.at} too"
        )
      }
    }
  }
}

// The spare hour allows for the night when clocks go back, and for calling 23 hours and a half 24.
fn check_hours(earlier: Measurement, later: Measurement, wells: [Well]) {
  elapsed = later.at.minutes - earlier.at.minutes
  for at, well in wells {
    if later.pumped[at] is some(minutes) and minutes > elapsed + 60 {
      fail refusal(
        "well {well.name} can't pump {hours_text(minutes)} hours in {hours_text(elapsed)}"
      )
    }
  }
}
