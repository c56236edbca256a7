// The book's measurements, in order of time and checked against each other.
import ../balance { Movement }
import ../entry { Entry, refusal }
import ../tank_table { Contents, Reading }
import ../units { Minutes, Time, Volume, hours_text }
import ../wells { Well }
import ./gauges { WrittenMeasurement, WrittenTank, measure }
import ./lines { Line, on_line }
import ./same { fill_in_same, has_each_same_filled }
import ./tanks { Tank }

// What every tank held, with each `same` filled in. A tank that was left out has no reading, and
// holds nothing. One that's `same` has its last real reading, and less oil than that shows if any
// has been taken since.
pub data Measurement {
  at: Time,
  readings: List<Reading?>,  // for each tank, as are is_same, oil and water
  is_same: List<Bool>,       // whether the reading was written as `same`
  oil: List<Volume>,
  water: List<Volume>,
  pumped: List<Minutes?>,  // for each well, since the measurement before
}

// Whether each tank's water is what its own table gives for its reading. So is its oil, or for a
// tank that's `same`, no more than that.
pub spec fn follows_tables(measurement: Measurement, tanks: [Tank]) -> Bool {
  measurement.readings.size == tanks.size
    and measurement.is_same.size == tanks.size
    and measurement.oil.size == tanks.size
    and measurement.water.size == tanks.size
    and every at, tank in tanks {
      match measurement.readings[at] {
        some(reading) => tank.tank_table.contents(reading) is some(held)
          and held.oil >= measurement.oil[at]
          and (held.oil == measurement.oil[at] or measurement.is_same[at])
          and held.water == measurement.water[at]
        none => measurement.oil[at] == 0 and measurement.water[at] == 0
      }
    }
}

// What the measurement's line must have said.
pub spec fn Measurement.as_written(self) -> WrittenMeasurement {
  tanks = List.filled_by(@readings.size, tank => @written_tank(tank))
  WrittenMeasurement { at: @at, tanks, pumped: @pumped }
}

spec fn Measurement.written_tank(self, tank: Int) -> WrittenTank {
  if @is_same.get(tank) == true { return :same }
  (some(some(reading)), some(oil), some(water)) =
    (@readings.get(tank), @oil.get(tank), @water.get(tank)) else return :left_out
  :gauged(reading, Contents { oil, water })
}

pub spec fn has_each_gauge(
  measurements: [Measurement],
  lines: [Line],
  tanks: [Tank],
  wells: [Well],
) -> Bool {
  is_permutation(
    measurements.map(each => each.as_written()),
    lines.filter_map(line => measurement_of(line.entry, tanks, wells)),
  )
}

spec fn measurement_of(written: Entry, tanks: [Tank], wells: [Well]) -> WrittenMeasurement? {
  :gauge(gauge) = written else return none
  some(measure(gauge, tanks, wells)) catch _ { none }
}

pub fn read_measurements(
  lines: [Line],
  tanks: [Tank],
  wells: [Well],
  movements: [Movement],
) -> List<Measurement> {
  claim if succeeds {
    every measurement in result { follows_tables(measurement, tanks) }
  }

  claim if succeeds { has_each_gauge(result, lines, tanks, wells) }
  claim if succeeds { has_each_same_filled(result, movements) }

  var numbered = List<(Int, WrittenMeasurement)>()
  for done, line in lines {
    // Without these two, the proof takes half a minute.
    invariant every (_, written) in numbered { written.follows_tables(tanks) }
    invariant numbered.map(((_, written)) => written)
      == lines[..done].filter_map(each => measurement_of(each.entry, tanks, wells))

    :gauge(gauge) = line.entry else continue
    numbered.push((line.number, on_line(line.number, () => measure(gauge, tanks, wells))))
  }

  numbered.sort_by_int(((_, written)) => written.at.minutes)
  prove is_permutation(
    numbered.map(((_, written)) => written),
    lines.filter_map(line => measurement_of(line.entry, tanks, wells)),
  )

  measurements = fill_in_same(numbered, tanks, movements)
  for i in 1..measurements.size {
    (earlier_line, later_line) = (numbered[i - 1].0, numbered[i].0)
    earlier = measurements[i - 1]
    later = measurements[i]
    on_line(max(earlier_line, later_line), () => check_follows(earlier, later, tanks))
    on_line(later_line, () => check_hours(earlier, later, wells))
  }

  measurements
}

// A tank joins and leaves the measurements with no oil in it. Otherwise forgetting it once would
// show its oil as lost, and then as produced.
fn check_follows(earlier: Measurement, later: Measurement, tanks: [Tank]) {
  if earlier.at == later.at {
    fail refusal("the tanks were already measured at {later.at}")
  }

  for (one, other) in [(earlier, later), (later, earlier)] {
    for at, tank in tanks {
      if one.oil[at] > 0 and other.readings[at] is none {
        fail refusal(
          "tank {tank.name} has oil at {one.at}, so it must be measured at {other.at} too"
        )
      }
    }
  }
}

// The spare hour allows for the night when clocks go back, and for calling 23 hours and a half 24.
fn check_hours(earlier: Measurement, later: Measurement, wells: [Well]) {
  elapsed = later.at.minutes - earlier.at.minutes
  for at, well in wells {
    if later.pumped[at] is some(minutes) and minutes > elapsed + 60 {
      fail refusal(
        "well {well.name} can't pump {hours_text(minutes)} hours in {hours_text(elapsed)}"
      )
    }
  }
}
