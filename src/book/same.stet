// Works out what a tank holds when its reading is written as `same`.
import ../balance { Movement }
import ../entry { refusal }
import ../ledger
import ../tank_table { Reading }
import ../units { Time, Volume }
import ./gauges { WrittenMeasurement }
import ./lines { on_line }
import ./measurements { Measurement, follows_tables }
import ./tanks { Tank }

// Whether each tank that's `same` has the reading and the water that it had before, and what the
// interval's pickups and known losses left of its oil.
spec fn is_filled_in_from(filled: Measurement, before: Measurement, since: [Movement]) -> Bool {
  every tank, is_same in filled.is_same {
    if is_same {
      taken = since.sum(each => each.removed_from(tank))
      before.readings.get(tank) is some(some(_))
        and filled.readings.get(tank) == before.readings.get(tank)
        and before.oil.get(tank) is some(had)
        and filled.oil.get(tank) is some(left)
        and left.units == max(had.units - taken, 0)
        and filled.water.get(tank) == before.water.get(tank)
    }
  }
}

pub spec fn has_each_same_filled(measurements: [Measurement], movements: [Movement]) -> Bool {
  every i, measurement in measurements {
    if i == 0 {
      not measurement.is_same.has(true)
    } else {
      before = measurements[i - 1]
      is_filled_in_from(measurement, before, ledger.during(movements, before.at, measurement.at))
    }
  }
}

// Takes the measurements in order of time, each with the number of its line.
pub fn fill_in_same(
  numbered: [(Int, WrittenMeasurement)],
  tanks: [Tank],
  movements: [Movement],
) -> List<Measurement> {
  proved require every (_, written) in numbered { written.follows_tables(tanks) }
  proved require every i in 1..numbered.size {
    numbered[i - 1].1.at.minutes <= numbered[i].1.at.minutes
  }

  claim if succeeds {
    every measurement in result { follows_tables(measurement, tanks) }
  }

  claim if succeeds {
    result.map(each => each.as_written()) == numbered.map(((_, written)) => written)
  }

  claim if succeeds { has_each_same_filled(result, movements) }

  entered = by_interval(movements, numbered.map(((_, written)) => written.at))
  var filled = List<Measurement>()
  for done, (number, written) in numbered {
    invariant filled.size == done and has_each_same_filled(filled, movements)
    invariant every i, each in filled {
      follows_tables(each, tanks) and each.as_written() == numbered[i].1
    }

    measurement = on_line(number, () => fill_in(written, filled, tanks, entered[done]))
    filled.push(measurement)
  }

  filled
}

// For each of these times, the movements since the time before.
fn by_interval(movements: [Movement], times: [Time]) -> List<List<Movement>> {
  proved require every i in 1..times.size { times[i - 1].minutes <= times[i].minutes }
  claim result.size == times.size
  claim every i in 1..times.size {
    result[i] == ledger.during(movements, times[i - 1], times[i])
  }

  var groups = List.filled(times.size, List<Movement>())
  for done, movement in movements {
    invariant groups.size == times.size and every i in 1..times.size {
      groups[i] == ledger.during(movements[..done], times[i - 1], times[i])
    }

    next = times.partition_point(time => time < movement.at)
    if next < times.size { groups[next].push(movement) }
  }

  groups
}

fn fill_in(
  written: WrittenMeasurement,
  earlier: [Measurement],
  tanks: [Tank],
  since: [Movement],
) -> Measurement {
  proved require written.follows_tables(tanks),
    every each in earlier { follows_tables(each, tanks) }
  claim if succeeds {
    follows_tables(result, tanks) and result.as_written() == written
  }

  claim if succeeds and earlier.last() is some(before) { is_filled_in_from(result, before, since) }

  // It's refused just when a tank that's `same` has no reading before.
  claim fails == any at, tank in written.tanks {
    tank is :same and (earlier.last() is not some(before) or before.readings[at] is none)
  }

  var readings = List<Reading?>.filled(tanks.size, none)
  var oil = List.filled(tanks.size, Volume(0)), water = List.filled(tanks.size, Volume(0))
  for at, tank in written.tanks {
    match tank {
      :left_out => {}
      :gauged(reading, contents) => {
        readings[at] = reading
        oil[at] = contents.oil
        water[at] = contents.water
      }
      :same => {
        if earlier.last() is not some(before) or before.readings[at] is none {
          fail refusal("tank {tanks[at].name} has no reading to repeat")
        }

        readings[at] = before.readings[at]
        oil[at] = max(before.oil[at] - balance.taken_from(at, since), 0)
        water[at] = before.water[at]
      }
    }
  }

  is_same = written.tanks.map(tank => tank is :same)
  Measurement { at: written.at, readings, is_same, oil, water, pumped: written.pumped }
}
