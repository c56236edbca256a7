// A gauge's line, matched to the book's tanks and wells.
import ../entry { Gauge, WrittenReading, refusal }
import ../tank_table { Contents, Reading }
import ../units { Minutes, Time, depth_text }
import ../wells { Well }
import ./tanks { Tank, find_tank }
import ./tested_wells { find_well }

// A measurement as its own line gives it. A tank that's `same` has no barrels yet, since those
// depend on other lines. same.stet fills them in, and so makes a Measurement.
pub data WrittenMeasurement {
  at: Time,
  tanks: List<WrittenTank>,
  pumped: List<Minutes?>,  // for each well
}

pub type WrittenTank = gauged(reading: Reading, contents: Contents) | same | left_out

// Whether each tank that was gauged holds what its own table gives for its reading.
pub spec fn WrittenMeasurement.follows_tables(self, tanks: [Tank]) -> Bool {
  @tanks.size == tanks.size and every at, tank in tanks {
    if @tanks[at] is :gauged(reading, contents) { tank.tank_table.contents(reading) == contents }
  }
}

spec fn WrittenMeasurement.written_reading(self, tank: Int) -> WrittenReading? {
  match try @tanks.get(tank) {
    :gauged(reading, _) => :depths(reading)
    :same => :same
    :left_out => none
  }
}

pub fn measure(gauge: Gauge, tanks: [Tank], wells: [Well]) -> WrittenMeasurement {
  claim if succeeds { result.at == gauge.at and result.follows_tables(tanks) }

  // Each reading goes to the tank that it names, and each well's hours to that well.
  claim if succeeds {
    every name, written in gauge.readings {
      any at, tank in tanks { tank.name == name and result.written_reading(at) == written }
    }
  }

  claim if succeeds {
    every at, tank in tanks {
      result.written_reading(at) is none
        or result.written_reading(at) == gauge.readings.get(tank.name)
    }
  }

  claim if succeeds {
    result.pumped.size == wells.size and every at, well in wells {
      result.pumped[at] is none or result.pumped[at] == gauge.pumped.get(well.name)
    }
  }

  claim if succeeds {
    every name, minutes in gauge.pumped {
      any at, well in wells { well.name == name and result.pumped[at] == minutes }
    }
  }

  var entered = List<WrittenTank>.filled(tanks.size, :left_out)
  for name, written in gauge.readings {
    tank = find_tank(tanks, name)
    :depths(reading) = written else {
      entered[tank] = :same
      continue
    }

    contents = tanks[tank].tank_table.contents(reading) else fail refusal(
      "tank {name}'s table ends at {depth_text(tanks[tank].tank_table.top().depth)}"
    )

    entered[tank] = :gauged(reading, contents)
  }

  var pumped = List<Minutes?>.filled(wells.size, none)
  for name, minutes in gauge.pumped { pumped[find_well(wells, name)] = minutes }

  WrittenMeasurement { at: gauge.at, tanks: entered, pumped }
}
