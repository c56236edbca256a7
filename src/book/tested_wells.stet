// The book's wells, each with its tests.
import ../entry { Entry, refusal }
import ../wells { Well, WellTest }
import ./lines { BadLine, Line, on_line }

pub spec fn has_own_tests(wells: [Well], lines: [Line]) -> Bool {
  every well in wells {
    well.tests == lines.filter_map(line => test_of(line.entry, well.name))
  }
}

spec fn test_of(written: Entry, well: Str) -> WellTest? {
  if written is :well_test(at, name, per_day) and name == well {
    WellTest { at, per_day }
  } else {
    none
  }
}

pub fn read_wells(lines: [Line]) -> List<Well> {
  // A well has all of its own tests, and no other well's.
  claim if succeeds { has_own_tests(result, lines) }

  var wells = List<Well>()
  for line in lines {
    invariant every i, well in wells {
      well.tests.is_empty() and every j in 0..i { wells[j].name != well.name }
    }

    :well(name) = line.entry else continue
    if wells.any(well => well.name == name) {
      fail BadLine { number: line.number, reason: "there's already a well named {name}" }
    }

    wells.push(Well { name, tests: [] })
  }

  for done, line in lines {
    invariant has_own_tests(wells, lines[..done])

    :well_test(at, name, per_day) = line.entry else continue
    on_line(line.number, () => {
      index = find_well(wells, name)
      edit tests = wells[index].tests
      if tests.any(each => each.at == at) { fail refusal("well {name} was already tested at {at}") }
      tests.push(WellTest { at, per_day })
    })
  }

  wells
}

pub fn find_well(wells: [Well], name: Str) -> Size {
  wells.find_where(well => well.name == name) else fail refusal("there's no well named {name}")
}
