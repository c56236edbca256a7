fn pumped(per_day: Volume?, hours: u8) -> Run { Run { per_day, minutes: Int(hours) * 60 } }

fn shared(production: Barrels, runs: [Run]) -> Text {
  (share(production, runs) else return "unshared").map(each => "{each}").join(" ")
}

test "shares follow the tests and the hours" {
  expect shared(10, [pumped(6, 24), pumped(3, 24), pumped(1, 24)]) == "6.00 3.00 1.00"
  expect shared(14, [pumped(6, 12), pumped(4, 24), pumped(9, 0)]) == "6.00 8.00 0.00"
}

test "an odd hundredth goes to one well" {
  expect shared(10, [pumped(5, 24), pumped(5, 24), pumped(5, 24)]) == "3.34 3.33 3.33"
}

test "oil isn't shared by guesswork" {
  expect shared(10, [pumped(6, 24), pumped(none, 24)]) == "unshared"
  expect shared(10, [pumped(6, 0), pumped(0, 24)]) == "unshared"
  expect shared(10, []) == "unshared"
  expect shared(0, [pumped(6, 0)]) == "0.00"
}

test "a run uses the latest test that was made by its end" {
  well = Well {
    name: "smith",
    tests: [
      WellTest { at: Time { minutes: 300 }, per_day: 4 },
      WellTest { at: Time { minutes: 100 }, per_day: 6 },
    ],
  }

  start = Time { minutes: 0 }
  expect well.run(start, Time { minutes: 99 }, none) == Run { per_day: none, minutes: 0 }
  expect well.run(start, Time { minutes: 99 }, 60) == Run { per_day: none, minutes: 60 }
  expect well.run(start, Time { minutes: 299 }, none) == Run { per_day: 6, minutes: 299 }
  expect well.run(start, Time { minutes: 300 }, 60) == Run { per_day: 4, minutes: 60 }
}
