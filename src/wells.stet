// The wells flow into the same tanks, so what each one made has to be worked out from its tests.
import ./units { Barrels, Minutes, Time, Volume, minutes_per_day }

// `per_day` is the oil that the well makes in 24 hours of pumping.
pub data WellTest { at: Time, per_day: Volume }

pub data Well { name: Text, tests: List<WellTest> }

// What a well did in one interval. `per_day` is from its latest test, if it had one by then.
pub data Run { per_day: Volume?, minutes: Minutes }

pub fn Well.latest_test(self, by: Time) -> WellTest? {
  claim (result is none) == @tests.all(each => each.at.minutes > by.minutes)
  claim if result is some(latest) {
    @tests.has(latest)
      and latest.at.minutes <= by.minutes
      and @tests.all(each => each.at.minutes <= latest.at.minutes or each.at.minutes > by.minutes)
  }

  @tests.filter(each => each.at <= by).max_by(each => each.at.minutes)
}

// Unless its hours were given, a well pumps all the time, from the interval of its first test on.
pub fn Well.run(self, start: Time, end: Time, given: Minutes?) -> Run {
  latest = @latest_test(end) else return Run { per_day: none, minutes: given else 0 }
  Run { per_day: latest.per_day, minutes: given else end.minutes - start.minutes }
}

fn Run.weight(self) -> Int { (@per_day else 0).units * @minutes }

fn Run.is_untested(self) -> Bool { @minutes > 0 and @per_day is none }

// What the wells should have made, or none if that takes a test that isn't there.
pub fn expected(runs: [Run]) -> Barrels? {
  if runs.all(run => run.per_day is none) or runs.any(run => run.is_untested()) { return none }
  runs.sum(run => Barrels.units(run.weight()).div(minutes_per_day, :half_up))
}

// Shares production in proportion to each well's test times its hours. Returns none if that can't
// be done, because a well pumped with no test, or because no well could have made any oil.
pub fn share(production: Barrels, runs: [Run]) -> List<Barrels>? {
  require production >= 0
  spec whole = runs.sum(run => run.weight())
  claim (result is none)
    == (production > 0 and (whole == 0 or runs.any(run => run.minutes > 0 and run.per_day is none)))
  claim if result is some(shares) { shares.size == runs.size and shares.sum() == production }

  // Each share is within a hundredth of a barrel of the exact one.
  claim if result is some(shares) and whole > 0 {
    every i, run in runs {
      -whole
        < shares[i].units * whole - production.units * (run.per_day else 0).units * run.minutes
        < whole
    }
  }

  // No well is charged for oil, and one that didn't pump gets none.
  claim if result is some(shares) {
    every i, run in runs { shares[i] >= 0 and (run.minutes > 0 or shares[i] == 0) }
  }

  if production == 0 { return List.filled(runs.size, Barrels(0)) }
  if runs.any(run => run.is_untested()) { return none }
  production.split_by_weights(runs.map(run => run.weight()))
}
