// The wells flow into the same tanks, so what each one made has to be worked out from its tests.
import ./units { Barrels, Minutes, Time, Volume, minutes_per_day }

// `per_day` is the oil that the well makes in 24 hours of pumping.
pub data WellTest { at: Time, per_day: Volume }

pub data Well { name: Text, tests: List<WellTest> }

// What a well did in one interval. `per_day` is from its latest test, if it had one by then.
pub data Run { per_day: Volume?, minutes: Minutes }

pub fn Well.latest_test(self, by: Time) -> WellTest? {
  claim (result is none) == @tests.all(each => each.at.minutes > by.minutes)
  claim if result is some(latest) {
    @tests.has(latest)
      and latest.at.minutes <= by.minutes
      and @tests.all(each => each.at.minutes <= latest.at.minutes or each.at.minutes > by.minutes)
  }

  @tests.filter(each => each.at <= by).max_by(each => each.at.minutes)
}

// Whether the run has this well's latest test by `end`, and its hours. Unless those were given, a
// well pumps all the time, from the interval of its first test on.
pub spec fn Well.has_run(self, run: Run, start: Time, end: Time, given: Minutes?) -> Bool {
  match run.per_day {
    none => run.minutes == (given else 0) and @tests.all(each => each.at.minutes > end.minutes)
    some(per_day) => (if given is some(minutes) {
      run.minutes == minutes
    } else {
      run.minutes == end.minutes - start.minutes
    })
      and any latest in @tests {
        latest.per_day == per_day
          and latest.at.minutes <= end.minutes
          and not @tests.any(each => latest.at.minutes < each.at.minutes <= end.minutes)
      }
  }
}

pub fn Well.run(self, start: Time, end: Time, given: Minutes?) -> Run {
  claim @has_run(result, start, end, given)

  latest = @latest_test(end) else return Run { per_day: none, minutes: given else 0 }
  Run { per_day: latest.per_day, minutes: given else end.minutes - start.minutes }
}

fn Run.weight(self) -> Int { (@per_day else 0).units * @minutes }

fn Run.is_untested(self) -> Bool { @minutes > 0 and @per_day is none }

// What the wells should have made, or none if that takes a test that isn't there.
pub fn expected(runs: [Run]) -> Barrels? {
  if runs.all(run => run.per_day is none) or runs.any(run => run.is_untested()) { return none }
  runs.sum(run => Barrels.units(run.weight()).div(minutes_per_day, :half_up))
}

spec fn Run.exact_weight(self) -> Int { (@per_day else 0).units * @minutes }

// Whether production can't be shared, because a well pumped with no test, or because no well could
// have made any oil.
pub spec fn is_unshareable(production: Barrels, runs: [Run]) -> Bool {
  production > 0
    and (runs.sum(run => run.exact_weight()) == 0
      or runs.any(run => run.minutes > 0 and run.per_day is none))
}

// Whether the shares add up, and each is within a hundredth of a barrel of its exact share by test
// and hours. No well is charged for oil, and one that didn't pump gets none.
pub spec fn is_fair(shares: [Barrels], production: Barrels, runs: [Run]) -> Bool {
  whole = runs.sum(run => run.exact_weight())
  shares.size == runs.size and shares.sum() == production and every i, run in runs {
    shares[i] >= 0
      and (run.minutes > 0 or shares[i] == 0)
      and (whole == 0
        or -whole < shares[i].units * whole - production.units * run.exact_weight() < whole)
  }
}

// Shares production in proportion to each well's test times its hours.
pub fn share(production: Barrels, runs: [Run]) -> List<Barrels>? {
  require production >= 0
  claim (result is none) == is_unshareable(production, runs)
  claim if result is some(shares) { is_fair(shares, production, runs) }

  if production == 0 { return List.filled(runs.size, Barrels(0)) }
  if runs.any(run => run.is_untested()) { return none }
  production.split_by_weights(runs.map(run => run.weight()))
}
