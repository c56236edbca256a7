// Notices falling output and weak wells.
import ./ledger { Interval }
import ./trend { Rate, gauge_error, week }
import ./units { Barrels, Time, hours_text, minutes_per_day }
import ./wells { Well }

const warning_drop_percent = 20
const baseline_minutes = 4 * week
const test_history_minutes = 365 * minutes_per_day

// After this long a low test is old news, so that a plugged well isn't reported forever.
const test_news_minutes = 90 * minutes_per_day

// This many large losses in a week are put down to missing tickets. More may well be a leak.
const most_missing_tickets = 2

const losses_caveat =
  "Missing tickets or a leak may account for some of that. See the unexplained losses."

// A sentence for each thing that's wrong with the output.
pub fn warnings(record: [Interval], lease_wells: [Well], now: Time) -> List<Text> {
  record.last_items(1).filter_map(unlike_the_tests)
    + falling_output(record, lease_wells)
    + lease_wells.filter_map(well => weak_test(well, now))
}

// Intervals with a large loss are left out, unless there are so many that it would hide the week.
fn falling_output(record: [Interval], lease_wells: [Well]) -> List<Text> {
  // If measurements are days apart, this has to look back further than a week.
  lately = record.last_items(max(trend.latest(record, week).size, most_missing_tickets + 1))
  if lately.count(each => not trend.shows_production(each)) > most_missing_tickets {
    as_recorded = falls(record, lease_wells)
    if not as_recorded.is_empty() { return as_recorded + [losses_caveat] }
  }

  falls(record.filter(each => trend.shows_production(each)), lease_wells)
}

// Compares the last week of these intervals with the weeks before it.
fn falls(record: [Interval], lease_wells: [Well]) -> List<Text> {
  recent = trend.latest(record, week)
  baseline = trend.latest(record[..record.size - recent.size], baseline_minutes)
  var found: List<Text?> = [falling_lease(recent, baseline)]
  for at, well in lease_wells { found.push(falling_share(recent, baseline, at, well.name)) }
  found.filter_map(warning => warning)
}

// Returns the drop in percent, if it's worth a warning.
fn drop(was: Rate, now: Rate) -> Int? {
  before = i128(was.barrels.units) * now.minutes
  after = i128(now.barrels.units) * was.minutes
  if before <= 0 { return none }
  percent = (before - after) * 100 / before
  if percent >= warning_drop_percent { Int(percent) } else { none }
}

fn describe_fall(
  recent: [Interval],
  baseline: [Interval],
  barrels: fn(Interval) -> Barrels,
) -> Text? {
  if trend.length(baseline) < week { return none }
  was = try trend.rate(baseline, barrels)
  now = try trend.rate(recent, barrels)
  "down {try drop(was, now)}%, from {was.per_day()} to {now.per_day()} barrels a day"
}

fn falling_lease(recent: [Interval], baseline: [Interval]) -> Text? {
  "Output is {try describe_fall(recent, baseline, each => each.balance.production)}."
}

fn falling_share(recent: [Interval], baseline: [Interval], well: Size, name: Str) -> Text? {
  now = recent.filter(each => each.shares is not none)
  was = baseline.filter(each => each.shares is not none)
  fall = try describe_fall(now, was, each => (each.shares else panic("these are shared"))[well])
  "Well {name}'s share is {fall}. It pumps {daily_hours(now, well)} hours a day (was {daily_hours(was, well)})."
}

fn daily_hours(record: [Interval], well: Size) -> Text {
  hours_text(record.sum(each => each.runs[well].minutes) * minutes_per_day / trend.length(record))
}

// Compares with the year's best test as well as the one before, so that a slow slide is noticed.
fn weak_test(well: Well, now: Time) -> Text? {
  latest = try well.latest_test(now)
  if now.minutes - latest.at.minutes > test_news_minutes { return none }
  earlier = well.tests.filter(each => each.at < latest.at)
  previous = try earlier.max_by(each => each.at.minutes)
  since = min(latest.at.minutes - test_history_minutes, previous.at.minutes)
  compared = earlier.filter(each => each.at.minutes >= since)
  best = try compared.max_by(each => each.per_day.units)
  percent = try drop(daily(best.per_day), daily(latest.per_day))
  "Well {well.name} is weak: it tested {latest.per_day} barrels a day on {latest.at.date()}, "
    + "down {percent}% from {best.per_day} on {best.at.date()}."
}

fn daily(barrels: Barrels) -> Rate { Rate { barrels, minutes: minutes_per_day } }

// Catches a breakdown or a mistyped entry the same day, before it has moved a week's average.
fn unlike_the_tests(interval: Interval) -> Text? {
  if not trend.shows_production(interval) { return none }
  expected = try wells.expected(interval.runs)
  made = interval.balance.production
  if (made - expected).abs() <= gauge_error or (made * 2 >= expected and made <= expected * 2) {
    return none
  }

  advice = if made < expected {
    "Check the wells, and look for a leak"
  } else {
    "Check the entries"
  }

  "The last interval made {made} barrels, where the tests and hours suggest {expected}. {advice}."
}
