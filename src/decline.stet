// Notices falling output and weak wells.
import ./ledger { Interval }
import ./trend { Stretch, gauge_error, week }
import ./units { Barrels, Time, hours_text, minutes_per_day }
import ./wells { Well }

const warning_drop_percent = 20
const baseline_minutes = 4 * week
const test_history_minutes = 365 * minutes_per_day

// After this long a low test is old news, so that a plugged well isn't reported forever.
const test_news_minutes = 90 * minutes_per_day

// This many large losses in a week are put down to missing tickets. More may well be a leak.
const most_missing_tickets = 2

const losses_caveat =
  "Missing tickets or a leak may account for some of that. See the unexplained losses."

// An amount for each minute, as an exact fraction. Rounding could hide a drop of just 20%.
data PerMinute { numerator: i128, denominator: i128 } where denominator > 0

// A sentence for each thing that's wrong with the output.
pub fn warnings(record: [Interval], lease_wells: [Well], now: Time) -> List<Text> {
  record.last_items(1).filter_map(unlike_the_tests)
    + falling_output(record, lease_wells)
    + lease_wells.filter_map(well => weak_test(well, now))
}

// Intervals with a large loss are left out, unless there are so many that it would hide the week.
fn falling_output(record: [Interval], lease_wells: [Well]) -> List<Text> {
  in_a_week = trend.latest(record, week).portions.size

  // If measurements are days apart, this has to look back further than a week.
  lately = record.last_items(max(in_a_week, most_missing_tickets + 1))
  if lately.count(each => not trend.shows_production(each)) > most_missing_tickets {
    as_recorded = falls(record, lease_wells)
    if not as_recorded.is_empty() { return as_recorded + [losses_caveat] }
  }

  falls(record.filter(each => trend.shows_production(each)), lease_wells)
}

// Compares the last week of these intervals with the weeks before it.
fn falls(record: [Interval], lease_wells: [Well]) -> List<Text> {
  recent = trend.last_week(record)
  baseline = trend.stretch(record, baseline_minutes, ago: recent.minutes())
  var found: List<Text?> = [falling_lease(recent, baseline)]
  for at, well in lease_wells { found.push(falling_share(recent, baseline, at, well.name)) }
  found.filter_map(warning => warning)
}

// A cut interval gives a fraction of its amount, which `Stretch.total` would round. Here the total
// is kept exact, as `scaled_total / scale`, where `scale` is the product of the cut intervals'
// lengths. Only the intervals at the two ends of a stretch can be cut, so that can't grow far.
fn average(stretch: Stretch, amount: fn(Interval) -> Int) -> PerMinute? {
  if stretch.portions.is_empty() { return none }
  var scaled_total = i128(0), scale = i128(1)
  for portion in stretch.portions {
    // This adds `inside / whole` of the interval's amount, over a common denominator.
    length = portion.interval.minutes()
    (inside, whole) = if portion.minutes == length { (1, 1) } else { (portion.minutes, length) }
    scaled_total = scaled_total * whole + scale * inside * amount(portion.interval)
    scale *= whole
  }

  PerMinute { numerator: scaled_total, denominator: scale * stretch.minutes() }
}

// Takes the amount as hundredths of a barrel, and rounds halves up.
fn PerMinute.daily_barrels(self) -> Barrels {
  Barrels.units(Int((@numerator * minutes_per_day + @denominator / 2) / @denominator))
}

// Takes the amount as minutes of pumping.
fn PerMinute.daily_hours(self) -> Text {
  hours_text(Int(@numerator * minutes_per_day / @denominator))
}

// Returns the drop in percent, if it's worth a warning.
fn drop(was: PerMinute, now: PerMinute) -> Int? {
  before = was.numerator * now.denominator
  after = now.numerator * was.denominator
  if before <= after { return none }
  percent = (before - after) * 100 / before
  if percent >= warning_drop_percent { Int(percent) } else { none }
}

fn describe_fall(recent: Stretch, baseline: Stretch, barrels: fn(Interval) -> Barrels) -> Text? {
  if baseline.minutes() < week { return none }
  was = try average(baseline, each => barrels(each).units)
  now = try average(recent, each => barrels(each).units)
  "down {try drop(was, now)}%, from {was.daily_barrels()} to {now.daily_barrels()} barrels a day"
}

fn falling_lease(recent: Stretch, baseline: Stretch) -> Text? {
  "Output is {try describe_fall(recent, baseline, each => each.balance.production)}."
}

fn falling_share(recent: Stretch, baseline: Stretch, well: Size, name: Str) -> Text? {
  now = recent.filter(each => each.shares is not none)
  was = baseline.filter(each => each.shares is not none)
  fall = try describe_fall(now, was, each => (each.shares else panic("these are shared"))[well])
  pumps = try average(now, each => each.runs[well].minutes)
  pumped = try average(was, each => each.runs[well].minutes)
  "Well {name}'s share is {fall}. "
    + "It pumps {pumps.daily_hours()} hours a day (was {pumped.daily_hours()})."
}

// Compares with the year's best test as well as the one before, so that a slow slide is noticed.
fn weak_test(well: Well, now: Time) -> Text? {
  latest = try well.latest_test(now)
  if now.minutes - latest.at.minutes > test_news_minutes { return none }
  earlier = well.tests.filter(each => each.at < latest.at)
  previous = try earlier.max_by(each => each.at.minutes)
  since = min(latest.at.minutes - test_history_minutes, previous.at.minutes)
  compared = earlier.filter(each => each.at.minutes >= since)
  best = try compared.max_by(each => each.per_day.units)
  percent = try drop(daily(best.per_day), daily(latest.per_day))
  "Well {well.name} is weak: it tested {latest.per_day} barrels a day on {latest.at.date()}, "
    + "down {percent}% from {best.per_day} on {best.at.date()}."
}

fn daily(barrels: Barrels) -> PerMinute {
  PerMinute { numerator: barrels.units, denominator: minutes_per_day }
}

// Catches a breakdown or a mistyped entry the same day, before it has moved a week's average.
fn unlike_the_tests(interval: Interval) -> Text? {
  expected = try wells.expected(interval.runs)
  made = interval.balance.production

  // A large loss leaves the production in doubt, so the wells are given credit for that oil too.
  is_sure = trend.shows_production(interval)
  credited = if is_sure { made } else { made + interval.balance.unexplained_loss }
  advice = if is_far_below(credited, expected) {
    "Check the wells, and look for a leak"
  } else if is_sure and is_far_below(expected, made) {
    "Check the entries"
  } else {
    return none
  }

  "The last interval made {made} barrels, where the tests and hours suggest {expected}. {advice}."
}

fn is_far_below(low: Barrels, high: Barrels) -> Bool { low * 2 < high and high - low > gauge_error }
