// Tells where oil went missing.
import ./book { Tank }
import ./ledger { Interval, Period }

// Lists the period's losses, and adds up the rest so that none drops out of sight.
pub fn text(record: [Interval], tanks: [Tank], period: Period) -> Text {
  listed = record.filter(each => period.has(each) and each.tank_gains.any(gain => gain < 0))
  total = record.sum(each => each.balance.unexplained_loss)
  unlisted = total - listed.sum(each => each.balance.unexplained_loss)

  var lines = ""
  lines.add(
    if total == 0 {
      "No unexplained losses.\n"
    } else {
      "Unexplained losses, {total} barrels in all:\n"
    }
  )
  for interval in listed { lines.add("  {describe(interval, tanks)}\n") }
  if unlisted > 0 {
    lines.add("  On other dates: {unlisted}, which a report of those dates lists.\n")
  }

  lines
}

fn describe(interval: Interval, tanks: [Tank]) -> Text {
  var short_tanks = List<Text>()
  for at, gain in interval.tank_gains {
    if gain < 0 { short_tanks.push("{tanks[at].name} is {-gain} short") }
  }

  lost = interval.balance.unexplained_loss
  moved = interval.tank_gains.sum(gain => max(-gain, 0)) - lost
  ending = if moved > 0 {
    ", and {moved} of that is taken to be an error in a transfer"
  } else {
    ""
  }

  "{interval.start} to {interval.end}: {short_tanks.join(", ")}{ending}."
}
