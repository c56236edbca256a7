// Tells where oil went missing.
import ./book/tanks { Tank }
import ./ledger { Interval, Period }

// Lists the period's losses, and adds up the rest so that none drops out of sight.
pub fn text(record: [Interval], tanks: [Tank], period: Period) -> Text {
  listed = record.filter(each => period.has(each) and each.tanks.any(tank => tank.oil_gain < 0))
  total = record.sum(each => each.balance.unexplained_loss)
  unlisted = total - listed.sum(each => each.balance.unexplained_loss)

  var lines = ""
  lines.add(
    if total == 0 {
      "No unexplained losses.\n"
    } else {
      "Unexplained losses, {total} barrels in all:\n"
    }
  )
  for interval in listed { lines.add("  {describe(interval, tanks)}\n") }
  if unlisted > 0 {
    lines.add("  On other dates: {unlisted}, which a report of those dates lists.\n")
  }

  lines
}

fn describe(interval: Interval, tanks: [Tank]) -> Text {
  var short_tanks = List<Text>()
  for at, change in interval.tanks {
    if change.oil_gain < 0 {
      short_tanks.push("{tanks[at].name} is {-change.oil_gain} short")
    }
  }

  lost = interval.balance.unexplained_loss
  moved = interval.tanks.sum(change => max(-change.oil_gain, 0)) - lost
  ending = if moved > 0 {
    ", and {moved} of that is taken to be an error in a transfer"
  } else {
    ""
  }

  "{interval.start} to {interval.end}: {short_tanks.join(", ")}{ending}."
}
