// How fast the wells are flowing, and into which tanks. The family switches tanks without writing
// that down, so it has to be inferred from the measurements.
import ./ledger { Interval }
import ./trend { Rate, Stretch, faster, gauge_error, short_day, week }
import ./units { Barrels }

// Each tank's share of the flow. The flow is the last week's or the last day's, whichever is
// faster, and it goes where the last day's went, since the family switches tanks.
pub fn tank_shares(record: [Interval]) -> List<Rate>? {
  usable = record.filter(interval => trend.shows_production(interval))
  last_week = trend.last_week(usable)
  last_day = trend.latest(usable, short_day)
  flow = faster(try last_week.rate(liquid_made), try last_day.rate(liquid_made))

  // Tanks are often switched as a truck comes, so a clear flow counts even beside a missing ticket.
  newest = trend.latest(record, short_day)
  guide = if newest.total(liquid_made) > gauge_error {
    newest
  } else if last_day.total(liquid_made) > 0 {
    last_day
  } else {
    last_week
  }

  // That day may hide a switch, or have had the wells off or a wrong amount on a transfer. So a
  // tank gets no less than in the last interval with a clear flow, or the last without a transfer.
  flowing = trend.latest(record, week).filter(each => liquid_made(each) > gauge_error)
  latest = flowing.last_portion()
  surest = flowing.filter(each => not each.has_transfer()).last_portion()
  List.filled_by(record[0].tanks.size, tank => {
    least = faster(share_by(latest, flow, tank), share_by(surest, flow, tank))
    faster(share_by(guide, flow, tank), least)
  })
}

// The tank's part of the flow, if that's divided as the tanks' inflow was in this stretch.
fn share_by(guide: Stretch, flow: Rate, tank: Size) -> Rate {
  all = guide.total(each => each.tanks.sum(change => change.inflow()))
  part_of(flow, guide.total(each => each.tanks[tank].inflow()), all)
}

fn part_of(flow: Rate, inflow: Barrels, all: Barrels) -> Rate {
  claim if 0 < inflow <= all and flow.barrels >= 0 {
    result.minutes == flow.minutes
      and result.barrels.units * all.units >= flow.barrels.units * inflow.units
  }

  if inflow <= 0 { return Rate { ..flow, barrels: 0 } }
  Rate {
    ..flow,
    barrels: flow.barrels.mul_div(inflow.units, all.units, :ceiling)
      else panic("a part is no more than the whole"),
  }
}

// Water isn't production, but it fills a tank just the same.
fn liquid_made(interval: Interval) -> Barrels {
  interval.balance.production + interval.tanks.sum(tank => tank.new_water)
}
