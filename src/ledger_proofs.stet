// Which interval a pickup counts in.
part of ledger

spec fn during(movements: [Movement], start: Time, end: Time) -> [Movement] {
  movements.filter(each => start.minutes < each.at.minutes <= end.minutes)
}

// In hundredths of a barrel.
spec fn pickups_between(movements: [Movement], start: Time, end: Time) -> Int {
  movements.sum(each => if each.kind == :pickup and start.minutes < each.at.minutes <= end.minutes {
    each.barrels.units
  } else {
    0
  })
}

proof fn pickups_add_up(movements: [Movement], start: Time, middle: Time, end: Time) {
  require start.minutes <= middle.minutes <= end.minutes
  claim pickups_between(movements, start, end)
    == pickups_between(movements, start, middle) + pickups_between(movements, middle, end)
}

// A ticket, wherever it stands in the book, changes only the interval in which the pickup happened.
// There its barrels go to cancel an unexplained loss or to add to production.
pub proof fn late_ticket_corrects_its_interval(
  earlier: Measurement,
  later: Measurement,
  movements: [Movement],
  at: Size,
) {
  require earlier.oil.size == later.oil.size, movements.all(each => each.is_among(later.oil.size))
  require at < movements.size, movements[at].kind == :pickup

  spec ticket = movements[at]
  claim if balance_between(earlier, later, movements.without(at)) returns was {
    if balance_between(earlier, later, movements) returns now {
      if earlier.at.minutes < ticket.at.minutes <= later.at.minutes {
        now.picked_up == was.picked_up + ticket.barrels
          and now.production - now.unexplained_loss
            == was.production - was.unexplained_loss + ticket.barrels
      } else {
        now == was
      }
    }
  }
}
