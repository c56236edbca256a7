// What was produced and what was lost between two measurements. Tanks are known by their position,
// and a stock is the oil in each tank. The spec functions count in hundredths of a barrel.
import ./units { Barrels, Time, Volume }

part balance_proofs

pub type Kind = pickup | known_loss | transfer(to: Size)

// Oil that someone wrote down as leaving a tank.
pub data Movement { at: Time, tank: Size, barrels: Volume, kind: Kind }

pub type Balance {
  pub readonly opening: Barrels,
  pub readonly production: Barrels,
  pub readonly picked_up: Barrels,
  pub readonly known_loss: Barrels,
  pub readonly unexplained_loss: Barrels,
  pub readonly closing: Barrels,
}
  claim @opening + @production - @picked_up - @known_loss - @unexplained_loss == @closing
  claim @production >= 0 and @unexplained_loss >= 0

// What the movement took off the lease from this tank. A transfer takes nothing off the lease.
spec fn Movement.removed_from(self, tank: Int) -> Int {
  if @tank == tank and @kind is not :transfer(_) { @barrels.units } else { 0 }
}

pub fn is_in_transfer(movements: [Movement], tank: Int) -> Bool {
  claim result == any movement in movements {
    movement.kind is :transfer(to) and (movement.tank == tank or to == tank)
  }

  movements.any(each => each.kind is :transfer(to) and (each.tank == tank or to == tank))
}

pub spec fn total_of(movements: [Movement], kind: Kind) -> Int {
  movements.sum(movement => if movement.kind == kind { movement.barrels.units } else { 0 })
}

fn total(movements: [Movement], kind: Kind) -> Barrels {
  claim result.units == total_of(movements, kind)

  movements.sum(movement => if movement.kind == kind { Barrels(movement.barrels) } else { 0 })
}

// The rise in a tank, counting what was picked up or known to be lost, but no transfers.
spec fn gain_of(opening: [Volume], closing: [Volume], movements: [Movement], tank: Int) -> Int {
  if not 0 <= tank < min(opening.size, closing.size) { return 0 }
  closing[tank].units - opening[tank].units + movements.sum(each => each.removed_from(tank))
}

spec fn removed(movements: [Movement]) -> Int {
  claim result == total_of(movements, :pickup) + total_of(movements, :known_loss)

  movements.sum(movement => movement.removed_from(movement.tank))
}

fn gains(opening: [Volume], closing: [Volume], movements: [Movement]) -> List<Barrels> {
  require opening.size == closing.size, movements.all(movement => movement.tank < opening.size)
  claim result.size == opening.size
  claim every tank, gain in result { gain.units == gain_of(opening, closing, movements, tank) }
  claim result.sum().units == (closing.sum() - opening.sum()).units + removed(movements)

  var rises = List<Barrels>()
  for tank, oil in closing {
    invariant rises.size == tank and rises.sum() == closing[..tank].sum() - opening[..tank].sum()

    rises.push(oil - opening[tank])
  }

  for at, movement in movements {
    invariant every tank, rise in rises {
      rise.units == gain_of(opening, closing, movements[..at], tank)
    }

    invariant rises.sum().units == (closing.sum() - opening.sum()).units + removed(movements[..at])

    if movement.kind is not :transfer(_) { rises[movement.tank] += movement.barrels }
  }

  rises
}

// The rise in each tank if the transfers were just as written. It shows which tank is short and
// which is filling, but it has no part in the balance.
pub fn gains_as_written(
  opening: [Volume],
  closing: [Volume],
  movements: [Movement],
) -> List<Barrels> {
  var rises = gains(opening, closing, movements)
  for movement in movements {
    :transfer(to) = movement.kind else continue
    rises[movement.tank] += movement.barrels
    rises[to] -= movement.barrels
  }

  rises
}

// The gains of the tanks that stood alone.
spec fn lone_gains(opening: [Volume], closing: [Volume], movements: [Movement], tanks: Int) -> Int {
  if tanks <= 0 { return 0 }
  gain = gain_of(opening, closing, movements, tanks - 1)
  lone_gains(opening, closing, movements, tanks - 1)
    + if is_in_transfer(movements, tanks - 1) { 0 } else { max(gain, 0) }
}

// The net change of the tanks that took part in a transfer.
spec fn joined_gain(
  opening: [Volume],
  closing: [Volume],
  movements: [Movement],
  tanks: Int,
) -> Int {
  if tanks <= 0 { return 0 }
  gain = gain_of(opening, closing, movements, tanks - 1)
  joined_gain(opening, closing, movements, tanks - 1)
    + if is_in_transfer(movements, tanks - 1) { gain } else { 0 }
}

// A tank's gain is production and its shortfall is an unexplained loss. The tanks that took part in
// a transfer count as one, so that a wrong amount on the transfer can't turn into production.
pub fn settle(opening: [Volume], closing: [Volume], movements: [Movement]) -> Balance {
  require opening.size == closing.size, movements.all(movement => movement.tank < opening.size)
  claim result.opening == opening.sum() and result.closing == closing.sum()
  claim result.picked_up.units == total_of(movements, :pickup)
  claim result.known_loss.units == total_of(movements, :known_loss)
  claim result.production.units
    == lone_gains(opening, closing, movements, opening.size)
      + max(joined_gain(opening, closing, movements, opening.size), 0)

  // What's missing from one tank isn't hidden by a rise in another.
  claim every tank in 0..opening.size {
    is_in_transfer(movements, tank)
      or result.unexplained_loss.units >= -gain_of(opening, closing, movements, tank)
  }

  var production: Barrels = 0, missing: Barrels = 0, joined: Barrels = 0
  tank_gains = gains(opening, closing, movements)
  for tank, gain in tank_gains {
    invariant production >= 0 and missing >= 0
    invariant production - missing + joined == tank_gains[..tank].sum()

    // Each tank so far has gone to one of these two sums.
    invariant production.units == lone_gains(opening, closing, movements, tank)
    invariant joined.units == joined_gain(opening, closing, movements, tank)
    invariant every done in 0..tank {
      is_in_transfer(movements, done) or missing >= -tank_gains[done]
    }

    if is_in_transfer(movements, tank) {
      joined += gain
    } else if gain >= 0 {
      production += gain
    } else {
      missing -= gain
    }
  }

  Balance {
    opening: opening.sum(),
    production: production + max(joined, 0),
    picked_up: total(movements, :pickup),
    known_loss: total(movements, :known_loss),
    unexplained_loss: missing + max(-joined, 0),
    closing: closing.sum(),
  }
}

// The balance over two intervals, of which the second begins where the first ends.
pub fn Balance.followed_by(self, next: Balance) -> Balance {
  require @closing == next.opening
  claim result.opening == @opening and result.closing == next.closing
  claim result.production == @production + next.production
  claim result.picked_up == @picked_up + next.picked_up
  claim result.known_loss == @known_loss + next.known_loss

  Balance {
    opening: @opening,
    production: @production + next.production,
    picked_up: @picked_up + next.picked_up,
    known_loss: @known_loss + next.known_loss,
    unexplained_loss: @unexplained_loss + next.unexplained_loss,
    closing: next.closing,
  }
}
