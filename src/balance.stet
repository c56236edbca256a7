// What was produced and what was lost between two measurements. Tanks are known by their position,
// and a stock is the oil in each tank. The spec functions count in hundredths of a barrel.
import ./units { Barrels, Time, Volume }

part balance_proofs

pub type Kind = pickup | known_loss | transfer(to: Size)

// Oil that someone wrote down as leaving a tank.
pub data Movement { at: Time, tank: Size, barrels: Volume, kind: Kind }

pub type Balance {
  pub readonly opening: Barrels,
  pub readonly production: Barrels,
  pub readonly picked_up: Barrels,
  pub readonly known_loss: Barrels,
  pub readonly unexplained_loss: Barrels,
  pub readonly closing: Barrels,
}
  claim @opening + @production - @picked_up - @known_loss - @unexplained_loss == @closing
  claim @production >= 0 and @unexplained_loss >= 0
  claim @opening >= 0 and @picked_up >= 0 and @known_loss >= 0 and @closing >= 0

// What the movement took off the lease from this tank. A transfer takes nothing off the lease.
pub spec fn Movement.removed_from(self, tank: Int) -> Int {
  if @tank == tank and @kind is not :transfer(_) { @barrels.units } else { 0 }
}

pub fn Movement.is_among(self, tanks: Size) -> Bool {
  @tank < tanks and (@kind is not :transfer(to) or to < tanks)
}

pub spec fn total_of(movements: [Movement], kind: Kind) -> Int {
  movements.sum(movement => if movement.kind == kind { movement.barrels.units } else { 0 })
}

fn total(movements: [Movement], kind: Kind) -> Barrels {
  claim result.units == total_of(movements, kind)

  movements.sum(movement => if movement.kind == kind { Barrels(movement.barrels) } else { 0 })
}

// The tank's pickups and known losses.
pub fn taken_from(tank: Size, movements: [Movement]) -> Barrels {
  claim result.units == movements.sum(each => each.removed_from(tank))

  movements
    .filter(each => each.tank == tank and each.kind is not :transfer(_))
    .sum(each => Barrels(each.barrels))
}

// The rise in a tank, counting what was picked up or known to be lost, but no transfers.
pub spec fn gain_of(opening: [Volume], closing: [Volume], movements: [Movement], tank: Int) -> Int {
  if not 0 <= tank < min(opening.size, closing.size) { return 0 }
  closing[tank].units - opening[tank].units + movements.sum(each => each.removed_from(tank))
}

spec fn removed(movements: [Movement]) -> Int {
  claim result == total_of(movements, :pickup) + total_of(movements, :known_loss)

  movements.sum(movement => movement.removed_from(movement.tank))
}

pub fn gains(opening: [Volume], closing: [Volume], movements: [Movement]) -> List<Barrels> {
  require opening.size == closing.size, movements.all(movement => movement.tank < opening.size)
  claim result.size == opening.size
  claim every tank, gain in result { gain.units == gain_of(opening, closing, movements, tank) }
  claim result.sum().units == (closing.sum() - opening.sum()).units + removed(movements)

  var rises = List<Barrels>()
  for tank, oil in closing {
    invariant rises.size == tank and rises.sum() == closing[..tank].sum() - opening[..tank].sum()

    rises.push(oil - opening[tank])
  }

  for at, movement in movements {
    invariant every tank, rise in rises {
      rise.units == gain_of(opening, closing, movements[..at], tank)
    }

    invariant rises.sum().units == (closing.sum() - opening.sum()).units + removed(movements[..at])

    if movement.kind is not :transfer(_) { rises[movement.tank] += movement.barrels }
  }

  rises
}

// What the movement added to this tank, if it's a transfer.
spec fn Movement.moved_into(self, tank: Int) -> Int {
  :transfer(to) = @kind else return 0
  (if to == tank { @barrels.units } else { 0 }) - (if @tank == tank { @barrels.units } else { 0 })
}

pub spec fn written_gain_of(
  opening: [Volume],
  closing: [Volume],
  movements: [Movement],
  tank: Int,
) -> Int {
  gain_of(opening, closing, movements, tank) - movements.sum(each => each.moved_into(tank))
}

// The rise in each tank if the transfers were just as written. It shows which tank is short and
// which is filling, but it has no part in the balance.
pub fn gains_as_written(
  opening: [Volume],
  closing: [Volume],
  movements: [Movement],
) -> List<Barrels> {
  require opening.size == closing.size, movements.all(movement => movement.is_among(opening.size))
  claim result.size == opening.size
  claim every tank, gain in result {
    gain.units == written_gain_of(opening, closing, movements, tank)
  }

  var rises = gains(opening, closing, movements)
  for at, movement in movements {
    invariant every tank, rise in rises {
      rise.units
        == gain_of(opening, closing, movements, tank)
          - movements[..at].sum(each => each.moved_into(tank))
    }

    :transfer(to) = movement.kind else continue
    rises[movement.tank] += movement.barrels
    rises[to] -= movement.barrels
  }

  rises
}

// Whether no transfer went between a tank that's chosen and one that isn't.
spec fn stands_apart(chosen: [Bool], movements: [Movement]) -> Bool {
  every movement in movements {
    if movement.kind is :transfer(to) { chosen.get(movement.tank) == chosen.get(to) }
  }
}

// The rise in the chosen tanks together. `chosen` has a Bool for each tank.
spec fn gain_in(
  chosen: [Bool],
  opening: [Volume],
  closing: [Volume],
  movements: [Movement],
) -> Int {
  is_chosen = chosen.last() else return 0
  tank = chosen.size - 1
  gain_in(chosen[..tank], opening, closing, movements)
    + if is_chosen { gain_of(opening, closing, movements, tank) } else { 0 }
}

// Tanks are in one group if transfers joined them, directly or through other tanks. Returns each
// tank's leader, which is the tank that stands for its group.
fn group_leaders(tanks: Size, movements: [Movement]) -> List<Size> {
  require movements.all(movement => movement.is_among(tanks))
  claim result.size == tanks
    and every leader in result { leader < tanks and result[leader] == leader }
  claim every movement in movements {
    if movement.kind is :transfer(to) { result[movement.tank] == result[to] }
  }

  // Nothing but transfers puts tanks in one group.
  claim every chosen: List<Bool> {
    if stands_apart(chosen, movements) {
      every tank, leader in result { chosen.get(tank) == chosen.get(leader) }
    }
  }

  var leaders = List<Size>.filled_by(tanks, tank => tank)
  for movement in movements {
    :transfer(to) = movement.kind else continue
    (kept, replaced) = (leaders[movement.tank], leaders[to])
    leaders = leaders.map(leader => if leader == replaced { kept } else { leader })
  }

  leaders
}

// Each group's gain, in its leader's place.
fn pool(tank_gains: [Barrels], leaders: [Size]) -> List<Barrels> {
  require leaders.size == tank_gains.size, leaders.all(leader => leader < leaders.size)
  claim result.size == tank_gains.size and result.sum() == tank_gains.sum()
  claim every tank, gain in result { gain == 0 or leaders.has(tank) }
  claim every chosen: List<Bool> {
    if every tank, leader in leaders { chosen.get(tank) == chosen.get(leader) } {
      sum_in(chosen, result, leaders.size) == sum_in(chosen, tank_gains, leaders.size)
    }
  }

  var pooled = List.filled(tank_gains.size, Barrels(0))
  for tank, gain in tank_gains {
    invariant every chosen: List<Bool> {
      if every each, leader in leaders { chosen.get(each) == chosen.get(leader) } {
        sum_in(chosen, pooled, leaders.size) == sum_in(chosen, tank_gains, tank)
      }
    }

    spec before = pooled
    pooled[leaders[tank]] += gain
    prove every chosen: List<Bool> {
      sum_in(chosen, pooled, leaders.size)
        == sum_in(chosen, before, leaders.size)
          + if chosen.get(leaders[tank]) == true { gain.units } else { 0 }
    } by {
      one_amount_changes(chosen, before, pooled, leaders[tank], leaders.size)
    }
  }

  pooled
}

// A tank's gain is production and its shortfall is an unexplained loss. Tanks that transfers joined
// count as one, so that a wrong amount on a transfer can't turn into production.
pub fn settle(opening: [Volume], closing: [Volume], movements: [Movement]) -> Balance {
  require opening.size == closing.size, movements.all(movement => movement.is_among(opening.size))
  claim result.opening == opening.sum() and result.closing == closing.sum()
  claim result.picked_up.units == total_of(movements, :pickup)
  claim result.known_loss.units == total_of(movements, :known_loss)

  // Take any tanks that no transfer joined to the rest. What's missing from them isn't hidden by a
  // rise in the rest, and what they gained isn't hidden by a loss there.
  claim every chosen: List<Bool> {
    if chosen.size == opening.size and stands_apart(chosen, movements) {
      -result.unexplained_loss.units
        <= gain_in(chosen, opening, closing, movements)
        <= result.production.units
    }
  }

  // No more is called production than some such tanks really gained.
  claim any chosen: List<Bool> {
    chosen.size == opening.size
      and stands_apart(chosen, movements)
      and result.production.units == gain_in(chosen, opening, closing, movements)
  }

  tank_gains = gains(opening, closing, movements)
  leaders = group_leaders(opening.size, movements)
  group_gains = pool(tank_gains, leaders)

  prove every chosen: List<Bool> {
    if chosen.size == opening.size and stands_apart(chosen, movements) {
      gain_in(chosen, opening, closing, movements) == sum_in(chosen, group_gains, opening.size)
    }
  } by {
    sums_gains(chosen, opening, closing, movements, tank_gains, opening.size)
  }

  prove every chosen: List<Bool> {
    -group_gains.sum(gain => max(-gain.units, 0))
      <= sum_in(chosen, group_gains, opening.size)
      <= group_gains.sum(gain => max(gain.units, 0))
  } by {
    between_extremes(chosen, group_gains, opening.size)
  }

  // The tanks whose groups rose are the ones that gained just what's called production.
  spec rising = leaders.map(leader => group_gains[leader] > 0)
  prove stands_apart(rising, movements)
  proof takes_the_rises(rising, group_gains, opening.size)
  prove gain_in(rising, opening, closing, movements) == group_gains.sum(gain => max(gain.units, 0))

  Balance {
    opening: opening.sum(),
    production: group_gains.sum(gain => max(gain, 0)),
    picked_up: total(movements, :pickup),
    known_loss: total(movements, :known_loss),
    unexplained_loss: group_gains.sum(gain => max(-gain, 0)),
    closing: closing.sum(),
  }
}

// The balance over two intervals, of which the second begins where the first ends.
pub fn Balance.followed_by(self, next: Balance) -> Balance {
  require @closing == next.opening
  claim result.opening == @opening and result.closing == next.closing
  claim result.production == @production + next.production
  claim result.picked_up == @picked_up + next.picked_up
  claim result.known_loss == @known_loss + next.known_loss

  Balance {
    opening: @opening,
    production: @production + next.production,
    picked_up: @picked_up + next.picked_up,
    known_loss: @known_loss + next.known_loss,
    unexplained_loss: @unexplained_loss + next.unexplained_loss,
    closing: next.closing,
  }
}
