// What transfers and standing tanks do to an interval's balance, whatever else happened in it, and
// then the lemmas about sums that `pool` and `settle` use.
part of balance

// Whether `moved` is `stock`, apart from oil that went from one of these tanks to the other.
spec fn is_moved_between(stock: [Volume], moved: [Volume], from: Int, to: Int) -> Bool {
  stock.size == moved.size
    and 0 <= from < stock.size
    and 0 <= to < stock.size
    and from != to
    and moved[from] + moved[to] == stock[from] + stock[to]
    and every tank in 0..stock.size { tank == from or tank == to or moved[tank] == stock[tank] }
}

// Take any interval, move any amount between two tanks, and write down a transfer of that amount or
// of any other. Production is no higher than it was.
pub proof fn transfer_is_never_production(
  opening: [Volume],
  closing: [Volume],
  moved: [Volume],
  movements: [Movement],
  at: Size,
) {
  require opening.size == closing.size, movements.all(movement => movement.is_among(opening.size))
  require at < movements.size
  require movements[at].kind is :transfer(to)
    and is_moved_between(closing, moved, movements[at].tank, to)
  claim settle(opening, moved, movements).production
    <= settle(opening, closing, movements.without(at)).production

  spec others = movements.without(at)
  prove every chosen: List<Bool> {
    if chosen.size == opening.size and stands_apart(chosen, movements) {
      stands_apart(chosen, others)
        and gain_in(chosen, opening, moved, movements) == gain_in(chosen, opening, closing, others)
    }
  } by {
    if movements[at].kind is :transfer(to) {
      moving_adds_nothing(chosen, opening, closing, moved, movements, at, to, opening.size)
    }
  }
}

// Nor does a transfer take production away, apart from oil that had gone missing. So on a day when
// none did, the whole balance is just what it would have been if the oil had stayed where it was.
pub proof fn transfer_keeps_production(
  opening: [Volume],
  closing: [Volume],
  moved: [Volume],
  movements: [Movement],
  at: Size,
) {
  require opening.size == closing.size, movements.all(movement => movement.is_among(opening.size))
  require at < movements.size
  require movements[at].kind is :transfer(to)
    and is_moved_between(closing, moved, movements[at].tank, to)

  spec was = settle(opening, closing, movements.without(at))
  spec now = settle(opening, moved, movements)
  claim now.production >= was.production - was.unexplained_loss
  claim now.unexplained_loss <= was.unexplained_loss
  claim if was.unexplained_loss == 0 { now == was }

  transfer_is_never_production(opening, closing, moved, movements, at)
  if movements[at].kind is :transfer(to) {
    from = movements[at].tank
    prove moved == closing.with_item_at(from, moved[from]).with_item_at(to, moved[to])
  }
}

// Oil that moves within the chosen tanks, or within the rest, leaves the chosen ones' gain as it
// was. This is stated for the first few tanks, which may include only one end of the transfer.
proof fn moving_adds_nothing(
  chosen: [Bool],
  opening: [Volume],
  closing: [Volume],
  moved: [Volume],
  movements: [Movement],
  at: Size,
  to: Size,
  tanks: Size,
) {
  require tanks <= chosen.size == opening.size, opening.size == closing.size, at < movements.size
  require movements[at].kind == :transfer(to),
    is_moved_between(closing, moved, movements[at].tank, to)
  require chosen[movements[at].tank] == chosen[to]

  spec shift = rise_if_counted(closing, moved, movements[at].tank, tanks)
    + rise_if_counted(closing, moved, to, tanks)
  claim gain_in(chosen[..tanks], opening, moved, movements)
    == gain_in(chosen[..tanks], opening, closing, movements.without(at))
      + if chosen[to] { shift } else { 0 }

  if tanks > 0 {
    moving_adds_nothing(chosen, opening, closing, moved, movements, at, to, tanks - 1)
  }
}

spec fn rise_if_counted(stock: [Volume], moved: [Volume], tank: Int, tanks: Int) -> Int {
  if 0 <= tank < min(tanks, min(stock.size, moved.size)) {
    moved[tank].units - stock[tank].units
  } else {
    0
  }
}

// If the transfers were entered rightly and no oil went missing, then no tank is short as written.
// No loss is reported then, and production is all that the tanks gained. Put the other way round,
// every unexplained loss has a short tank to name.
pub proof fn right_entries_show_no_loss(
  opening: [Volume],
  closing: [Volume],
  movements: [Movement],
) {
  require opening.size == closing.size, movements.all(movement => movement.is_among(opening.size))
  require every tank in 0..opening.size { written_gain_of(opening, closing, movements, tank) >= 0 }

  spec balance = settle(opening, closing, movements)
  claim balance.unexplained_loss == 0
  claim balance.production.units == (closing.sum() - opening.sum()).units + removed(movements)

  spec tank_gains = gains(opening, closing, movements)
  prove every chosen: List<Bool> {
    if chosen.size == opening.size and stands_apart(chosen, movements) {
      gain_in(chosen, opening, closing, movements) <= tank_gains.sum().units
    }
  } by {
    rest_is_not_short(chosen, opening, closing, movements, tank_gains, opening.size)
  }
}

// The tanks that aren't chosen gained at least what was moved into them, among the first few tanks.
proof fn rest_is_not_short(
  chosen: [Bool],
  opening: [Volume],
  closing: [Volume],
  movements: [Movement],
  tank_gains: [Barrels],
  tanks: Size,
) {
  require tanks <= chosen.size == tank_gains.size
  require every tank, gain in tank_gains {
    gain.units == gain_of(opening, closing, movements, tank)
      and written_gain_of(opening, closing, movements, tank) >= 0
  }

  claim tank_gains[..tanks].sum().units - gain_in(chosen[..tanks], opening, closing, movements)
    >= movements.sum(each => moved_into_rest(each, chosen, tanks))

  if tanks > 0 {
    rest_is_not_short(chosen, opening, closing, movements, tank_gains, tanks - 1)
    prove movements.sum(each => moved_into_rest(each, chosen, tanks))
      == movements.sum(each => moved_into_rest(each, chosen, tanks - 1))
        + if chosen[tanks - 1] { 0 } else { movements.sum(each => each.moved_into(tanks - 1)) }
  }
}

spec fn moved_into_rest(movement: Movement, chosen: [Bool], tanks: Int) -> Int {
  :transfer(to) = movement.kind else return 0
  (if to < tanks and chosen.get(to) == false { movement.barrels.units } else { 0 })
    - (if movement.tank < tanks and chosen.get(movement.tank) == false {
      movement.barrels.units
    } else {
      0
    })
}

// Production and the unexplained loss depend on the transfers and on what each tank gained, and not
// on how much stood in it or was taken from it.
pub proof fn only_gains_count(
  opening: [Volume],
  closing: [Volume],
  movements: [Movement],
  other_opening: [Volume],
  other_closing: [Volume],
  other_movements: [Movement],
) {
  require opening.size == closing.size, movements.all(movement => movement.is_among(opening.size))
  require other_opening.size == opening.size, other_closing.size == opening.size
  require every each in other_movements { movements.has(each) }
  require every each in movements { each.kind is not :transfer(_) or other_movements.has(each) }
  require every tank in 0..opening.size {
    gain_of(opening, closing, movements, tank)
      == gain_of(other_opening, other_closing, other_movements, tank)
  }

  spec one = settle(opening, closing, movements)
  spec other = settle(other_opening, other_closing, other_movements)
  claim one.production == other.production and one.unexplained_loss == other.unexplained_loss

  if gains(opening, closing, movements) returns tank_gains
      and gains(other_opening, other_closing, other_movements) returns other_gains {
    prove tank_gains == other_gains
  }
}

// The chosen tanks' amounts, among the first few tanks.
spec fn sum_in(chosen: [Bool], amounts: [Barrels], tanks: Int) -> Int {
  if not 0 < tanks <= amounts.size { return 0 }
  sum_in(chosen, amounts, tanks - 1)
    + if chosen.get(tanks - 1) == true { amounts[tanks - 1].units } else { 0 }
}

proof fn one_amount_changes(
  chosen: [Bool],
  before: [Barrels],
  after: [Barrels],
  at: Size,
  tanks: Size,
) {
  require tanks <= before.size == after.size, at < before.size
  require every tank in 0..before.size { tank == at or before[tank] == after[tank] }
  claim sum_in(chosen, after, tanks)
    == sum_in(chosen, before, tanks)
      + if at < tanks and chosen.get(at) == true { after[at].units - before[at].units } else { 0 }
}

proof fn sums_gains(
  chosen: [Bool],
  opening: [Volume],
  closing: [Volume],
  movements: [Movement],
  amounts: [Barrels],
  tanks: Size,
) {
  require tanks <= chosen.size == amounts.size
  require every tank, amount in amounts {
    amount.units == gain_of(opening, closing, movements, tank)
  }

  claim gain_in(chosen[..tanks], opening, closing, movements) == sum_in(chosen, amounts, tanks)

  if tanks > 0 {
    sums_gains(chosen, opening, closing, movements, amounts, tanks - 1)
  }
}

proof fn between_extremes(chosen: [Bool], amounts: [Barrels], tanks: Size) {
  require tanks <= amounts.size
  claim -amounts[..tanks].sum(each => max(-each.units, 0))
    <= sum_in(chosen, amounts, tanks)
    <= amounts[..tanks].sum(each => max(each.units, 0))
}

proof fn takes_the_rises(chosen: [Bool], amounts: [Barrels], tanks: Size) {
  require tanks <= amounts.size == chosen.size
  require every tank, amount in amounts { amount == 0 or chosen[tank] == (amount > 0) }
  claim sum_in(chosen, amounts, tanks) == amounts[..tanks].sum(each => max(each.units, 0))
}
