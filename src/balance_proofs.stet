// What a transfer does to an interval's balance, whatever else happened in it.
part of balance

// Whether `moved` is `stock`, apart from oil that went from one of these tanks to the other.
spec fn is_moved_between(stock: [Volume], moved: [Volume], from: Int, to: Int) -> Bool {
  stock.size == moved.size
    and 0 <= from < stock.size
    and 0 <= to < stock.size
    and from != to
    and moved[from] + moved[to] == stock[from] + stock[to]
    and every tank in 0..stock.size { tank == from or tank == to or moved[tank] == stock[tank] }
}

// Take any interval, move any amount between two tanks, and write down a transfer of that amount or
// of any other. Production is no higher than it was.
pub proof fn transfer_is_never_production(
  opening: [Volume],
  closing: [Volume],
  moved: [Volume],
  movements: [Movement],
  at: Size,
) {
  require opening.size == closing.size, movements.all(movement => movement.tank < opening.size)
  require at < movements.size
  require movements[at].kind is :transfer(to)
    and is_moved_between(closing, moved, movements[at].tank, to)
  claim settle(opening, moved, movements).production
    <= settle(opening, closing, movements.without(at)).production

  if movements[at].kind is :transfer(to) {
    joining_adds_nothing(opening, closing, moved, movements, at, to, opening.size)
  }
}

// The same, over the first few tanks, which may include only one end of the transfer.
proof fn joining_adds_nothing(
  opening: [Volume],
  closing: [Volume],
  moved: [Volume],
  movements: [Movement],
  at: Size,
  to: Size,
  tanks: Size,
) {
  require opening.size == closing.size,
    tanks <= opening.size,
    at < movements.size <= Size.max_items()
  require movements[at].kind == :transfer(to),
    is_moved_between(closing, moved, movements[at].tank, to)

  spec others = movements.without(at)
  spec shift = rise_if_counted(closing, moved, movements[at].tank, tanks)
    + rise_if_counted(closing, moved, to, tanks)
  claim lone_gains(opening, moved, movements, tanks) <= lone_gains(opening, closing, others, tanks)
  claim lone_gains(opening, moved, movements, tanks) + joined_gain(opening, moved, movements, tanks)
    <= lone_gains(opening, closing, others, tanks)
      + joined_gain(opening, closing, others, tanks)
      + shift

  if tanks > 0 {
    joining_adds_nothing(opening, closing, moved, movements, at, to, tanks - 1)
  }
}

spec fn rise_if_counted(stock: [Volume], moved: [Volume], tank: Int, tanks: Int) -> Int {
  if 0 <= tank < min(tanks, min(stock.size, moved.size)) {
    moved[tank].units - stock[tank].units
  } else {
    0
  }
}
