fn movement(tank: Size, barrels: Volume, kind: Kind) -> Movement {
  Movement { at: Time { minutes: 0 }, tank, barrels, kind }
}

// Production, and the unexplained loss.
fn outcome(opening: [Volume], closing: [Volume], movements: [Movement]) -> (Barrels, Barrels) {
  balance = settle(opening, closing, movements)
  (balance.production, balance.unexplained_loss)
}

test "production is the rise in the tanks, with what left them added back" {
  expect outcome([50, 20], [58.25, 21], []) == (9.25, 0)
  expect outcome([180], [30], [movement(0, 160, :pickup)]) == (10, 0)
  expect outcome([50], [55], [movement(0, 3, :known_loss)]) == (8, 0)
}

test "a shortfall is a loss, and not negative production" {
  expect outcome([180], [30], []) == (0, 150)
}

test "a leak in one tank isn't hidden by production in another" {
  expect outcome([100, 20], [95, 30], []) == (10, 5)
}

test "a transfer isn't production, even if its amount is wrong" {
  transfer = movement(0, each(0, 40, 50, 500), :transfer(1))
  expect outcome([100, 20], [50, 70], [transfer]) == (0, 0)
  expect outcome([100, 20], [50, 80], [transfer]) == (10, 0)
  expect outcome([100, 20], [50, 65], [transfer]) == (0, 5)
  expect outcome([100, 20, 30], [50, 80, 26], [transfer]) == (10, 4)
}

test "a shortfall in one pair of tanks isn't hidden by a rise in another pair" {
  transfers = [movement(0, 10, :transfer(1)), movement(2, 10, :transfer(3))]
  expect outcome([50, 10, 50, 10], [32, 20, 40, 32], transfers) == (12, 8)
}

test "oil that's passed along through other tanks isn't production" {
  links = [
    movement(0, 10, :transfer(1)),
    movement(2, 10, :transfer(3)),
    movement(1, 10, :transfer(2)),
  ]
  first = each(0..3)
  expect outcome([50, 10, 50, 10], [32, 10, 50, 28], links[first..] + links[..first]) == (0, 0)
}
