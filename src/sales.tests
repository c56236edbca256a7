fn dollars(net: Volume, price: Price) -> Dollars { Sale { buyer: "chs", net, price }.dollars() }

test "a sale comes to the nearest cent, with halves up" {
  expect dollars(98.5, 70.25) == 6919.63
  expect dollars(0.01, 0.5) == 0.01
  expect dollars(0.01, 0.4999) == 0
  expect dollars(0.01, 2.5) == 0.03
  expect dollars(1_000_000, 1000) == 1_000_000_000
}

test "net may be 5% above gross, with no rounding" {
  expect is_believable(126, 120) and not is_believable(126.01, 120)
  expect is_believable(0.1, 0.1) and not is_believable(0.11, 0.1)
  expect is_believable(0, 0) and not is_believable(0.01, 0)
}
