fn parts(amount: Barrels, weights: [Barrels]) -> Text {
  split(amount, weights).map(each => "{each}").join(" ")
}

test "odd hundredths go to the largest remainders, and to the earlier row on a tie" {
  expect parts(0.1, [1, 2, 4]) == "0.01 0.03 0.06"
  expect parts(0.02, [0, 5, 5, 5]) == "0.00 0.01 0.01 0.00"
}

test "a split of nothing is all zeros" {
  expect parts(0, [3, 1]) == "0.00 0.00"
  expect parts(0, [0, 0]) == "0.00 0.00"
}

test "a split is exact even when its products are too large for an Int" {
  expect parts(900_000_000_000, [2_000_000_000, 1_000_000_000]) == "600000000000.00 300000000000.00"
}
