// The first foot holds 10 barrels, and each of the next ten holds 14.
fn uneven_tank() -> TankTable {
  TankTable.of([Row { depth: 12_000, barrels: 10 }, Row { depth: 132_000, barrels: 150 }])
    else panic("these rows rise")
}

test "depths between rows are rounded to the nearest hundredth" {
  tank = uneven_tank()
  expect tank.barrels_at(0) == 0
  expect tank.barrels_at(1000) == 0.83
  expect tank.barrels_at(2000) == 1.67
  expect tank.barrels_at(12_000) == 10
  expect tank.barrels_at(63_250) == 69.79
  expect tank.barrels_at(132_000) == 150
}

test "water is measured at the bottom of the table" {
  expect uneven_tank().contents(Reading { depth: 72_000, water_depth: 6000 })
    == Contents { oil: 75, water: 5 }
}

expect uneven_tank().contents(Reading { depth: 132_001, water_depth: 0 }) is none

test "a table has to rise from an empty tank" {
  empty = Row { depth: 0, barrels: 0 }
  low = Row { depth: 1000, barrels: 1 }
  expect TankTable.of([empty, low]) is some(tank) and tank.rows == [empty, low]
  expect TankTable.of([]) is none
  expect TankTable.of([empty]) is none
  expect TankTable.of([Row { depth: 0, barrels: 1 }]) is none
  expect TankTable.of([low, Row { depth: 1000, barrels: 2 }]) is none
  expect TankTable.of([low, Row { depth: 2000, barrels: 1 }]) is none
}
