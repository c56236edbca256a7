import ./book

// North's inflow, its rise with transfers and its rise without, once it has gone from 50 inches
// over 4 of water to this reading. Each inch is a barrel.
fn inflow_and_rises(reading: Str, entry: Str = "") -> (Barrels, Barrels, Barrels) {
  lease = book.parse("""
    tank north 100in=100
    tank south 100in=100
    gauge 2027-01-01T07:00 north=50in,4in south=50in,0in
    gauge 2027-01-02T07:00 north={reading} south=50in,0in
    {entry}
    """)
  north = of_each_tank(lease.measurements[0], lease.measurements[1], lease.movements)[0]
  (north.inflow(), north.rise_with_transfers, north.rise_without_transfers)
}

test "a higher water line under a steady depth is inflow, but no rise" {
  expect inflow_and_rises("50in,6in") == (2, 0, 0)
}

test "drained water lowers a tank's rise, but not its inflow" {
  expect inflow_and_rises("56in,0in") == (10, 6, 6)
}

test "a transfer is part of just one of a tank's rises, and isn't inflow" {
  expect inflow_and_rises("60in,4in", "transfer 2027-01-01T12:00 south north 7") == (3, 10, 3)
}
