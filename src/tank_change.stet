// What happened to each tank in one interval. This tells which tank is short and which is filling,
// but has no part in the balance.
//
// A "rise" is always of the liquid, which is the oil and the water together, and is never negative.
// Every amount here has the tank's pickups and known losses added back.
import ./balance { Movement }
import ./book/measurements { Measurement }
import ./units { Barrels }

pub data TankChange {
  // The oil that it gained apart from transfers as they were written, or negative if it's short.
  oil_gain: Barrels,
  // Water that's drained isn't written down, so this is 0 unless there's more than before.
  new_water: Barrels,
  // The rise, wherever it came from. A wrong amount on a transfer can't change it.
  rise_with_transfers: Barrels,
  // The rise apart from transfers as they were written. A misread water line can't change it.
  rise_without_transfers: Barrels,
  received_transfer: Bool,
}

// What the wells seem to have put into the tank. Oil and water count separately, so that drained
// water can't hide new oil. The price is that a higher water line under a steady depth is inflow,
// though it's no rise.
pub fn TankChange.inflow(self) -> Barrels { max(@oil_gain, 0) + @new_water }

// Takes just the movements between the two measurements.
pub fn of_each_tank(
  earlier: Measurement,
  later: Measurement,
  movements: [Movement],
) -> List<TankChange> {
  claim has_each_tank(result, earlier, later, movements)

  with_transfers = balance.gains(earlier.oil, later.oil, movements)
  without_transfers = balance.gains_as_written(earlier.oil, later.oil, movements)
  List.filled_by(earlier.oil.size, tank => {
    // What a tank held when it joined the measurements didn't come in this interval.
    is_joining = earlier.readings[tank] is none
    water = later.water[tank] - earlier.water[tank]
    TankChange {
      oil_gain: without_transfers[tank],
      new_water: if is_joining { 0 } else { max(water, 0) },
      rise_with_transfers: if is_joining { 0 } else { max(with_transfers[tank] + water, 0) },
      rise_without_transfers: if is_joining { 0 } else { max(without_transfers[tank] + water, 0) },
      received_transfer: movements.any(each => each.kind == :transfer(tank)),
    }
  })
}

// Whether these have each tank's gain in oil and both of its rises, and know which tanks received
// transfers.
pub spec fn has_each_tank(
  changes: [TankChange],
  earlier: Measurement,
  later: Measurement,
  movements: [Movement],
) -> Bool {
  changes.size == earlier.oil.size and every tank, change in changes {
    measured = balance.gain_of(earlier.oil, later.oil, movements, tank)
    own = balance.written_gain_of(earlier.oil, later.oil, movements, tank)
    change.oil_gain.units == own
      and change.rise_with_transfers.units == rise_of(earlier, later, tank, measured)
      and change.rise_without_transfers.units == rise_of(earlier, later, tank, own)
      and change.received_transfer
        == movements.any(each => each.kind is :transfer(to) and to == tank)
  }
}

// The tank's rise, given what it gained in oil. Both are in hundredths of a barrel.
spec fn rise_of(earlier: Measurement, later: Measurement, tank: Int, oil: Int) -> Int {
  if not 0 <= tank < min(earlier.readings.size, min(earlier.water.size, later.water.size)) {
    return 0
  }

  if earlier.readings[tank] is none { return 0 }
  max(oil + later.water[tank].units - earlier.water[tank].units, 0)
}
