// The wells' oil is mixed in the tanks, so whose oil left them has to be worked out in proportion.
// A row is a well, or else the oil that's unshared.
import ./balance { Balance }
import ./units { Barrels }

// What became of one row's oil in a month.
pub type Stock {
  pub readonly opening: Barrels,
  pub readonly produced: Barrels,
  pub readonly picked_up: Barrels,
  pub readonly lost: Barrels,
  pub readonly closing: Barrels,
}

// Rounds each part down, and gives the hundredths that are left over to the largest remainders,
// with the earlier row first on a tie.
pub fn split<Amount: Decimal>(amount: Amount, weights: [Barrels]) -> List<Amount> {
  if amount.units == 0 { return List.filled(weights.size, amount) }
  amount.split_by_weights(weights.map(weight => weight.units))
    else panic("what's split came from some row's oil")
}

// Takes the lease's pickups from the rows, and then its losses from what they have left.
pub fn draw_down(opening: [Barrels], produced: [Barrels], lease: Balance) -> List<Stock> {
  require opening.size == produced.size

  rows = opening.size
  available = List.filled_by(rows, row => opening[row] + produced[row])
  picked_up = split(lease.picked_up, available)
  left = List.filled_by(rows, row => available[row] - picked_up[row])
  lost = split(lease.known_loss + lease.unexplained_loss, left)
  List.filled_by(rows, row => Stock {
    opening: opening[row],
    produced: produced[row],
    picked_up: picked_up[row],
    lost: lost[row],
    closing: left[row] - lost[row],
  })
}
