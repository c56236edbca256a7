// The wells' oil is mixed in the tanks, so whose oil left them has to be worked out in proportion.
// A row is a well, or else the oil that's unshared.
import ./balance { Balance }
import ./units { Barrels }

part stocks_proofs

// What became of one row's oil in a month.
pub type Stock {
  pub readonly opening: Barrels,
  pub readonly produced: Barrels,
  pub readonly picked_up: Barrels,
  pub readonly lost: Barrels,
  pub readonly closing: Barrels,
}
  claim @opening + @produced - @picked_up - @lost == @closing
  claim @opening >= 0 and @produced >= 0 and @picked_up >= 0 and @lost >= 0 and @closing >= 0

// Rounds each part down, and gives the hundredths that are left over to the largest remainders,
// with the earlier row first on a tie.
pub fn split<Amount: Decimal>(amount: Amount, weights: [Barrels]) -> List<Amount> {
  proved require amount.units >= 0 and every weight in weights { weight >= 0 }
  proved require amount.units == 0 or weights.sum() > 0
  claim result.size == weights.size and result.sum(part => part.units) == amount.units
  claim every row, part in result {
    part.units >= 0
      and is_in_proportion(part.units, amount.units, weights[row].units, weights.sum().units)
  }

  // No row gives up more than it has.
  claim if amount.units <= weights.sum().units {
    every row, part in result { part.units <= weights[row].units }
  }

  if amount.units == 0 { return List.filled(weights.size, amount) }
  amount.split_by_weights(weights.map(weight => weight.units))
    else panic("what's split came from some row's oil")
}

// Takes the lease's pickups from the rows, and then its losses from what they have left.
pub fn draw_down(opening: [Barrels], produced: [Barrels], lease: Balance) -> List<Stock> {
  require opening.size == produced.size
  proved require opening.sum() == lease.opening and every oil in opening { oil >= 0 }
  proved require produced.sum() == lease.production and every oil in produced { oil >= 0 }
  claim result.size == opening.size
  claim every row, stock in result {
    stock.opening == opening[row] and stock.produced == produced[row]
  }

  claim add_up_to(result, lease) and are_drawn_fairly(result, lease)

  rows = opening.size
  available = List.filled_by(rows, row => opening[row] + produced[row])
  prove available.sum() == opening.sum() + produced.sum() by {
    sums_add(opening, produced, available)
  }

  picked_up = split(lease.picked_up, available)
  left = List.filled_by(rows, row => available[row] - picked_up[row])
  prove available.sum() == left.sum() + picked_up.sum() by { sums_add(left, picked_up, available) }
  lost = split(lease.known_loss + lease.unexplained_loss, left)
  stocks = List.filled_by(rows, row => Stock {
    opening: opening[row],
    produced: produced[row],
    picked_up: picked_up[row],
    lost: lost[row],
    closing: left[row] - lost[row],
  })

  proof columns_add_up(stocks, opening, produced, picked_up, lost)
  stocks
}
