// The wells' oil is mixed in the tanks, so whose oil left them has to be worked out in proportion.
// A row is a well, or else the oil that's unshared.
import ./balance { Balance }
import ./units { Barrels }

// What became of one row's oil in a month.
pub type Stock {
  pub readonly opening: Barrels,
  pub readonly produced: Barrels,
  pub readonly picked_up: Barrels,
  pub readonly lost: Barrels,
  pub readonly closing: Barrels,
}
  claim @opening + @produced - @picked_up - @lost == @closing
  claim @opening >= 0 and @produced >= 0 and @picked_up >= 0 and @lost >= 0 and @closing >= 0

// Whether the part is within a hundredth of `weight / whole` of the amount. All are in hundredths.
pub spec fn is_in_proportion(part: Int, amount: Int, weight: Int, whole: Int) -> Bool {
  if amount == 0 or weight == 0 {
    part == 0
  } else {
    -whole < part * whole - amount * weight < whole
  }
}

// Rounds each part down, and gives the hundredths that are left over to the largest remainders,
// with the earlier row first on a tie.
pub fn split<Amount: Decimal>(amount: Amount, weights: [Barrels]) -> List<Amount> {
  proved require amount.units >= 0 and every weight in weights { weight >= 0 }
  proved require amount.units == 0 or weights.sum() > 0
  claim result.size == weights.size and result.sum(part => part.units) == amount.units
  claim every row, part in result {
    part.units >= 0
      and is_in_proportion(part.units, amount.units, weights[row].units, weights.sum().units)
  }

  // No row gives up more than it has.
  claim if amount.units <= weights.sum().units {
    every row, part in result { part.units <= weights[row].units }
  }

  if amount.units == 0 { return List.filled(weights.size, amount) }
  amount.split_by_weights(weights.map(weight => weight.units))
    else panic("what's split came from some row's oil")
}

// Whether each column adds up to the lease's own figure.
pub spec fn add_up_to(rows: [Stock], lease: Balance) -> Bool {
  rows.sum(row => row.opening) == lease.opening
    and rows.sum(row => row.produced) == lease.production
    and rows.sum(row => row.picked_up) == lease.picked_up
    and rows.sum(row => row.lost) == lease.known_loss + lease.unexplained_loss
    and rows.sum(row => row.closing) == lease.closing
}

// Whether each row has its part of the pickups by the oil that it had, and of the losses by the oil
// that it then had left.
pub spec fn are_drawn_fairly(rows: [Stock], lease: Balance) -> Bool {
  available = lease.opening.units + lease.production.units
  every row in rows {
    had = row.opening.units + row.produced.units
    is_in_proportion(row.picked_up.units, lease.picked_up.units, had, available)
      and is_in_proportion(
        row.lost.units,
        lease.known_loss.units + lease.unexplained_loss.units,
        had - row.picked_up.units,
        available - lease.picked_up.units,
      )
  }
}

// Takes the lease's pickups from the rows, and then its losses from what they have left.
pub fn draw_down(opening: [Barrels], produced: [Barrels], lease: Balance) -> List<Stock> {
  require opening.size == produced.size
  proved require opening.sum() == lease.opening and every oil in opening { oil >= 0 }
  proved require produced.sum() == lease.production and every oil in produced { oil >= 0 }
  claim result.size == opening.size
  claim every row, stock in result {
    stock.opening == opening[row] and stock.produced == produced[row]
  }

  claim add_up_to(result, lease) and are_drawn_fairly(result, lease)

  rows = opening.size
  available = List.filled_by(rows, row => opening[row] + produced[row])
  prove available.sum() == opening.sum() + produced.sum() by {
    sums_add(opening, produced, available)
  }

  picked_up = split(lease.picked_up, available)
  left = List.filled_by(rows, row => available[row] - picked_up[row])
  prove available.sum() == left.sum() + picked_up.sum() by { sums_add(left, picked_up, available) }
  lost = split(lease.known_loss + lease.unexplained_loss, left)
  stocks = List.filled_by(rows, row => Stock {
    opening: opening[row],
    produced: produced[row],
    picked_up: picked_up[row],
    lost: lost[row],
    closing: left[row] - lost[row],
  })

  proof columns_add_up(stocks, opening, produced, picked_up, lost)
  stocks
}

proof fn sums_add(a: [Barrels], b: [Barrels], both: [Barrels]) {
  require a.size == b.size == both.size, every row in 0..a.size { both[row] == a[row] + b[row] }
  claim both.sum().units == a.sum().units + b.sum().units

  if a.size > 0 {
    sums_add(a[..a.size - 1], b[..a.size - 1], both[..a.size - 1])
  }
}

proof fn columns_add_up(
  rows: [Stock],
  opening: [Barrels],
  produced: [Barrels],
  picked_up: [Barrels],
  lost: [Barrels],
) {
  require rows.size == opening.size == produced.size == picked_up.size == lost.size
  require every at, row in rows {
    row.opening == opening[at]
      and row.produced == produced[at]
      and row.picked_up == picked_up[at]
      and row.lost == lost[at]
  }

  claim rows.sum(row => row.opening) == opening.sum()
    and rows.sum(row => row.produced) == produced.sum()
  claim rows.sum(row => row.picked_up) == picked_up.sum()
    and rows.sum(row => row.lost) == lost.sum()
  claim rows.sum(row => row.closing)
    == opening.sum() + produced.sum() - picked_up.sum() - lost.sum()

  if rows.size > 0 {
    last = rows.size - 1
    columns_add_up(rows[..last], opening[..last], produced[..last], picked_up[..last], lost[..last])
  }
}
