// What it means for the rows to be fair and to add up, and the lemmas about their sums.
part of stocks

// Whether the part is within a hundredth of `weight / whole` of the amount. All are in hundredths.
pub spec fn is_in_proportion(part: Int, amount: Int, weight: Int, whole: Int) -> Bool {
  if amount == 0 or weight == 0 {
    part == 0
  } else {
    -whole < part * whole - amount * weight < whole
  }
}

// Whether each column adds up to the lease's own figure.
pub spec fn add_up_to(rows: [Stock], lease: Balance) -> Bool {
  rows.sum(row => row.opening) == lease.opening
    and rows.sum(row => row.produced) == lease.production
    and rows.sum(row => row.picked_up) == lease.picked_up
    and rows.sum(row => row.lost) == lease.known_loss + lease.unexplained_loss
    and rows.sum(row => row.closing) == lease.closing
}

// Whether each row has its part of the pickups by the oil that it had, and of the losses by the oil
// that it then had left.
pub spec fn are_drawn_fairly(rows: [Stock], lease: Balance) -> Bool {
  available = lease.opening.units + lease.production.units
  every row in rows {
    had = row.opening.units + row.produced.units
    is_in_proportion(row.picked_up.units, lease.picked_up.units, had, available)
      and is_in_proportion(
        row.lost.units,
        lease.known_loss.units + lease.unexplained_loss.units,
        had - row.picked_up.units,
        available - lease.picked_up.units,
      )
  }
}

proof fn sums_add(a: [Barrels], b: [Barrels], both: [Barrels]) {
  require a.size == b.size == both.size, every row in 0..a.size { both[row] == a[row] + b[row] }
  claim both.sum().units == a.sum().units + b.sum().units

  if a.size > 0 {
    sums_add(a[..a.size - 1], b[..a.size - 1], both[..a.size - 1])
  }
}

proof fn columns_add_up(
  rows: [Stock],
  opening: [Barrels],
  produced: [Barrels],
  picked_up: [Barrels],
  lost: [Barrels],
) {
  require rows.size == opening.size == produced.size == picked_up.size == lost.size
  require every at, row in rows {
    row.opening == opening[at]
      and row.produced == produced[at]
      and row.picked_up == picked_up[at]
      and row.lost == lost[at]
  }

  claim rows.sum(row => row.opening) == opening.sum()
    and rows.sum(row => row.produced) == produced.sum()
  claim rows.sum(row => row.picked_up) == picked_up.sum()
    and rows.sum(row => row.lost) == lost.sum()
  claim rows.sum(row => row.closing)
    == opening.sum() + produced.sum() - picked_up.sum() - lost.sum()

  if rows.size > 0 {
    last = rows.size - 1
    columns_add_up(rows[..last], opening[..last], produced[..last], picked_up[..last], lost[..last])
  }
}
