// The production record, as tables.
import unicode { Align }
import ./balance { Balance }
import ./ledger { Interval, Period }
import ./units { hours_text }
import ./wells { Well }

pub fn text(record: [Interval], lease_wells: [Well], period: Period) -> Text {
  shown = record.filter(interval => period.has(interval))
  all = ledger.total(shown) else return "No interval between two measurements to show.\n"
  oil = "Barrels of oil since {shown[0].start}\n" + balance_table(shown, all)
  if lease_wells.is_empty() {
    oil
  } else {
    "{oil}\nBarrels from each well\n{well_table(shown, lease_wells)}"
  }
}

// A line for each interval that an entry added or corrected.
pub fn changes(before: [Interval], after: [Interval]) -> Text {
  earlier = Map.of(before, interval => ((interval.start, interval.end), interval.balance))
  var lines = ""
  for interval in after {
    now = interval.balance
    span = "{interval.start} to {interval.end}"
    match earlier.get((interval.start, interval.end)) {
      none => lines.add(
        "From {span}: produced {now.production}, unexplained loss {now.unexplained_loss}.\n"
      )
      some(was) => if was != now {
        lines.add("Corrected {span}: produced {now.production} (was {was.production}), ")
        lines.add("unexplained loss {now.unexplained_loss} (was {was.unexplained_loss}).\n")
      }
    }
  }

  lines
}

fn balance_table(record: [Interval], all: Balance) -> Text {
  var rows: List<List<Text>> = [
    ["Measured", "Opening", "Produced", "Picked up", "Known loss", "Unexplained", "Closing"],
  ]

  for interval in record { rows.push(balance_row("{interval.end}", interval.balance)) }
  rows.push(balance_row("Total", all))
  number_table(rows)
}

fn balance_row(label: Str, oil: Balance) -> List<Text> {
  amounts = [
    oil.opening,
    oil.production,
    oil.picked_up,
    oil.known_loss,
    oil.unexplained_loss,
    oil.closing,
  ]
  labeled(label, amounts.map(amount => "{amount}"))
}

fn well_table(record: [Interval], lease_wells: [Well]) -> Text {
  var rows: List<List<Text>> = [
    labeled("Measured", lease_wells.map(well => well.name) + ["Unshared"]),
  ]
  for interval in record {
    amounts = interval.production_by_well()
    rows.push(labeled("{interval.end}", amounts.map(amount => "{amount}")))
  }

  totals = ledger.total_by_well(record, lease_wells.size)
  rows.push(labeled("Total", totals.map(amount => "{amount}")))
  hours = List.filled_by(
    lease_wells.size,
    well => hours_text(record.sum(interval => interval.runs[well].minutes)),
  )
  rows.push(labeled("Hours pumped", hours))
  number_table(rows)
}

pub fn labeled(label: Str, cells: [Text]) -> List<Text> {
  var row: List<Text> = [label]
  row.extend(cells)
  row
}

// The first column has labels, and the others have numbers.
pub fn number_table(rows: [List<Text>]) -> Text {
  unicode.format_table(rows, List.filled_by(rows[0].size, column => if column == 0 {
    Align.left
  } else {
    :right
  }))
}
