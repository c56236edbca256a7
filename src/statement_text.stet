// A month's statement, as tables.
import time { YearMonth }
import unicode
import ./book { Book }
import ./ledger { Interval }
import ./report { labeled, number_table }
import ./sales { Ticket }
import ./statement { Statement, Tally }
import ./units { Barrels, Dollars }
import ./wells { Well }

pub fn text(lease: Book, record: [Interval], name: YearMonth) -> Text {
  proved require lease.has_sound_tickets() and ledger.is_record_of(record, lease)

  caveat = if lease.measurements.last()?.at.month() == name {
    "Unfinished: tickets since the last measurement aren't counted.\n"
  } else {
    ""
  }

  shown = statement.of(lease, record, name) else return "No interval begins in {name}.\n{caveat}"
  pickups = if shown.tickets.is_empty() {
    "No pickups.\n"
  } else {
    "{ticket_table(shown.tickets)}\n{buyer_table(shown)}"
  }

  "Statement for {name}: {shown.month.start} to {shown.month.end}\n{caveat}"
    + "\n{pickups}\n{well_table(shown, lease.wells)}"
}

fn ticket_table(tickets: [Ticket]) -> Text {
  var rows: List<List<Text>> = [
    ["Ticket", "Picked up", "Buyer", "Gross", "Net", "Price", "Dollars"],
  ]
  for ticket in tickets {
    rows.push(labeled(ticket.number, match ticket.sale {
      some(sale) => [
        "{ticket.at}",
        sale.buyer,
        "{ticket.gross}",
        "{sale.net}",
        "{sale.price}",
        "{sale.dollars()}",
      ]
      none => ["{ticket.at}", "-", "{ticket.gross}", "-", "-", "-"]
    }))
  }

  unicode.format_table(rows, [:left, :left, :left, :right, :right, :right, :right])
}

fn buyer_table(shown: Statement) -> Text {
  var rows: List<List<Text>> = [["Buyer", "Tickets", "Gross", "Net", "Dollars"]]
  for buyer in shown.buyers {
    rows.push(match buyer.name {
      some(name) => tally_row(name, buyer.tally)
      none => ["Unsettled", "{buyer.tally.tickets}", "{buyer.tally.gross}", "-", "-"]
    })
  }

  rows.push(tally_row("Total", shown.total))
  number_table(rows)
}

fn tally_row(label: Str, tally: Tally) -> List<Text> {
  [label, "{tally.tickets}", "{tally.gross}", "{tally.net}", "{tally.dollars}"]
}

fn well_table(shown: Statement, lease_wells: [Well]) -> Text {
  var rows: List<List<Text>> = [
    ["Well", "Opening", "Produced", "Picked up", "Lost", "Closing", "Dollars"],
  ]

  names = lease_wells.map(well => well.name) + ["Unshared"]
  for row, oil in shown.month.stocks {
    amounts = [oil.opening, oil.produced, oil.picked_up, oil.lost, oil.closing]
    rows.push(well_row(names[row], amounts, shown.earnings[row]))
  }

  oil = shown.month.balance
  lost = oil.known_loss + oil.unexplained_loss
  totals = [oil.opening, oil.production, oil.picked_up, lost, oil.closing]
  rows.push(well_row("Total", totals, shown.total.dollars))
  number_table(rows)
}

fn well_row(label: Str, amounts: [Barrels], dollars: Dollars) -> List<Text> {
  labeled(label, amounts.map(amount => "{amount}") + ["{dollars}"])
}
