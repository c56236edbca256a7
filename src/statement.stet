// Which of a month's loads were paid for, and what each well earned.
import ./months { Month }
import ./sales { Ticket }
import ./stocks
import ./units { Barrels, Dollars }

// Some tickets, added up. Those with no sale add nothing to net or dollars.
pub data Tally { tickets: Size, gross: Barrels, net: Barrels, dollars: Dollars }

// The one with no name has the tickets that aren't settled.
pub data Buyer { name: Text?, tally: Tally }

pub data Statement {
  month: Month,
  tickets: List<Ticket>,
  buyers: List<Buyer>,
  total: Tally,
  earnings: List<Dollars>,  // for each of the month's stocks
}

pub fn Statement.new(month: Month, book_tickets: [Ticket]) -> Statement {
  var tickets = book_tickets.filter(each => month.start < each.at <= month.end)
  tickets.sort_by(each => (each.at, each.number[..]))
  total = tally(tickets)
  earnings = stocks.split(total.dollars, month.stocks.map(stock => stock.picked_up))
  Statement { month, tickets, buyers: buyers_of(tickets), total, earnings }
}

fn tally(tickets: [Ticket]) -> Tally {
  Tally {
    tickets: tickets.size,
    gross: tickets.sum(each => Barrels(each.gross)),
    net: tickets.sum(each => Barrels(each.sale?.net else 0)),
    dollars: tickets.sum(each => each.sale?.dollars() else 0),
  }
}

fn buyers_of(tickets: [Ticket]) -> List<Buyer> {
  groups = tickets.group_by(each => each.sale.map(sale => copy sale.buyer))
  var buyers =
    groups.entry_list().map(group => Buyer { name: group.key, tally: tally(group.value) })
  buyers.sort_by(buyer => (buyer.name is none, buyer.name else ""))
  buyers
}
