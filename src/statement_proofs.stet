// What it means for a statement's tables to add up, and the lemmas that show that they do.
part of statement

spec fn cents_of(ticket: Ticket) -> Int {
  sale = ticket.sale else return 0
  (sale.net.units * sale.price.units + 5000) / 10_000
}

// Whether it's the tally of just these tickets.
spec fn Tally.counts(self, tickets: [Ticket]) -> Bool {
  @tickets == tickets.size
    and @gross.units == tickets.sum(each => each.gross.units)
    and @net.units == tickets.sum(each => (each.sale?.net else 0).units)
    and @dollars.units == tickets.sum(each => cents_of(each))
}

spec fn Tally.adds_up(self, buyers: [Buyer]) -> Bool {
  @tickets == buyers.sum(buyer => buyer.tally.tickets)
    and @gross.units == buyers.sum(buyer => buyer.tally.gross.units)
    and @net.units == buyers.sum(buyer => buyer.tally.net.units)
    and @dollars.units == buyers.sum(buyer => buyer.tally.dollars.units)
}

// A month with no barrels has no dollars, so there's always oil to split its dollars by.
proof fn dollars_need_barrels(tickets: [Ticket]) {
  require every ticket in tickets { ticket.is_within_gross() }
  claim tickets.sum(each => cents_of(each)) >= 0
  claim tickets.sum(each => cents_of(each)) == 0 or tickets.sum(each => each.gross.units) > 0
}

proof fn buyers_add_up(tickets: [Ticket], buyers: [Buyer]) {
  require every ticket in tickets { buyers.count(buyer => buyer.name == ticket.buyer()) == 1 }
  require every buyer in buyers {
    buyer.tally.counts(tickets.filter(each => each.buyer() == buyer.name))
  }

  claim every total: Tally {
    if total.counts(tickets) { total.adds_up(buyers) }
  }

  column_adds_up(tickets, buyers, _ => 1, buyer => buyer.tally.tickets)
  column_adds_up(tickets, buyers, each => each.gross.units, buyer => buyer.tally.gross.units)
  column_adds_up(
    tickets,
    buyers,
    each => (each.sale?.net else 0).units,
    buyer => buyer.tally.net.units,
  )
  column_adds_up(tickets, buyers, each => cents_of(each), buyer => buyer.tally.dollars.units)
}

proof fn column_adds_up(
  tickets: [Ticket],
  buyers: [Buyer],
  of_ticket: fn(Ticket) -> Int,
  of_buyer: fn(Buyer) -> Int,
) {
  require every ticket in tickets { buyers.count(buyer => buyer.name == ticket.buyer()) == 1 }
  require every buyer in buyers {
    of_buyer(buyer) == tickets.filter(each => each.buyer() == buyer.name).sum(of_ticket)
  }

  claim buyers.sum(of_buyer) == tickets.sum(of_ticket)

  prove every ticket in tickets {
    buyers.sum(buyer => if ticket.buyer() == buyer.name { of_ticket(ticket) } else { 0 })
      == of_ticket(ticket)
  } by {
    sum_for_name(buyers, ticket.buyer(), of_ticket(ticket))
  }

  sum_by_rows_or_columns(
    buyers,
    tickets,
    (buyer, ticket) => if ticket.buyer() == buyer.name { of_ticket(ticket) } else { 0 },
    of_buyer,
    of_ticket,
  )
}

proof fn sum_for_name(buyers: [Buyer], name: Text?, amount: Int) {
  claim buyers.sum(buyer => if name == buyer.name { amount } else { 0 })
    == amount * buyers.count(buyer => buyer.name == name)
}
