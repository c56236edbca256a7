// Which of a month's loads were paid for, and what each well earned.
import time { YearMonth }
import ./book { Book }
import ./ledger { Interval }
import ./months { Month }
import ./sales { Ticket }
import ./stocks
import ./units { Barrels, Dollars }

part statement_proofs

// Some tickets, added up. Those with no sale add nothing to net or dollars.
pub data Tally { tickets: Size, gross: Barrels, net: Barrels, dollars: Dollars }

// The one with no name has the tickets that aren't settled.
pub data Buyer { name: Text?, tally: Tally }

pub type Statement {
  pub readonly month: Month,
  pub readonly tickets: List<Ticket>,
  pub readonly buyers: List<Buyer>,
  pub readonly total: Tally,
  pub readonly earnings: List<Dollars>,  // for each of the month's stocks
}
  // The tickets, the buyers and the wells add up to the same barrels and cents.
  claim @total.counts(@tickets) and @total.adds_up(@buyers)
  claim @total.gross == @month.stocks.sum(stock => stock.picked_up)
    and @total.dollars == @earnings.sum()

  // Each buyer has just its own tickets, and each well is paid by the oil that was taken from it.
  claim every buyer in @buyers {
    buyer.tally.counts(@tickets.filter(each => each.buyer() == buyer.name))
  }
  claim @earnings.size == @month.stocks.size and every row, earned in @earnings {
    earned >= 0
      and stocks.is_in_proportion(
        earned.units,
        @total.dollars.units,
        @month.stocks[row].picked_up.units,
        @total.gross.units,
      )
  }

// The month's statement, or none if no interval begins in it.
pub fn of(lease: Book, record: [Interval], name: YearMonth) -> Statement? {
  proved require lease.has_sound_tickets() and ledger.is_record_of(record, lease)
  claim (result is none) == record.all(interval => interval.start.month() != name)
  claim if result is some(shown) {
    shown.month.name == name
      and months.of(record, lease.wells.size).has(shown.month)
      and is_permutation(
        shown.tickets,
        lease.tickets.filter(
          each => shown.month.start.minutes < each.at.minutes <= shown.month.end.minutes
        ),
      )
  }

  all = months.of(record, lease.wells.size)
  month = copy all[try all.find_where(each => each.name == name)]
  proof ledger.run_has_its_pickups(month.intervals, lease)
  Statement(month, lease.tickets)
}

fn Statement.new(take month: Month, book_tickets: [Ticket]) -> Statement {
  proved require every ticket in book_tickets { ticket.is_within_gross() }
  proved require month.balance.picked_up.units
    == sales.gross_between(book_tickets, month.start, month.end)
  claim result.month == month
  claim is_permutation(
    result.tickets,
    book_tickets.filter(each => month.start.minutes < each.at.minutes <= month.end.minutes),
  )

  var tickets = book_tickets.filter(each => month.start < each.at <= month.end)
  tickets.sort_by(each => (each.at, each.number[..]))
  total = tally(tickets)
  spec unsorted =
    book_tickets.filter(each => month.start.minutes < each.at.minutes <= month.end.minutes)
  prove is_permutation(tickets, unsorted)
  proof permutation_sum(tickets, unsorted, each => each.gross.units)
  prove unsorted.sum(each => each.gross.units)
    == sales.gross_between(book_tickets, month.start, month.end)
  prove total.gross == month.balance.picked_up
  proof dollars_need_barrels(tickets)
  earnings = stocks.split(total.dollars, month.stocks.map(stock => stock.picked_up))
  Statement { month, tickets, buyers: buyers_of(tickets), total, earnings }
}

fn tally(tickets: [Ticket]) -> Tally {
  claim result.counts(tickets)

  Tally {
    tickets: tickets.size,
    gross: tickets.sum(each => Barrels(each.gross)),
    net: tickets.sum(each => Barrels(each.sale?.net else 0)),
    dollars: tickets.sum(each => each.sale?.dollars() else 0),
  }
}

fn buyers_of(tickets: [Ticket]) -> List<Buyer> {
  claim every total: Tally {
    if total.counts(tickets) { total.adds_up(result) }
  }

  claim every buyer in result {
    buyer.tally.counts(tickets.filter(each => each.buyer() == buyer.name))
  }

  var names = List<Text?>()
  for done, ticket in tickets {
    invariant every name: Text? { names.count(each => each == name) <= 1 }
    invariant every each in tickets[..done] { names.has(each.buyer()) }

    names.push_unique(ticket.buyer())
  }

  names.sort_by(name => (name is none, name else ""))
  buyers =
    names.map(name => Buyer { name, tally: tally(tickets.filter(each => each.buyer() == name)) })
  prove every ticket in tickets { names.count(name => name == ticket.buyer()) == 1 }
  prove every ticket in tickets { buyers.count(buyer => buyer.name == ticket.buyer()) == 1 }
  proof buyers_add_up(tickets, buyers)
  buyers
}
