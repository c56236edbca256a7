// The book's pickup tickets, each with its sale once the buyer has settled it.
import ../entry { Entry, refusal }
import ../ledger
import ../sales { Ticket }
import ../units { Time }
import ./lines { Line, on_line }
import ./movements { movement_in, movements_of }
import ./tanks { Tank }

// Whether there's a ticket for each ticket's line, with its number, time and barrels.
pub spec fn has_each_ticket(tickets: [Ticket], lines: [Line]) -> Bool {
  tickets.map(ticket => Ticket { ..ticket, sale: none })
    == lines.filter_map(line => ticket_of(line.entry))
}

spec fn ticket_of(written: Entry) -> Ticket? {
  :ticket(at, number, _, gross) = written else return none
  Ticket { number, at, gross, sale: none }
}

// Whether each sale is on the ticket that it names, and no ticket has any other.
pub spec fn has_own_sales(tickets: [Ticket], lines: [Line]) -> Bool {
  (every line in lines {
    if line.entry is :sale(number, sale) {
      any ticket in tickets { ticket.number == number and ticket.sale == sale }
    }
  })
    and every ticket in tickets {
      if ticket.sale is some(sale) {
        any line in lines { line.entry == :sale(ticket.number, sale) }
      }
    }
}

pub fn read_tickets(lines: [Line]) -> List<Ticket> {
  claim if succeeds {
    has_each_ticket(result, lines) and has_own_sales(result, lines)
  }

  claim if succeeds {
    every ticket in result { ticket.is_within_gross() }
  }

  // So no ticket has two sales in the book.
  claim if succeeds {
    result.count(ticket => ticket.sale is not none)
      == lines.count(line => line.entry is :sale(_, _))
  }

  var tickets = List<Ticket>(), positions = Map<Text, Size>()
  for done, line in lines {
    invariant tickets == lines[..done].filter_map(each => ticket_of(each.entry))
    invariant every number, position in positions { tickets.get(position)?.number == number }

    :ticket(at, number, _, gross) = line.entry else continue
    positions[number] = tickets.size
    tickets.push(Ticket { number, at, gross, sale: none })
  }

  var sale_lines = List<Int?>.filled(tickets.size, none)
  for done, line in lines {
    invariant has_each_ticket(tickets, lines) and has_own_sales(tickets, lines[..done])
    invariant sale_lines.size == tickets.size
      and every at, ticket in tickets { (ticket.sale is none) == (sale_lines[at] is none) }
    invariant tickets.count(ticket => ticket.sale is not none)
      == lines[..done].count(each => each.entry is :sale(_, _))

    :sale(number, sale) = line.entry else continue
    on_line(line.number, () => {
      position = positions.get(number) else fail refusal("there's no ticket {number}")
      if sale_lines[position] is some(first) {
        fail refusal("ticket {number} already has a sale on line {first}")
      }

      if not sales.is_believable(sale.net, tickets[position].gross) {
        fail refusal("net is more than 5% above gross")
      }

      tickets[position].sale = sale
      sale_lines[position] = line.number
    })
  }

  tickets
}

pub proof fn tickets_are_the_pickups(lines: [Line], tanks: [Tank], start: Time, end: Time) {
  require every line in lines { movement_in(line.entry, tanks) returns _ }
  claim sales.gross_between(lines.filter_map(line => ticket_of(line.entry)), start, end)
    == ledger.pickups_between(movements_of(lines, tanks), start, end)

  if lines.size > 0 {
    last = lines.size - 1
    tickets_are_the_pickups(lines[..last], tanks, start, end)
  }
}
