// The whole book, with its entries checked against each other. They may be written in any order.
import ./balance { Movement }
import ./book/lines { read_lines }
import ./book/measurements { Measurement, follows_tables, has_each_gauge, read_measurements }
import ./book/movements {
  check_movements, fits_its_tank, is_not_hidden_by_same, movements_of, read_movements,
}
import ./book/same { has_each_same_filled }
import ./book/tanks { Tank, read_tanks }
import ./book/tested_wells { has_own_tests, read_wells }
import ./book/tickets { has_each_ticket, has_own_sales, read_tickets, tickets_are_the_pickups }
import ./ledger
import ./sales { Ticket }
import ./units { Time }
import ./wells { Well }

pub data Book {
  tanks: List<Tank>,
  wells: List<Well>,
  measurements: List<Measurement>,
  movements: List<Movement>,
  tickets: List<Ticket>,  // for each pickup among the movements
} where every i in 1..measurements.size { measurements[i - 1].at < measurements[i].at }

pub fn Book.latest_time(self) -> Time? {
  tested = @wells.flat_map(well => well.tests.map(each => each.at))
  (@measurements.map(each => each.at) + @movements.map(each => each.at) + tested).max()
}

// Whether the tickets have just the pickups' barrels over any span of time, and no sale is for much
// more than its ticket.
pub spec fn Book.has_sound_tickets(self) -> Bool {
  (every ticket in @tickets { ticket.is_within_gross() }) and every start: Time, end: Time {
    sales.gross_between(@tickets, start, end) == ledger.pickups_between(@movements, start, end)
  }
}

// Fails with a line that's wrong. No entry is ever skipped, since the totals would then be wrong.
pub fn parse(text: Str) -> Book {
  claim if succeeds {
    every measurement in result.measurements { follows_tables(measurement, result.tanks) }
  }

  // Every entry is in the book, and only once.
  claim if succeeds and read_lines(text) returns lines {
    result.movements == movements_of(lines, result.tanks)
      and has_own_tests(result.wells, lines)
      and has_each_gauge(result.measurements, lines, result.tanks, result.wells)
  }

  claim if succeeds { has_each_same_filled(result.measurements, result.movements) }

  // No transfer is hidden by a `same`, where its oil would become production.
  claim if succeeds {
    every movement in result.movements { is_not_hidden_by_same(movement, result.measurements) }
  }

  // No entry takes more oil off the lease than its tank can hold.
  claim if succeeds {
    every movement in result.movements { fits_its_tank(movement, result.tanks) }
  }

  claim if succeeds and read_lines(text) returns lines {
    has_each_ticket(result.tickets, lines) and has_own_sales(result.tickets, lines)
  }

  claim if succeeds { result.has_sound_tickets() }

  lines = read_lines(text)
  tanks = read_tanks(lines)
  wells = read_wells(lines)

  // What a `same` holds depends on the movements, which can only be checked against measurements.
  movements = read_movements(lines, tanks)
  measurements = read_measurements(lines, tanks, wells, movements)
  check_movements(lines, tanks, measurements)

  tickets = read_tickets(lines)
  prove every start: Time, end: Time {
    sales.gross_between(tickets, start, end) == ledger.pickups_between(movements, start, end)
  } by {
    tickets_are_the_pickups(lines, tanks, start, end)
  }

  Book { tanks, wells, measurements, movements, tickets }
}
