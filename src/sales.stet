// What the buyers took, and what they paid for it.
import ./units { Dollars, Price, Time, Volume }

// A buyer's settlement of a ticket. `net` is the barrels that were paid for.
pub data Sale { buyer: Text, net: Volume, price: Price }

// A pickup as its buyer knows it. `gross` is all that left the tank.
pub data Ticket { number: Text, at: Time, gross: Volume, sale: Sale? }

pub fn Ticket.buyer(self) -> Text? {
  claim if @sale is some(sale) { result == sale.buyer } else { result is none }

  @sale.map(sale => copy sale.buyer)
}

pub spec fn Ticket.is_within_gross(self) -> Bool {
  @sale is not some(sale) or sale.net.units * 100 <= @gross.units * 105
}

// In hundredths of a barrel.
pub spec fn gross_between(tickets: [Ticket], start: Time, end: Time) -> Int {
  tickets.sum(each => if start.minutes < each.at.minutes <= end.minutes {
    each.gross.units
  } else {
    0
  })
}

pub fn Sale.dollars(self) -> Dollars {
  // The nearest cent, with halves up. The exact product is in ten-thousandths of a cent.
  claim -5000 < result.units * 10_000 - @net.units * @price.units <= 5000

  Dollars.units(@net.units * @price.units).div(10_000, :half_up)
}

// Cold oil counts for more than it measured, but never for much more.
pub fn is_believable(net: Volume, gross: Volume) -> Bool { net * 100 <= gross * 105 }
