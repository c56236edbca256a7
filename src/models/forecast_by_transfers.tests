// Acts out a tank, south, that gets its oil only by transfers, and checks its forecast against how
// fast it really rose. All amounts are in hundredths of a barrel.
import ../units { Time }
import ./model_book { both_tanks, decimal, forecast_of, gauge_line, ticket_line, transfer_line }

const capacity = 100_000

type Amount = Int where 0 <= it <= 2000

// With so few lengths, an interval often ends exactly a week before the last.
table Length | minutes: Int {
  an_hour    | 60
  a_day      | 24 * 60
  three_days | 3 * 24 * 60
  a_month    | 31 * 24 * 60
}

data Transfer { moved: Amount, written: Amount }
type Transfers = List<Transfer> where it.size <= 2

// What happens to south between two measurements.
data Spell {
  length: Length,
  received: Transfers,
  sent_back: Transfer?,
  picked_up: Amount,
  spilled: Amount,
  stolen: Amount?,
  water: Amount,  // at the end
}

type Spells = List<Spell> where it.size <= 10

data Rise { end: Int, minutes: Int, amount: Int, had_transfer: Bool }

type Lease {
  north: Int = 50_000,
  south: Int = 20_000,
  water: Int = 0,
  now: Time = Time { minutes: 0 },
  rises: List<Rise> = [],
  lines: List<Text> = both_tanks(capacity),
}

fn Lease.write_gauge(edit self) { @lines.push(gauge_line(@now, [@north, @south], [0, @water])) }

fn Lease.draw(edit self, wanted: Int) -> Int {
  drawn = min(wanted, @south)
  @south -= drawn
  drawn
}

fn Lease.act(edit self, spell: Spell) {
  @now = Time { minutes: @now.minutes + spell.length.minutes }
  var rise = spell.water - @water
  @water = spell.water
  for ago, transfer in spell.received {
    @north -= transfer.moved
    @south += transfer.moved
    rise += transfer.moved
    at = Time { minutes: @now.minutes - ago }
    @lines.push(transfer_line(at, :north, transfer.written))
  }

  if spell.sent_back is some(transfer) {
    moved = @draw(transfer.moved)
    @north += moved
    rise -= moved
    @lines.push(transfer_line(@now, :south, transfer.written))
  }

  picked_up = @draw(spell.picked_up)
  spilled = @draw(spell.spilled)
  rise -= @draw(spell.stolen else 0)
  @lines.push(ticket_line(@now, :south, picked_up))
  @lines.push("loss {@now} south {decimal(spilled)}")
  @write_gauge()
  @rises.push(Rise {
    end: @now.minutes,
    minutes: spell.length.minutes,
    amount: max(rise, 0),
    had_transfer: not spell.received.is_empty(),
  })
}

fn lease_after(spells: [Spell]) -> Lease {
  var lease = Lease {}
  lease.write_gauge()
  for spell in spells { lease.act(spell) }
  lease
}

// The minutes until south is full if it goes on like this, or none if transfers aren't filling it.
fn Lease.truth(self) -> Int? {
  start = @now.minutes - max(7 * 24 * 60, (try @rises.last()).minutes)
  week = @rises.filter(rise => rise.end > start)
  risen =
    week.sum(rise => min(rise.amount, (rise.amount * (rise.end - start)).ceil_div(rise.minutes)))
  if week.count(rise => rise.had_transfer) < 2 or risen <= 100 { return none }
  (capacity - @south - @water) * (@now.minutes - max(start, 0)) / risen
}

fn Lease.forecast(self) -> Int? {
  if forecast_of(@lines, @now)[1] is :full_in(left) { left } else { none }
}

test "a tank that transfers keep filling doesn't run over before its forecast" (spells: Spells) {
  lease = lease_after(spells)
  if lease.truth() is some(full) { expect lease.forecast() is some(left) and left <= full }
}

// Rising water, or more oil than the transfers account for, would be taken for the wells' flow.
fn without_flow(spell: Spell) -> Spell {
  Spell {
    ..spell,
    received: spell.received.map(each => Transfer {
      ..each,
      written: max(each.written, each.moved),
    }),
    sent_back: spell.sent_back.map(each => Transfer { ..each, written: 0 }),
    water: 0,
  }
}

test "with no sign of the wells' flow, a tank's forecast is just that of its transfers" (
  spells: Spells,
) {
  lease = lease_after(spells.map(without_flow))
  expect lease.forecast() == lease.truth()
}
