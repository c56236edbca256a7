// Acts out two tanks that fill steadily, and checks the forecast against the minute at which each
// would really be full. All amounts are in hundredths of a barrel.
import ../forecast { Outlook }
import ../units { Time }
import ./model_book { Tank, both_tanks, forecast_of, gauge_line, ticket_line, transfer_line }

const capacity = 20_000

type Amount = Int where 0 <= it <= capacity
type Hours = Int where 1 <= it <= 100
type PerHour = Int where 0 <= it <= 100

data Flow { oil: PerHour, water: PerHour }

type Step = wait(Hours) | pick_up(Tank, Amount) | transfer_from(Tank, Amount) | measure
type Steps = List<Step> where it.size <= 20

// From one measurement to the next. The lists have an item for each tank.
data Spell { start: Int, end: Int, rise: List<Int> = [0, 0], received: List<Bool> = [false, false] }

fn Spell.rise_since(self, start: Int, tank: Tank) -> Int {
  (max(@rise[Int(tank)], 0) * (@end - max(@start, start))).ceil_div(@end - @start)
}

type Lease {
  flows: List<Flow>,
  oil: List<Int> = [9000, 1000],
  water: List<Int> = [400, 0],
  now: Time = Time { minutes: 0 },
  spells: List<Spell> = [],
  current: Spell = Spell { start: 0, end: 0 },
  lines: List<Text> = both_tanks(capacity),
}

fn Lease.room(self, tank: Tank) -> Int { capacity - @oil[Int(tank)] - @water[Int(tank)] }

fn Lease.per_hour(self, tank: Tank) -> Int { @flows[Int(tank)].oil + @flows[Int(tank)].water }

// Returns false if a tank would run over, which ends the story.
fn Lease.pass_an_hour(edit self) -> Bool {
  if Tank.all.any(tank => @room(tank) < @per_hour(tank)) { return false }
  @now = Time { minutes: @now.minutes + 60 }
  @current.end = @now.minutes
  for tank in 0..2 {
    @current.rise[tank] += @flows[tank].oil + @flows[tank].water
    @oil[tank] += @flows[tank].oil
    @water[tank] += @flows[tank].water
  }

  true
}

fn Lease.act(edit self, step: Step) {
  if not @pass_an_hour() { return }
  match step {
    :wait(hours) => for _ in 1..hours { _ = @pass_an_hour() }
    :pick_up(tank, wanted) => {
      drawn = min(wanted, @oil[Int(tank)])
      @oil[Int(tank)] -= drawn
      @lines.push(ticket_line(@now, tank, drawn))
    }
    :transfer_from(from, wanted) => {
      to = from.other()
      drawn = min(wanted, min(@oil[Int(from)], @room(to)))
      @oil[Int(from)] -= drawn
      @oil[Int(to)] += drawn
      @current.rise[Int(from)] -= drawn
      @current.rise[Int(to)] += drawn
      @current.received[Int(to)] = true
      @lines.push(transfer_line(@now, from, drawn))
    }
    :measure => {
      @lines.push(gauge_line(@now, @oil, @water))
      @spells.push(@current)
      @current = Spell { start: @now.minutes, end: @now.minutes }
    }
  }
}

fn Lease.truth(self, tank: Tank) -> Outlook {
  // A tank that transfers keep filling goes on rising as measured, from the last measurement.
  start = max(min(@current.start - 7 * 24 * 60, @spells[@spells.size - 1].start), 0)
  week = @spells.filter(spell => spell.end > start)
  risen = week.sum(spell => spell.rise_since(start, tank))
  minutes = @current.start - start
  if week.count(spell => spell.received[Int(tank)]) >= 2
      and risen > 100
      and risen * 60 > @per_hour(tank) * minutes {
    elapsed = @now.minutes - @current.start
    return :full_in(
      max((@room(tank) + @per_hour(tank) * elapsed / 60) * minutes / risen - elapsed, 0)
    )
  }

  if @per_hour(tank) > 0 { return :full_in(@room(tank) * 60 / @per_hour(tank)) }
  if @room(tank) == 0 { :full_in(0) } else { :not_filling }
}

// A tank that's overdue is just full.
fn from_now(found: Outlook) -> Outlook {
  if found is :full_in(minutes) { :full_in(max(minutes, 0)) } else { found }
}

fn check_forecast(north: Flow, south: Flow, steps: [Step]) {
  var lease = Lease { flows: [north, south] }
  lease.lines.push(gauge_line(lease.now, lease.oil, lease.water))
  lease.act(:measure)
  for step in steps {
    lease.act(step)
    found = forecast_of(lease.lines.reversed(), lease.now)
    expect found.map(from_now).reversed() == Tank.all.map(tank => lease.truth(tank))
  }
}

test "with steady wells and true entries, the forecast is right to the minute" (
  north: Flow,
  south: Flow,
  steps: Steps,
) {
  check_forecast(north, south, steps)
}

test "transfers add to a tank's rising water" {
  check_forecast(Flow { oil: 0, water: 0 }, Flow { oil: 0, water: 12 }, [
    :transfer_from(:north, 28),
    :measure,
    :transfer_from(:north, 13),
    :measure,
    :wait(5),
  ])
}
