// Acts out a lease where the truth is known, writes down only what the family would see, and checks
// that the report finds the truth again. All amounts are in hundredths of a barrel.
import random
import ./book
import ./ledger { Period }
import ./report

type Tank = a | b | c
type Amount = Int where 0 <= it <= 20_000

type Step =
  | pump(Tank, Amount)
  | add_water(Tank, Amount)
  | drain_water(Tank)
  | pick_up(Tank, Amount)
  | spill(Tank, Amount)
  | transfer(Tank, Tank, moved: Amount, written: Amount)
  | steal_from_spare_tank(Amount)
  | measure

// At an hour each, these fit in January, and can't fill a tank.
type Steps = List<Step> where it.size <= 40

data Truth { opening: Int, pumped: Int = 0, picked_up: Int = 0, spilled: Int = 0, stolen: Int = 0 }

type Lease {
  oil: List<Int> = [5000, 12_345, 0],
  water: List<Int> = [300, 0, 0],
  spare_oil: Int = 30_000,
  hour: Int = 0,
  truth: Truth = Truth { opening: 47_345 },
  lines: List<Text> = [],
  rows: List<Text> = [],
}

fn decimal(hundredths: Int) -> Text { "{hundredths / 100}.{(hundredths % 100).zero_pad(2)}" }

fn Lease.now(self) -> Text {
  "2027-01-{(1 + @hour / 24).zero_pad(2)}T{(@hour % 24).zero_pad(2)}:00"
}

fn Lease.draw(edit self, tank: Tank, wanted: Int) -> Int {
  drawn = min(wanted, @oil[Int(tank)])
  @oil[Int(tank)] -= drawn
  drawn
}

// Each inch is a barrel.
fn Lease.write_gauge(edit self) {
  readings = Tank.all.map(tank => {
    water = @water[Int(tank)]
    "{tank}={decimal(@oil[Int(tank)] + water)}in,{decimal(water)}in"
  })

  @lines.push("gauge {@now()} {readings.join(" ")} spare={decimal(@spare_oil)}in,0in")
}

fn Lease.act(edit self, step: Step) {
  @hour += 1
  match step {
    :pump(tank, amount) => {
      @oil[Int(tank)] += amount
      @truth.pumped += amount
    }
    :add_water(tank, amount) => @water[Int(tank)] += amount
    :drain_water(tank) => @water[Int(tank)] = 0
    :pick_up(tank, amount) => {
      drawn = @draw(tank, amount)
      @truth.picked_up += drawn
      @lines.push("ticket {@now()} {@hour} {tank} {decimal(drawn)}")
    }
    :spill(tank, amount) => {
      drawn = @draw(tank, amount)
      @truth.spilled += drawn
      @lines.push("loss {@now()} {tank} {decimal(drawn)}")
    }
    :transfer(from, to, moved, written) => if from != to {
      drawn = @draw(from, moved)
      @oil[Int(to)] += drawn
      @lines.push("transfer {@now()} {from} {to} {decimal(written)}")
    }
    :steal_from_spare_tank(amount) => {
      stolen = min(amount, @spare_oil)
      @spare_oil -= stolen
      @truth.stolen += stolen
    }
    :measure => {
      @write_gauge()
      closing = @oil.sum() + @spare_oil
      amounts = [
        @truth.opening,
        @truth.pumped,
        @truth.picked_up,
        @truth.spilled,
        @truth.stolen,
        closing,
      ]
      @rows.push("{@now()} {amounts.map(decimal).join(" ")}")
      @truth = Truth { opening: closing }
    }
  }
}

test "the report finds what really happened, in whatever order it was entered" (
  steps: Steps,
  seed: u64,
) {
  var lease = Lease {}
  for name in ["a", "b", "c", "spare"] { lease.lines.push("tank {name} 1000ft=12000") }
  lease.write_gauge()
  for step in steps { lease.act(step) }
  lease.act(:measure)

  var rng = random.new(seed)
  rng.shuffle(edit lease.lines)
  record = ledger.intervals(book.parse(lease.lines.join("\n")))
  printed = report.text(record, [], Period { from: none, to: none }).lines()
  expect printed.filter(line => line.starts_with("2027")).map(line => line.words().list().join(" "))
    == lease.rows
}
