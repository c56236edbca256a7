// Acts out a lease where the truth is known, writes down only what the family would see, and checks
// that the report finds the truth again. All amounts are in hundredths of a barrel.
import random
import ../book
import ../ledger { Period }
import ../report
import ./model_book { decimal, inches }

// No two tanks have the same table. c is narrow for its first 100 inches.
table Tank | rows: Str {
  a        | "1000ft=60000"
  b        | "1000ft=120000"
  c        | "100in=200 1000ft=119200"
  spare    | "1000ft=12000"
  reserve  | "1000ft=24000"
}

// The wells never flow into the two spare tanks, and no transfer joins those to the others. So all
// that's stolen from them can be seen.
type WorkingTank = Tank where it is :a | :b | :c
type SpareTank = Tank where it is :spare | :reserve

type WellName = smith | jones | creek
type Amount = Int where 0 <= it <= 20_000

type Step =
  | start_well(WellName, WorkingTank)
  | stop_well(WellName)
  | test_well(WellName, per_hour: Amount)
  | add_water(WorkingTank, Amount)
  | drain_water(WorkingTank)
  | pick_up(WorkingTank, Amount)
  | spill(WorkingTank, Amount)
  | transfer(WorkingTank, WorkingTank, moved: Amount, written: Amount)
  | transfer_spare(SpareTank, SpareTank, moved: Amount, written: Amount)
  | steal(SpareTank, Amount)
  | measure

// At up to two hours each, these fit in January, and can't fill a tank.
type Steps = List<Step> where it.size <= 40

data Truth {
  start_hour: Int,
  opening: Int,
  made: List<Int> = [0, 0, 0],  // by each well
  hours: List<Int> = [0, 0, 0],
  picked_up: Int = 0,
  spilled: Int = 0,
  stolen: Int = 0,
}

data TrueWell { per_hour: Int, is_tested: Bool = false, flows_to: Tank? }

// What a tank holds going by its last measurement, and its tickets and spills since.
data Held { oil: Int, water: Int }

type Lease {
  writes_same: Bool,
  on_paper: Map<Tank, Held> = Map(),  // for each tank that's had no transfer since it was measured
  oil: List<Int> = [5000, 12_345, 0, 30_000, 700],
  water: List<Int> = [300, 0, 0, 0, 0],
  wells: List<TrueWell> = [
    TrueWell { per_hour: 25, flows_to: :a },
    TrueWell { per_hour: 17, flows_to: :b },
    TrueWell { per_hour: 9, flows_to: none },
  ],
  hour: Int = 0,
  truth: Truth = Truth { start_hour: 0, opening: 48_045 },
  total_hours: List<Int> = [0, 0, 0],
  lines: List<Text> = [],
  rows: List<Text> = [],
  well_rows: List<Text> = [],
}

fn Tank.depth_of(self, amount: Int) -> Text {
  thousandths = match self {
    :a => amount * 2
    :b => amount
    :c => if amount <= 20_000 { amount * 5 } else { 100_000 + amount - 20_000 }
    :spare => amount * 10
    :reserve => amount * 5
  }

  inches(thousandths)
}

fn Lease.now(self) -> Text {
  "2027-01-{(1 + @hour / 24).zero_pad(2)}T{(@hour % 24).zero_pad(2)}:00"
}

fn Lease.draw(edit self, tank: Tank, wanted: Int) -> Int {
  drawn = min(wanted, @oil[Int(tank)])
  @oil[Int(tank)] -= drawn
  drawn
}

fn Lease.draw_openly(edit self, tank: Tank, wanted: Int) -> Int {
  drawn = @draw(tank, wanted)
  if edit @on_paper.get(tank) is some(held) { held.oil -= drawn }
  drawn
}

fn Lease.transfer(edit self, from: Tank, to: Tank, moved: Int, written: Int) {
  if from == to { return }
  drawn = @draw(from, moved)
  @oil[Int(to)] += drawn
  @on_paper.retain((tank, _) => tank != from and tank != to)
  @lines.push("transfer {@now()} {from} {to} {decimal(written)}")
}

fn Lease.write_test(edit self, name: WellName) {
  @wells[Int(name)].is_tested = true
  @lines.push("test {@now()} {name} {decimal(24 * @wells[Int(name)].per_hour)}")
}

// The family leaves out a well's hours whenever the book would assume them.
fn Lease.write_gauge(edit self) {
  readings = Tank.all.map(tank => {
    held = Held { oil: @oil[Int(tank)], water: @water[Int(tank)] }
    if @writes_same and @on_paper.get(tank) == held { return "{tank}=same" }
    @on_paper[tank] = held
    "{tank}={tank.depth_of(held.oil + held.water)},{tank.depth_of(held.water)}"
  })

  hours = WellName.all.filter_map(name => {
    assumed = if @wells[Int(name)].is_tested { @hour - @truth.start_hour } else { 0 }
    pumped = @truth.hours[Int(name)]
    if pumped == assumed { none } else { some("{name}={pumped}") }
  })

  @lines.push("gauge {@now()} {readings.join(" ")} hours {hours.join(" ")}")
}

fn Lease.pump_for_an_hour(edit self) {
  @hour += 1
  for at, well in copy @wells {
    tank = well.flows_to else continue
    @oil[Int(tank)] += well.per_hour
    @truth.made[at] += well.per_hour
    @truth.hours[at] += 1
    @total_hours[at] += 1
  }
}

fn Lease.measure(edit self) {
  @write_gauge()
  made = @truth.made.sum()
  amounts = [@truth.opening, made, @truth.picked_up, @truth.spilled, @truth.stolen, @oil.sum()]
  @rows.push("{@now()} {amounts.map(decimal).join(" ")}")

  is_unknown =
    WellName.all.any(name => @truth.hours[Int(name)] > 0 and not @wells[Int(name)].is_tested)
  shares: List<Int> = if is_unknown { [0, 0, 0, made] } else { @truth.made + [0] }
  @well_rows.push("{@now()} {shares.map(decimal).join(" ")}")
  @truth = Truth { start_hour: @hour, opening: @oil.sum() }
}

fn Lease.act(edit self, step: Step) {
  // A well keeps to one rate in an interval, or no test could tell what it made.
  if step is :test_well(name, per_hour) {
    if @truth.hours[Int(name)] > 0 { @act(:measure) }
    @wells[Int(name)].per_hour = per_hour
  }

  @pump_for_an_hour()
  match step {
    :start_well(name, tank) => @wells[Int(name)].flows_to = tank
    :stop_well(name) => @wells[Int(name)].flows_to = none
    :test_well(name, _) => @write_test(name)
    :add_water(tank, amount) => @water[Int(tank)] += amount
    :drain_water(tank) => @water[Int(tank)] = 0
    :pick_up(tank, amount) => {
      drawn = @draw_openly(tank, amount)
      @truth.picked_up += drawn
      @lines.push("ticket {@now()} {@hour} {tank} {decimal(drawn)}")
    }
    :spill(tank, amount) => {
      drawn = @draw_openly(tank, amount)
      @truth.spilled += drawn
      @lines.push("loss {@now()} {tank} {decimal(drawn)}")
    }
    :transfer(from, to, moved, written) => @transfer(from, to, moved, written)
    :transfer_spare(from, to, moved, written) => @transfer(from, to, moved, written)
    :steal(tank, amount) => {
      stolen = @draw(tank, amount)
      @truth.stolen += stolen
    }
    :measure => @measure()
  }
}

fn check_report(steps: [Step], seed: u64, writes_same: Bool = false) {
  var lease = Lease { writes_same }
  for tank in Tank.all { lease.lines.push("tank {tank} {tank.rows}") }
  lease.write_test(:smith)
  lease.write_test(:jones)
  lease.write_gauge()
  for step in steps { lease.act(step) }
  lease.act(:measure)

  // The wells' own lines set the order of the report's columns, so they aren't shuffled.
  var rng = random.new(seed)
  rng.shuffle(edit lease.lines)
  written = book.parse(lease.lines.join("\n") + "\nwell smith\nwell jones\nwell creek")
  printed = report.text(ledger.intervals(written), written.wells, Period { from: none, to: none })
    .lines()
    .map(line => line.words().list().join(" "))
  expect printed.filter(line => line.starts_with("2027")) == lease.rows + lease.well_rows
  expect printed.has("Measured smith jones creek Unshared")
  expect printed.has("Hours pumped {lease.total_hours.map(hours => "{hours}.0").join(" ")}")
}

test "the report finds what really happened, in whatever order it was entered" (
  steps: Steps,
  seed: u64,
) {
  check_report(steps, seed)
}

test "the report is true when tanks that changed only by tickets and spills are written as same" (
  steps: Steps,
  seed: u64,
) {
  check_report(steps, seed, writes_same: true)
}

test "a theft shows on a day when the working tanks and the spare ones each had a transfer" {
  check_report(
    [:transfer(:a, :b, 900, 1000), :transfer_spare(:spare, :reserve, 500, 400), :steal(:spare, 80)],
    0,
  )
}
