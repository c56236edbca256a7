// A tank's table, which turns a depth into barrels.
import ./units { Barrels, Depth, Volume }

pub data Row { depth: Depth, barrels: Volume }

// The first row is the empty tank, and the last is the full one.
pub type TankTable { pub readonly rows: List<Row> }
  claim @rows.size >= 2 and @rows[0].depth == 0 and @rows[0].barrels == 0
  claim every i in 0..@rows.size {
    every j in 0..i { rises(@rows[j], @rows[i]) }
  }

// What the tape showed: the top of the liquid, and the top of the water that lies under the oil.
pub data Reading { depth: Depth, water_depth: Depth } where water_depth <= depth

pub data Contents { oil: Volume, water: Volume }

fn rises(lower: Row, upper: Row) -> Bool {
  lower.depth < upper.depth and lower.barrels < upper.barrels
}

// Returns none unless the depths and the barrels both rise. The row for an empty tank is optional.
pub fn TankTable.of(given: [Row]) -> TankTable? {
  claim if result is some(tank) { tank.rows == given or tank.rows[1..] == given }

  empty = Row { depth: 0, barrels: 0 }
  var rows: List<Row> = [empty]
  for at, row in given {
    if at == 0 and row == empty { continue }
    if not rises(rows[rows.size - 1], row) { return none }
    rows.push(row)
  }

  if rows.size < 2 { none } else { TankTable { rows } }
}

pub fn TankTable.top(self) -> Row {
  claim @rows.has(result)
    and @rows.all(row => row.depth <= result.depth and row.barrels <= result.barrels)

  @rows[@rows.size - 1]
}

spec fn is_on_line(lower: Row, upper: Row, depth: Depth, barrels: Volume) -> Bool {
  height = upper.depth - lower.depth
  error = (barrels.units - lower.barrels.units) * height
    - (upper.barrels.units - lower.barrels.units) * (depth - lower.depth)
  -height <= 2 * error <= height
}

// Follows a straight line between two rows, to the nearest hundredth of a barrel.
fn interpolate(lower: Row, upper: Row, depth: Depth) -> Volume {
  require rises(lower, upper), lower.depth <= depth <= upper.depth
  claim lower.barrels <= result <= upper.barrels
  claim if depth == upper.depth { result == upper.barrels }
  claim is_on_line(lower, upper, depth, result)

  height = upper.depth - lower.depth
  held = (upper.barrels - lower.barrels).units
  lower.barrels + Barrels.units((held * (depth - lower.depth) + height / 2) / height)
}

pub fn TankTable.barrels_at(self, depth: Depth) -> Volume {
  require depth <= @top().depth
  claim every row in @rows {
    if row.depth == depth { result == row.barrels }
  }

  claim every row in @rows {
    if row.depth <= depth { row.barrels <= result }
  }

  claim every row in @rows {
    if row.depth >= depth { row.barrels >= result }
  }

  // Between two rows, it's within half a hundredth of a barrel of the straight line.
  claim every i in 1..@rows.size {
    if @rows[i - 1].depth < depth <= @rows[i].depth {
      is_on_line(@rows[i - 1], @rows[i], depth, result)
    }
  }

  above = @rows.partition_point(row => row.depth < depth)
  if above == 0 { 0 } else { interpolate(@rows[above - 1], @rows[above], depth) }
}

// A deeper reading never means fewer barrels.
pub proof fn deeper_holds_more(tank: TankTable, shallow: Depth, deep: Depth) {
  require shallow <= deep <= tank.top().depth
  claim tank.barrels_at(shallow) <= tank.barrels_at(deep)
}

// Returns none if the reading is above the top of the table. The water is looked up by itself,
// since an inch at the bottom of a tank needn't hold as much as an inch at the top.
pub fn TankTable.contents(self, reading: Reading) -> Contents? {
  claim (result is none) == (reading.depth > @top().depth)
  claim if result is some(held) {
    held.water == @barrels_at(reading.water_depth)
      and held.oil + held.water == @barrels_at(reading.depth)
  }

  // A tank that holds only water has no oil.
  claim if result is some(held) and reading.water_depth == reading.depth { held.oil == 0 }

  if reading.depth > @top().depth { return none }
  water = @barrels_at(reading.water_depth)
  Contents { oil: @barrels_at(reading.depth) - water, water }
}
