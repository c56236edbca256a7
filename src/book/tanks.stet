// The book's tanks. Everything else knows a tank by its position among them.
import ../entry { refusal }
import ../tank_table { TankTable }
import ./lines { BadLine, Line }

pub data Tank { name: Text, tank_table: TankTable }

pub fn read_tanks(lines: [Line]) -> List<Tank> {
  var tanks = List<Tank>()
  for line in lines {
    :tank(name, tank_table) = line.entry else continue
    if tanks.any(tank => tank.name == name) {
      fail BadLine { number: line.number, reason: "there's already a tank named {name}" }
    }

    tanks.push(Tank { name, tank_table })
  }

  tanks
}

pub fn find_tank(tanks: [Tank], name: Str) -> Size {
  tanks.find_where(tank => tank.name == name) else fail refusal("there's no tank named {name}")
}
