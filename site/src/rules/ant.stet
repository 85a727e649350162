// An ant on the cracker's rim. It turns with the cracker, so its grip and its facing are given as
// the cracker sees them: x is forward, and y is to the right.
import ./compass { Bearing }
import ./cracker { half_length, half_width }
import ./geometry { Angle, degrees, direction, turned }

pub type Letter = u8 where 'a' <= it <= 'z'

pub table Facing | x: Int | y: Int {
  ahead          | 1      | 0
  ahead_right    | 1      | 1
  right          | 0      | 1
  back_right     | -1     | 1
  back           | -1     | 0
  back_left      | -1     | -1
  left           | 0      | -1
  ahead_left     | 1      | -1
}

pub data Grip { x: Int, y: Int }
  where -half_length <= x <= half_length and -half_width <= y <= half_width,
    x.abs() == half_length or y.abs() == half_width

pub data Ant { letter: Letter, grip: Grip, facing: Facing }

// Which way a facing points across the kitchen. This goes by the table's columns, while `heading`
// goes by the order of its rows.
pub spec fn Facing.bearing(self, cracker_angle: Angle) -> Bearing {
  compass.bearing(direction(cracker_angle), @x, @y)
}

// Which way the ant pulls across the kitchen, when the cracker is at this angle.
pub fn Ant.heading(self, cracker_angle: Angle) -> Angle {
  claim compass.is_along(direction(result), @facing.bearing(cracker_angle))

  turned(cracker_angle, degrees(45 * Int(@facing)))
}

// How much the ant turns the cracker in one step of a tug. The further its line of pull passes from
// the center, the more it turns. Clockwise is positive.
pub fn Ant.spin(self) -> Int {
  spec torque = @grip.x * @facing.y - @grip.y * @facing.x
  claim (result > 0) == (torque > 0) and (result < 0) == (torque < 0)
  claim result.abs() <= 5

  leverage = @grip.x * @facing.y - @grip.y * @facing.x

  // A diagonal facing is longer than a straight one, by about 21 to 15.
  per_spin = if @facing.x != 0 and @facing.y != 0 { 21 } else { 15 }
  if leverage < 0 { leverage.floor_div(per_spin) } else { leverage.ceil_div(per_spin) }
}
