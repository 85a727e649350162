// What the table of directions has to be like. The claims about walls and tugs all go by that
// table, so the build checks each entry against these rules, which don't rest on `cos` and `sin`.
import ./geometry { Direction, full_turn, unit }

pub type Compass = List<Direction>
  where it.size == full_turn,
    it[0].x == unit,
    every angle in 0..full_turn { is_nearly_unit(it[angle]) },
    every angle in 0..full_turn { is_just_before(it[angle], it[(angle + 1) % full_turn]) },
    every angle in 0..full_turn {
      every count in 0..8 {
        is_along(
          it[(angle + count * eighth) % full_turn],
          bearing(it[angle], aheads[count], rights[count]),
        )
      }
    }

pub type Sign = Int where -1 <= it <= 1

// Each eighth of a turn, clockwise, as how much it points ahead and how much to the right.
const eighth = full_turn / 8
const aheads: [Sign; 8] = [1, 1, 0, -1, -1, -1, 0, 1]
const rights: [Sign; 8] = [0, 1, 1, 1, 0, -1, -1, -1]

// A Bearing is a Direction that's measured more finely, and so is this many times as long.
pub const finer = 10_000
pub data Bearing { x: i32, y: i32 }

// The way that's this much ahead of `front`, and this much to its right.
pub fn bearing(front: Direction, ahead: Sign, right: Sign) -> Bearing {
  // A diagonal has to be divided by the square root of 2.
  scale = if ahead != 0 and right != 0 { 7071 } else { finer }
  Bearing {
    x: i32((ahead * front.x - right * front.y) * scale),
    y: i32((ahead * front.y + right * front.x) * scale),
  }
}

// Whether the two differ by no more than rounding explains.
pub fn is_along(way: Direction, exact: Bearing) -> Bool {
  (way.x * finer - exact.x).abs() <= 2 * finer and (way.y * finer - exact.y).abs() <= 2 * finer
}

pub fn is_nearly_unit(way: Direction) -> Bool {
  way.x * way.x + way.y * way.y >= (unit - 2) * (unit - 2)
}

// A quarter of a degree clockwise is a sideways move of 17.9, for a line that's `unit` long.
fn is_just_before(way: Direction, next: Direction) -> Bool {
  16 * unit < way.x * next.y - way.y * next.x < 20 * unit and way.x * next.x + way.y * next.y > 0
}
