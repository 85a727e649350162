// One tug by one ant. The cracker moves in steps of two pixels, and stops short of
// the first step that would touch a wall.
import ./ant { Ant }
import ./compass { finer }
import ./crumbs
import ./geometry { Pose, Ratio, direction, full_turn, pixel, turned, unit }
import ./kitchen { Kitchen }

// A whole tug slides the cracker 40 pixels.
pub const steps_in_tug = 20
pub const step_length = 2 * pixel

pub type Step = Int where 0 <= it <= steps_in_tug

// This is well outside any kitchen, and leaves room in an i32 for a whole tug.
const far = 30_000_000 * pixel

pub data Tug { ant: Ant, from: Pose, steps: Step } where -far < from.x < far, -far < from.y < far

pub fn tug(kitchen: Kitchen, ant: Ant, from: Pose) -> Tug {
  claim result.ant == ant and result.from == from
  claim result.follows_rules(kitchen)

  var pulled = Tug { ant, from, steps: 0 }
  while pulled.steps < steps_in_tug and kitchen.has_room_for(pulled.pose_at(pulled.steps + 1)) {
    invariant pulled.ant == ant and pulled.from == from and pulled.is_clear_in(kitchen)

    pulled.steps += 1
  }

  pulled
}

// The cracker touches no wall on the way, and nothing but a wall cuts the tug short.
pub spec fn Tug.follows_rules(self, kitchen: Kitchen) -> Bool {
  @is_clear_in(kitchen)
    and if @steps != steps_in_tug { not kitchen.has_room_for(@pose_at(@steps + 1)) }
}

spec fn Tug.is_clear_in(self, kitchen: Kitchen) -> Bool {
  every step in 1..=@steps { kitchen.has_room_for(@pose_at(step)) }
}

// The ant pulls in a straight line, the way that it faced when the tug began.
pub fn Tug.pose_at(self, step: Step) -> Pose {
  spec way_faced = @ant.facing.bearing(@from.angle)
  claim is_slid(result.x - @from.x, way_faced.x, step)
  claim is_slid(result.y - @from.y, way_faced.y, step)
  claim result.angle == turned(@from.angle, @ant.spin() * step)
  claim if step == 0 { result == @from }
  claim never panics

  way = direction(@ant.heading(@from.angle))
  proof rounding_is_slight(way.x, way_faced.x, step)
  proof rounding_is_slight(way.y, way_faced.y, step)
  Pose {
    x: i32(@from.x + way.x * step * step_length / unit),
    y: i32(@from.y + way.y * step * step_length / unit),
    angle: turned(@from.angle, @ant.spin() * step),
  }
}

// Whether a move along one axis is this step's share of 40 pixels, to a 16th of a pixel.
spec fn is_slid(moved: Int, bearing: Int, step: Step) -> Bool {
  error = moved * steps_in_tug * unit * finer - 40 * pixel * step * bearing
  error.abs() <= pixel / 16 * steps_in_tug * unit * finer
}

proof fn rounding_is_slight(way: Ratio, bearing: Int, step: Step) {
  require (way * finer - bearing).abs() <= 2 * finer
  claim is_slid(way * step * step_length / unit, bearing, step)
}

pub fn Tug.end(self) -> Pose { @pose_at(@steps) }

pub fn Tug.was_stopped(self) -> Bool { @steps < steps_in_tug }

// A slide of at most 2 pixels along each axis, and a turn of at most 1.25 degrees either way.
pub spec fn is_small_step(here: Pose, next: Pose) -> Bool {
  turn = (next.angle - here.angle).abs()
  crumbs.is_near(here, next) and min(turn, full_turn - turn) <= 5
}

// A step is tiny beside the cracker, which is why it can't hop over a wall.
pub proof fn steps_are_small(pulled: Tug, step: Step) {
  require step < steps_in_tug

  spec (here, next) = (pulled.pose_at(step), pulled.pose_at(step + 1))
  claim is_small_step(here, next)
  claim next.angle == turned(here.angle, pulled.ant.spin())
}
