// Positions and angles. They are whole numbers, so a list of words makes exactly the same journey
// on every device, and the prover can reason about it. As on a canvas, y grows downward, and so a
// growing angle turns clockwise.
import math { tau }
import ./compass { Compass }

// A position is measured in fine steps, and this many of them make a pixel of the picture.
pub const pixel = 64

// An angle is measured in quarters of a degree.
pub const full_turn = 1440

// The length of a Direction, before it's rounded.
pub const unit = 4096

pub type Angle = Int where 0 <= it < full_turn
pub type Ratio = Int where -unit <= it <= unit

// Where the cracker's center is, and which way its front points.
pub data Pose { x: i32, y: i32, angle: Angle }

// An angle's cosine and sine, times `unit`. They are rounded toward zero, so a Direction is never
// too long, which the proofs about walls depend on.
pub data Direction { x: Ratio, y: Ratio } where x * x + y * y <= unit * unit

const directions: Compass = List.filled_by(full_turn, angle => {
  Direction { x: scaled(radians(angle).cos()), y: scaled(radians(angle).sin()) }
})

fn scaled(ratio: F64) -> Ratio { (ratio * F64(unit)).trunc().to_int_clamped(-unit, unit) }

pub fn direction(angle: Angle) -> Direction {
  claim compass.is_nearly_unit(result)

  directions[angle]
}

pub fn turned(angle: Angle, change: Int) -> Angle {
  claim (angle + change - result) % full_turn == 0

  (angle + change).floor_mod(full_turn)
}

pub fn degrees(count: Int) -> Angle { turned(0, count * full_turn / 360) }

pub fn radians(angle: Int) -> F64 { F64(angle) * tau / F64(full_turn) }

// The pose whose center is at this pixel.
pub fn Pose.at(x: Int, y: Int, angle: Angle = 0) -> Pose {
  Pose { x: i32(x * pixel), y: i32(y * pixel), angle }
}

expect direction(degrees(0)) == Direction { x: unit, y: 0 }
expect direction(degrees(90)) == Direction { x: 0, y: unit }
expect direction(degrees(-45)) == Direction { x: 2896, y: -2896 }
expect turned(degrees(350), degrees(20)) == degrees(10)
