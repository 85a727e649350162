// The cracker's shape, and whether it's clear of a wall. This is the test that every move goes
// through, so crumbs.stet proves it against a plain statement of what touching means.
import ./geometry { Direction, Pose, direction, pixel, unit }

// The cracker is a rectangle, and these are in pixels.
pub const half_length = 58
pub const half_width = 34

// Walls are measured in pixels.
pub type Pixels = Int where -2000 <= it <= 2000
pub data Block { left: Pixels, top: Pixels, right: Pixels, bottom: Pixels }
pub data Disc { x: Pixels, y: Pixels, radius: Pixels } where radius >= 0
pub type Wall = block(Block) | disc(Disc)

pub fn is_clear_of(pose: Pose, wall: Wall) -> Bool {
  claim never panics

  match wall {
    :block(block) => is_clear_of_block(pose, block)
    :disc(disc) => is_clear_of_disc(pose, disc)
  }
}

// Two rectangles are apart just when a side of one of them separates them.
pub fn is_clear_of_block(pose: Pose, block: Block) -> Bool {
  front = direction(pose.angle)
  (cos, sin) = (front.x.abs(), front.y.abs())

  // From the cracker's center to the block's, and half the block's size.
  dx = (block.left + block.right) * (pixel / 2) - pose.x
  dy = (block.top + block.bottom) * (pixel / 2) - pose.y
  wide = (block.right - block.left) * (pixel / 2)
  tall = (block.bottom - block.top) * (pixel / 2)

  (dx.abs() - wide) * unit > (half_length * cos + half_width * sin) * pixel
    or (dy.abs() - tall) * unit > (half_length * sin + half_width * cos) * pixel
    or gap_ahead(front, dx, dy) > wide * cos + tall * sin
    or gap_beside(front, dx, dy) > wide * sin + tall * cos
}

// A disc is clear if the cracker's nearest point is more than a radius from its center.
pub fn is_clear_of_disc(pose: Pose, disc: Disc) -> Bool {
  front = direction(pose.angle)
  (dx, dy) = (disc.x * pixel - pose.x, disc.y * pixel - pose.y)
  ahead = max(gap_ahead(front, dx, dy), 0)
  beside = max(gap_beside(front, dx, dy), 0)
  radius: Int = disc.radius * pixel * unit

  // The first two tests keep the squares small.
  ahead > radius or beside > radius or ahead * ahead + beside * beside > radius * radius
}

// How far past the cracker's nearer end a point is, in fine steps times `unit`. The point is given
// as an offset from the cracker's center.
fn gap_ahead(front: Direction, dx: Int, dy: Int) -> Int {
  (dx * front.x + dy * front.y).abs() - half_length * pixel * unit
}

// The same, for the cracker's nearer side.
fn gap_beside(front: Direction, dx: Int, dy: Int) -> Int {
  (dy * front.x - dx * front.y).abs() - half_width * pixel * unit
}
