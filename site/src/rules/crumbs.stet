// Where each point of the cracker is, and the proof that `is_clear_of` misses none of them. None of
// this file runs.
import ./cracker { Block, Disc, Wall, half_length, half_width, is_clear_of }
import ./geometry { Direction, Pose, direction, pixel, unit }

// Nothing here is rounded, so a pixel is this many steps.
const scale = pixel * unit

// A crumb is any point of the cracker. It's given in fine steps from the center: forward, and to
// the cracker's right.
pub spec fn is_crumb(forward: Int, right: Int) -> Bool {
  forward.abs() <= half_length * pixel and right.abs() <= half_width * pixel
}

// Whether that crumb is inside the wall, or on its edge.
pub spec fn is_in_wall(pose: Pose, forward: Int, right: Int, wall: Wall) -> Bool {
  front = direction(pose.angle)
  x = pose.x * unit + forward * front.x - right * front.y
  y = pose.y * unit + forward * front.y + right * front.x
  match wall {
    :block(block) => {
      block.left * scale <= x <= block.right * scale
        and block.top * scale <= y <= block.bottom * scale
    }
    :disc(disc) => {
      squared(disc.x * scale - x) + squared(disc.y * scale - y) <= squared(disc.radius * scale)
    }
  }
}

// Whether the middle crumb is in the nest's hole, or on its edge.
pub spec fn is_over_nest(pose: Pose, nest: Disc) -> Bool { is_in_wall(pose, 0, 0, :disc(nest)) }

spec fn squared(n: Int) -> Int { n * n }

// If the cracker is said to be clear of a wall, then not one crumb of it touches that wall.
pub proof fn no_crumb_touches(pose: Pose, wall: Wall, forward: Int, right: Int) {
  require is_clear_of(pose, wall), is_crumb(forward, right)
  claim not is_in_wall(pose, forward, right, wall)

  match wall {
    :block(block) => misses_block(pose, block, forward, right)
    :disc(disc) => misses_disc(pose, disc, forward, right)
  }
}

proof fn misses_block(pose: Pose, block: Block, forward: Int, right: Int) {
  require cracker.is_clear_of_block(pose, block), is_crumb(forward, right)
  claim not is_in_wall(pose, forward, right, :block(block))

  if not is_in_wall(pose, forward, right, :block(block)) { return }
  front = direction(pose.angle)
  (c, s) = (front.x, front.y)
  dx = (block.left + block.right) * (pixel / 2) - pose.x
  dy = (block.top + block.bottom) * (pixel / 2) - pose.y
  wide = (block.right - block.left) * (pixel / 2)
  tall = (block.bottom - block.top) * (pixel / 2)

  // From the crumb to the block's center.
  x = dx * unit - (forward * c - right * s)
  y = dy * unit - (forward * s + right * c)

  // A crumb in the block would be on both sides of each line that might separate the two.
  sum_is_bounded(forward, right, half_length * pixel, half_width * pixel, c, -s)
  sum_is_bounded(forward, right, half_length * pixel, half_width * pixel, s, c)
  sum_is_bounded(x, y, wide * unit, tall * unit, c, s)
  sum_is_bounded(x, y, wide * unit, tall * unit, -s, c)
  gaps_are_real(front, dx, dy, forward, right, x, y)
}

proof fn misses_disc(pose: Pose, disc: Disc, forward: Int, right: Int) {
  require cracker.is_clear_of_disc(pose, disc), is_crumb(forward, right)
  claim not is_in_wall(pose, forward, right, :disc(disc))

  front = direction(pose.angle)
  (c, s) = (front.x, front.y)
  (dx, dy) = (disc.x * pixel - pose.x, disc.y * pixel - pose.y)
  ahead = max((dx * c + dy * s).abs() - half_length * scale, 0)
  beside = max((dy * c - dx * s).abs() - half_width * scale, 0)

  // From the crumb to the disc's center.
  x = dx * unit - (forward * c - right * s)
  y = dy * unit - (forward * s + right * c)

  // The crumb is at least as far from the disc's center as the cracker's nearest point is.
  gaps_are_real(front, dx, dy, forward, right, x, y)
  gaps_bound_distance(c, s, x, y, ahead, beside)
  is_past_radius(ahead, beside, disc.radius * scale)
}

// If the cracker is clear of a wall, then so is any spot that its center could reach in one step.
// Such a spot is given as the middle crumb of another pose.
pub proof fn middle_is_clear(pose: Pose, wall: Wall, spot: Pose) {
  require is_clear_of(pose, wall), is_near(pose, spot)
  claim not is_in_wall(spot, 0, 0, wall)

  match wall {
    :block(block) => middle_misses_block(pose, block, spot)
    :disc(disc) => middle_misses_disc(pose, disc, spot)
  }
}

// At most 2 pixels apart along each axis.
pub spec fn is_near(pose: Pose, spot: Pose) -> Bool {
  -2 * pixel <= spot.x - pose.x <= 2 * pixel and -2 * pixel <= spot.y - pose.y <= 2 * pixel
}

proof fn middle_misses_block(pose: Pose, block: Block, spot: Pose) {
  require cracker.is_clear_of_block(pose, block), is_near(pose, spot)
  claim not is_in_wall(spot, 0, 0, :block(block))

  if not is_in_wall(spot, 0, 0, :block(block)) { return }
  front = direction(pose.angle)
  dx = (block.left + block.right) * (pixel / 2) - pose.x
  dy = (block.top + block.bottom) * (pixel / 2) - pose.y
  wide = (block.right - block.left) * (pixel / 2)
  tall = (block.bottom - block.top) * (pixel / 2)

  // The block would be too near the center for any of the four lines to separate them.
  prove front.x.abs() + front.y.abs() >= unit / 2
  sum_is_bounded(dx, dy, wide + 2 * pixel, tall + 2 * pixel, front.x, front.y)
  sum_is_bounded(dx, dy, wide + 2 * pixel, tall + 2 * pixel, -front.y, front.x)
}

proof fn middle_misses_disc(pose: Pose, disc: Disc, spot: Pose) {
  require cracker.is_clear_of_disc(pose, disc), is_near(pose, spot)
  claim not is_in_wall(spot, 0, 0, :disc(disc))

  front = direction(pose.angle)
  (c, s) = (front.x, front.y)
  (dx, dy) = (disc.x * pixel - pose.x, disc.y * pixel - pose.y)
  ahead = max((dx * c + dy * s).abs() - half_length * scale, 0)
  beside = max((dy * c - dx * s).abs() - half_width * scale, 0)

  // The spot is under the cracker, so it's no nearer to the disc than the cracker is.
  sum_is_bounded(spot.x - pose.x, spot.y - pose.y, 2 * pixel, 2 * pixel, c, s)
  sum_is_bounded(spot.x - pose.x, spot.y - pose.y, 2 * pixel, 2 * pixel, -s, c)
  (x, y) = ((disc.x * pixel - spot.x) * unit, (disc.y * pixel - spot.y) * unit)
  gaps_bound_distance(c, s, x, y, ahead, beside)
  is_past_radius(ahead, beside, disc.radius * scale)
}

proof fn sum_is_bounded(a: Int, b: Int, most_a: Int, most_b: Int, c: Int, s: Int) {
  require a.abs() <= most_a, b.abs() <= most_b
  claim (a * c + b * s).abs() <= most_a * c.abs() + most_b * s.abs()
}

// A point that's some way past the cracker's end or side is at least that far from each crumb.
proof fn gaps_are_real(
  front: Direction,
  dx: Int,
  dy: Int,
  forward: Int,
  right: Int,
  x: Int,
  y: Int,
) {
  require is_crumb(forward, right)
  require x == dx * unit - (forward * front.x - right * front.y)
  require y == dy * unit - (forward * front.y + right * front.x)
  claim (x * front.x + y * front.y).abs()
    >= ((dx * front.x + dy * front.y).abs() - half_length * scale) * unit
  claim (y * front.x - x * front.y).abs()
    >= ((dy * front.x - dx * front.y).abs() - half_width * scale) * unit

  length = front.x * front.x + front.y * front.y

  // Along each of the cracker's axes, only one of the crumb's two offsets counts.
  prove x * front.x + y * front.y == (dx * front.x + dy * front.y) * unit - forward * length
  prove y * front.x - x * front.y == (dy * front.x - dx * front.y) * unit - right * length
}

// This is Pythagoras, along the cracker's own axes.
proof fn gaps_bound_distance(c: Int, s: Int, x: Int, y: Int, ahead: Int, beside: Int) {
  require c * c + s * s <= unit * unit
  require 0 <= ahead * unit <= (x * c + y * s).abs(), 0 <= beside * unit <= (y * c - x * s).abs()
  claim squared(ahead) + squared(beside) <= squared(x) + squared(y)

  (along, across) = ((x * c + y * s).abs(), (y * c - x * s).abs())

  // Each gap is within the distance along its axis, and so its square is too.
  product_grows(ahead * unit, ahead * unit, along, along)
  product_grows(beside * unit, beside * unit, across, across)

  // Turning the axes scales a distance only by the length of the direction.
  prove squared(along) + squared(across) == (c * c + s * s) * (squared(x) + squared(y))
}

proof fn is_past_radius(ahead: Int, beside: Int, radius: Int) {
  require ahead >= 0, beside >= 0, radius >= 0
  claim if ahead > radius or beside > radius { squared(ahead) + squared(beside) > squared(radius) }
}
