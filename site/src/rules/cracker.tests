import ./geometry { degrees, radians }

const post = Wall.block(Block { left: 100, top: 100, right: 120, bottom: 120 })
const jar = Wall.disc(Disc { x: 100, y: 100, radius: 50 })

test "the cracker is clear of a block until it touches it" {
  expect is_clear_of(Pose.at(41, 110), post) and not is_clear_of(Pose.at(42, 110), post)
  expect is_clear_of(Pose.at(110, 155), post) and not is_clear_of(Pose.at(110, 154), post)
}

test "a block that's wholly under the cracker isn't missed" {
  expect not is_clear_of(Pose.at(110, 110), post)
}

test "turning sideways makes room" {
  expect not is_clear_of(Pose.at(60, 110), post)
  expect is_clear_of(Pose.at(60, 110, angle: degrees(90)), post)
}

test "a slanted cracker can lie close beside a block's corner" {
  expect is_clear_of(Pose.at(75, 75, angle: degrees(-45)), post)
  expect not is_clear_of(Pose.at(75, 75, angle: degrees(45)), post)
}

test "a jar is round" {
  expect is_clear_of(Pose.at(209, 100), jar) and not is_clear_of(Pose.at(208, 100), jar)

  // The cracker's corner is 30 across and 40 down from the jar's center, which is just 50 away.
  expect is_clear_of(Pose.at(189, 174), jar) and not is_clear_of(Pose.at(188, 174), jar)
}

// The least distance from a wall to a grid of crumbs that are a pixel apart.
fn distance_to(pose: Pose, wall: Wall) -> F64 {
  (cos, sin) = (radians(pose.angle).cos(), radians(pose.angle).sin())
  var least = 1e9
  for forward in -half_length..=half_length {
    for right in -half_width..=half_width {
      x = F64(pose.x) / F64(pixel) + F64(forward) * cos - F64(right) * sin
      y = F64(pose.y) / F64(pixel) + F64(forward) * sin + F64(right) * cos
      least = min(least, distance_from(x, y, wall))
    }
  }

  least
}

fn distance_from(x: F64, y: F64, wall: Wall) -> F64 {
  match wall {
    :block(block) => {
      nearest_x = x.clamp(F64(block.left), F64(block.right))
      nearest_y = y.clamp(F64(block.top), F64(block.bottom))
      (x - nearest_x).hypot(y - nearest_y)
    }
    :disc(disc) => max((x - F64(disc.x)).hypot(y - F64(disc.y)) - F64(disc.radius), 0.0)
  }
}

// The proof says that the test misses no wall. This says that it doesn't imagine any.
test "the test agrees with measuring, to within a pixel" (x: u8, y: u8, angle: geometry.Angle) {
  pose = Pose.at(x, y, angle: angle)
  for wall in [post, jar] {
    distance = distance_to(pose, wall)
    expect if is_clear_of(pose, wall) { distance > 0.0 } else { distance < 1.0 }
  }
}
