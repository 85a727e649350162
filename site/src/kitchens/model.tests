// Watches films of the real kitchens beside a plain model in floating point. The model is written
// from the README, and calls none of the rules' arithmetic, so don't merge the two.
import math { tau }
import ../rules/ant { Ant }
import ../rules/cracker { Wall }
import ../rules/delivery { Delivery }
import ../rules/film
import ../rules/geometry { Pose }
import ../words/words
import ./published { published }
import ./puzzle { Number, last_number }

// The rules round to a 64th of a pixel, and the model doesn't.
const rounding = 0.07

// In pixels and radians.
data Place { x: F64, y: F64, angle: F64 }

fn place_of(pose: Pose) -> Place {
  Place { x: F64(pose.x) / 64.0, y: F64(pose.y) / 64.0, angle: F64(pose.angle) * tau / 1440.0 }
}

fn Place.is_at(self, other: Place) -> Bool {
  (@x - other.x).hypot(@y - other.y) < rounding and (@angle - other.angle).cos() > 0.999999
}

// A step is 2 pixels, and a quarter of a degree for each 15 pixels of lever or part of that.
fn Place.pulled(self, puller: Ant, steps: Int) -> Place {
  facing = F64(puller.facing.y).atan2(F64(puller.facing.x))
  lever = F64(puller.grip.x) * facing.sin() - F64(puller.grip.y) * facing.cos()
  quarters = (lever.abs() / 15.0 - 1e-9).ceil() * if lever < 0.0 { -1.0 } else { 1.0 }
  Place {
    x: @x + (@angle + facing).cos() * 2.0 * F64(steps),
    y: @y + (@angle + facing).sin() * 2.0 * F64(steps),
    angle: @angle + quarters * F64(steps) * tau / 1440.0,
  }
}

// How far a point is outside a rectangle that's around the origin. It's negative inside.
fn outside(x: F64, y: F64, half_wide: F64, half_tall: F64) -> F64 {
  (across, down) = (x.abs() - half_wide, y.abs() - half_tall)
  if across > 0.0 and down > 0.0 { across.hypot(down) } else { max(across, down) }
}

fn Place.gap_to_point(self, x: F64, y: F64) -> F64 {
  (dx, dy, cos, sin) = (x - @x, y - @y, @angle.cos(), @angle.sin())
  outside(dx * cos + dy * sin, dy * cos - dx * sin, 58.0, 34.0)
}

// Two rectangles that come together always meet first at a corner of one of them.
fn Place.gap_to(self, wall: Wall) -> F64 {
  match wall {
    :disc(it) => @gap_to_point(F64(it.x), F64(it.y)) - F64(it.radius)
    :block(it) => {
      (x, y) = (F64(it.left + it.right) / 2.0, F64(it.top + it.bottom) / 2.0)
      (wide, tall) = (F64(it.right) - x, F64(it.bottom) - y)
      var least = 1e9
      for (a, b) in [(1.0, 1.0), (1.0, -1.0), (-1.0, 1.0), (-1.0, -1.0)] {
        corner_x = @x + a * 58.0 * @angle.cos() - b * 34.0 * @angle.sin()
        corner_y = @y + a * 58.0 * @angle.sin() + b * 34.0 * @angle.cos()
        least = min(least, outside(corner_x - x, corner_y - y, wide, tall))
        least = min(least, @gap_to_point(x + a * wide, y + b * tall))
      }

      least
    }
  }
}

fn room_at(place: Place, delivery: Delivery) -> F64 {
  delivery.kitchen.things.map(it => place.gap_to(it.wall)).min() else panic("a kitchen has walls")
}

// Watches the 20 frames of one tug, and the one after them. Returns whether a wall stopped it.
fn watch_tug(delivery: Delivery, first_frame: Size, puller: Ant) -> Bool {
  from = place_of(film.frame(delivery, first_frame).pose)
  var steps = 0
  for step in 1..=20 {
    pull = film.frame(delivery, first_frame + step - 1).pull else panic("the film ended early")
    expect pull.tug.ant == puller

    shown = place_of(film.frame(delivery, first_frame + step).pose)
    if steps == step - 1 and shown.is_at(from.pulled(puller, step)) { steps = step }
    expect shown.is_at(from.pulled(puller, steps)) and pull.is_stuck() == (steps < step)
    expect room_at(shown, delivery) > -rounding
    expect 48.0 < shown.x < 852.0 and 48.0 < shown.y < 552.0
  }

  // Only a wall that's really there stops a tug.
  if steps < 20 {
    expect room_at(from.pulled(puller, steps + 1), delivery) < rounding
  }

  steps < 20
}

// Watches a whole film, and returns how many of its tugs were stopped.
fn watch(delivery: Delivery) -> Int {
  kitchen = delivery.kitchen
  expect film.frame(delivery, 0).pose == kitchen.start
  var frames: Size = 0, stopped = 0
  for letter in delivery.words().join("").bytes {
    for puller in kitchen.crew.filter(it => it.letter == letter) {
      if watch_tug(delivery, frames, puller) { stopped += 1 }
      frames += 20
    }
  }

  last = film.frame(delivery, frames)
  expect film.length(delivery) == frames and last.pull is none
  end = place_of(last.pose)
  to_nest = (end.x - F64(kitchen.nest.x)).hypot(end.y - F64(kitchen.nest.y))
  expect delivery.is_home() == (to_nest <= 42.0)
  stopped
}

test "the film of each kitchen's way home agrees with the model" {
  var stopped = 0
  for number in 1..=last_number {
    known = published(number)
    stopped += watch(Delivery.of(known.kitchen, known.way_home))
  }

  expect stopped > 100
}

// Words that are picked at random seldom get far, so these begin partway home, among the gaps.
test "so does the film of any other words" (number: Number, begun: u8, picks: List<u16>) {
  known = published(number)
  var delivery = Delivery.of(known.kitchen, known.way_home[..Int(begun) % known.way_home.size])
  for pick in picks {
    delivery.play(words.all[Int(pick) * 7919 % words.all.size]) catch _ {}
  }

  _ = watch(delivery)
}

// How far the rim would cut into a wall, if the cracker moved evenly from each frame to the next.
fn deepest_graze(delivery: Delivery) -> F64 {
  var deepest = 0.0
  for number in 0..film.length(delivery) {
    here = place_of(film.frame(delivery, number).pose)
    next = place_of(film.frame(delivery, number + 1).pose)
    if room_at(here, delivery) > 4.0 { continue }
    for eighths in 1..8 {
      share = F64(eighths) / 8.0
      between = Place {
        x: here.x + (next.x - here.x) * share,
        y: here.y + (next.y - here.y) * share,
        angle: here.angle + (next.angle - here.angle).sin().asin() * share,
      }

      deepest = max(deepest, -room_at(between, delivery))
    }
  }

  deepest
}

// The proofs follow only the center between two frames. This measures what they leave out.
test "between frames, the scouts' cracker grazes a corner in two kitchens, by under a pixel" {
  number = each(1..=last_number)
  known = published(number)
  depth = deepest_graze(Delivery.of(known.kitchen, known.way_home))
  expect (depth > rounding) == (number is 43 | 45) and depth < 0.6
}
