import ../rules/cracker { Wall, is_clear_of }
import ../rules/geometry { pixel }

fn distance(x: Int, y: Int, wall: Wall) -> F64 {
  match wall {
    :block(it) => F64(x - x.clamp(it.left, it.right)).hypot(F64(y - y.clamp(it.top, it.bottom)))
    :disc(it) => F64(x - it.x).hypot(F64(y - it.y)) - F64(it.radius)
  }
}

// Whether a round biscuit of this width could slide from the start to the nest.
fn can_pass(layout: Plan, biscuit_width: F64) -> Bool {
  var seen = Set<(Int, Int)>()
  var waiting: List<(Int, Int)> = [(layout.start.x / pixel, layout.start.y / pixel)]
  while waiting.pop() is some((x, y)) {
    if seen.has((x, y)) { continue }
    seen.add((x, y))
    if layout.things.any(thing => distance(x, y, thing.wall) < biscuit_width / 2.0) { continue }
    if distance(x, y, :disc(layout.nest)) <= 0.0 { return true }
    waiting.append([(x + 2, y), (x - 2, y), (x, y + 2), (x, y - 2)])
  }

  false
}

test "every way home has a gap that the cracker fits lengthways, but not sideways" {
  for layout in all + all.map(it => it.mirrored()) {
    expect can_pass(layout, 76.0) and not can_pass(layout, 106.0)
  }
}

test "the cracker starts clear of everything" {
  for layout in all + all.map(it => it.mirrored()) {
    expect layout.things.all(thing => is_clear_of(layout.start, thing.wall))
  }
}

test "a mirror swaps left and right" {
  expect all[0].mirrored().start == Pose.at(760, 250, angle: degrees(180))
  expect all[0].mirrored().nest.x == 150
  expect all.all(it => it.mirrored().mirrored() == it)
}

// The proof keeps the center from hopping a wall. A corner of the cracker swings further in a step,
// but still under 5 pixels.
test "every wall is much thicker than any part of the cracker moves in a step" {
  for thing in (all + all.map(it => it.mirrored())).flat_map(it => it.things) {
    expect match thing.wall {
      :block(it) => min(it.right - it.left, it.bottom - it.top) >= 14
      :disc(it) => 2 * it.radius >= 14
    }
  }
}
