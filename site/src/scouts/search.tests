import random { Rng }
import ../building/design { Design, Quarters, Spot }
import ../building/limits { Blueprint, kitchen_of }
import ../building/samples as designs { gapped_floor, piece }
import ../rules/cracker { Disc }
import ../rules/kitchen { Kitchen }
import ../rules/samples { hallway }

test "the scouts find a way home, and keep the words that were already played" {
  found = for_home_made(Delivery.of(hallway(), ["so", "bob"])) else panic("there is a way")
  expect found.is_home() and found.words()[..2] == ["so", "bob"]
}

test "they give up on a nest that's behind a wall" {
  walled_off = Kitchen { ..hallway(), nest: Disc { x: 500, y: 100, radius: 40 } }
  expect for_home_made(Delivery(walled_off)) is none
}

test "they give up when no ant pulls the right way" {
  expect for_home_made(Delivery(Kitchen { ..hallway(), crew: [samples.back] })) is none
}

test "they find a nest in a corner, though the cracker can't reach the middle of it" {
  (x, y) = each((56, 56), (844, 56), (56, 544), (844, 544), (70, 70))
  cornered = Blueprint(Design { ..designs.bare_floor(), nest: Spot { x, y } })
  expect for_home_made(Delivery(kitchen_of(cornered))) is not none
}

test "they get through a narrow gap that lies straight ahead, across or down" {
  across = Design {
    ..gapped_floor(266, 336),
    start: Spot { x: 140, y: 301 },
    nest: Spot { x: 460, y: 301 },
  }

  down = Design {
    ..designs.bare_floor(),
    pieces: [piece(:sponge, 14, 230, 263, 310), piece(:sponge, 335, 230, 886, 310)],
    start: Spot { x: 299, y: 110 },
    quarters: 1,
    nest: Spot { x: 299, y: 430 },
  }

  kitchen = kitchen_of(Blueprint(each(gapped_floor(262, 338), across, down)))
  expect Delivery.of(kitchen, ["book", "look", "hook", "zoo"]).is_home()
  expect for_home_made(Delivery(kitchen)) is not none
}

fn between(edit rng: Rng, low: Int, high: Int) -> Int { low + rng.below(high - low + 1) }

// A point of a run that goes this many quarter turns clockwise from rightward.
fn spot(way: Quarters, along: Int, across: Int) -> Spot {
  match way {
    0 => Spot { x: along, y: across }
    1 => Spot { x: across, y: along }
    2 => Spot { x: 900 - along, y: across }
    else => Spot { x: across, y: 600 - along }
  }
}

// The cracker lies in line with a gap of 70 to 90 pixels, and the nest is on the other side.
fn straight_run(edit rng: Rng, way: Quarters, is_backward: Bool) -> Design {
  (length, breadth) = if way % 2 == 0 { (900, 600) } else { (600, 900) }
  line = between(edit rng, 49, breadth - 49)
  gap = between(edit rng, 70, between(edit rng, 70, 90))
  side = line - between(edit rng, 35, gap - 35)
  start = between(edit rng, 73, length - 187)
  near = between(edit rng, start + 59, length - 128)
  far = between(edit rng, near + 30, length - 98)
  nest = between(edit rng, far + 42, length - 56)

  // Where there's no room for a sponge, the skirting is that side of the gap.
  walls = [(14, side), (side + gap, breadth - 14)].filter(it => it.1 - it.0 >= 30)
  Design {
    ..designs.bare_floor(),
    pieces: walls.map(it => {
      (a, b) = (spot(way, near, it.0), spot(way, far, it.1))
      piece(:sponge, min(a.x, b.x), min(a.y, b.y), max(a.x, b.x), max(a.y, b.y))
    }),
    start: spot(way, start, line),
    quarters: if is_backward { (way + 2) % 4 } else { way },
    nest: spot(way, nest, (line + between(edit rng, -20, 20)).clamp(56, breadth - 56)),
  }
}

test "they finish any straight run, from any point of it" (
  seed: u32,
  way: Quarters,
  is_backward: Bool,
) {
  set_time_limit(120s)
  var rng = random.new(seed)
  kitchen = kitchen_of(Blueprint(straight_run(edit rng, way, is_backward)))

  // Each of these words is one tug.
  run = Delivery.of(kitchen, List.filled(20, if is_backward { "it" } else { "so" }))
  expect run.is_home()
  partway = Delivery.of(kitchen, run.words()[..rng.below(run.hauls.size)])
  expect for_home_made(Delivery(kitchen)) is not none and for_home_made(partway) is not none

  // After a reload they've forgotten their last advice, and still mustn't lead in a circle.
  var hinted = copy partway
  while not hinted.is_home() {
    advice = for_hint(hinted) else panic("the scouts gave up")
    hinted.play(advice.words()[hinted.hauls.size])
    expect hinted.hauls.size <= partway.hauls.size + 30
  }
}
