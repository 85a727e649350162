import ../building/design { Design, Spot }
import ../building/limits { Blueprint, kitchen_of }
import ../building/samples as designs { gapped_floor, piece }
import ../rules/cracker { Disc }
import ../rules/samples { hallway }

test "the scouts find a way home, and keep the words that were already played" {
  found = finish(Delivery.of(hallway(), ["so", "bob"])) else panic("there is a way")
  expect found.is_home() and found.words()[..2] == ["so", "bob"]
}

test "they give up on a nest that's behind a wall" {
  walled_off = Kitchen { ..hallway(), nest: Disc { x: 500, y: 100, radius: 40 } }
  expect finish(Delivery(walled_off)) is none
}

test "they give up when no ant pulls the right way" {
  expect finish(Delivery(Kitchen { ..hallway(), crew: [samples.back] })) is none
}

test "they find a nest in a corner, though the cracker can't reach the middle of it" {
  (x, y) = each((56, 56), (844, 56), (56, 544), (844, 544), (70, 70))
  cornered = Blueprint(Design { ..designs.bare_floor(), nest: Spot { x, y } })
  expect finish(Delivery(kitchen_of(cornered))) is not none
}

test "they get through a narrow gap that lies straight ahead, across or down" {
  across = Design {
    ..gapped_floor(266, 336),
    start: Spot { x: 140, y: 301 },
    nest: Spot { x: 460, y: 301 },
  }

  down = Design {
    ..designs.bare_floor(),
    pieces: [piece(:sponge, 14, 230, 263, 310), piece(:sponge, 335, 230, 886, 310)],
    start: Spot { x: 299, y: 110 },
    quarters: 1,
    nest: Spot { x: 299, y: 430 },
  }

  kitchen = kitchen_of(Blueprint(each(gapped_floor(262, 338), across, down)))
  expect Delivery.of(kitchen, ["book", "look", "hook", "zoo"]).is_home()
  expect finish(Delivery(kitchen)) is not none
}
