import ../building/design { Design, Spot }
import ../building/limits { Blueprint, kitchen_of }
import ../building/samples as designs
import ../rules/cracker { Disc }
import ../rules/samples { hallway }

test "the scouts find a way home, and keep the words that were already played" {
  found = finish(Delivery.of(hallway(), ["so", "bob"])) else panic("there is a way")
  expect found.is_home() and found.words()[..2] == ["so", "bob"]
}

test "they give up on a nest that's behind a wall" {
  walled_off = Kitchen { ..hallway(), nest: Disc { x: 500, y: 100, radius: 40 } }
  expect finish(Delivery(walled_off)) is none
}

test "they give up when no ant pulls the right way" {
  expect finish(Delivery(Kitchen { ..hallway(), crew: [samples.back] })) is none
}

test "they find a nest in a corner, though the cracker can't reach the middle of it" {
  (x, y) = each((56, 56), (844, 56), (56, 544), (844, 544), (70, 70))
  cornered = Blueprint(Design { ..designs.bare_floor(), nest: Spot { x, y } })
  expect finish(Delivery(kitchen_of(cornered))) is not none
}
