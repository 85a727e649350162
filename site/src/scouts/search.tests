import ../rules/cracker { Disc }
import ../rules/samples { hallway }

test "the scouts find a way home, and keep the words that were already played" {
  found = finish(Delivery.of(hallway(), ["so", "bob"])) else panic("there is a way")
  expect found.is_home() and found.words()[..2] == ["so", "bob"]
}

test "they give up on a nest that's behind a wall" {
  walled_off = Kitchen { ..hallway(), nest: Disc { x: 500, y: 100, radius: 40 } }
  expect finish(Delivery(walled_off)) is none
}

test "they give up when no ant pulls the right way" {
  expect finish(Delivery(Kitchen { ..hallway(), crew: [samples.back] })) is none
}
