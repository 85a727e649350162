import ./geometry { degrees }
import ./samples { hallway }

fn from_start(letters: Str) -> Haul { haul(hallway(), hallway().start, letters) }

fn pullers(letters: Str) -> List<u8> { from_start(letters).tugs.map(it => u8(it.ant.letter)) }

test "each letter that an ant wears is one tug, in order" {
  expect pullers("beekeepers") == "beeeeers".bytes
  expect pullers("quiz") == [] and from_start("quiz").end == hallway().start
}

test "the tugs add up" {
  expect from_start("sees").end == Pose.at(180, 180)
  expect from_start("be").end == Pose.at(100, 100)
  expect from_start("rr").end.angle == degrees(30)
}

test "the order matters, since a turn changes the tugs after it" {
  expect from_start("er").end == Pose.at(180, 100, angle: degrees(15))
  expect from_start("re").end.y > Pose.at(0, 109).y
}

test "an ant that's stopped by a wall has still had its tug, and the word goes on" {
  hauled = from_start("eeeeeeb")
  expect hauled.tugs.map(it => Int(it.steps)) == [20, 20, 20, 10, 0, 0, 20]
}
