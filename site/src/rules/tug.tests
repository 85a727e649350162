import ./geometry { degrees }
import ./samples { ahead, back, clockwise, counterclockwise, hallway, sideways }

fn after_tug(puller: Ant, from: Pose) -> Pose { tug(hallway(), puller, from).end() }

test "a tug in line with the center slides the cracker 40 pixels, and doesn't turn it" {
  expect after_tug(ahead, Pose.at(100, 100)) == Pose.at(140, 100)
  expect after_tug(back, Pose.at(100, 100)) == Pose.at(60, 100)
  expect after_tug(sideways, Pose.at(100, 100)) == Pose.at(100, 140)
}

test "an ant on the left turns the cracker right, and one on the right turns it left" {
  expect after_tug(clockwise, Pose.at(100, 100)) == Pose.at(140, 100, angle: degrees(15))
  expect after_tug(counterclockwise, Pose.at(100, 100)) == Pose.at(140, 100, angle: degrees(-15))
}

test "a longer lever turns it further" {
  corner = clockwise.grip
  expect after_tug(Ant { ..clockwise, facing: :left }, Pose.at(0, 0)).angle == degrees(-20)
  expect after_tug(Ant { letter: 'a', grip: corner, facing: :ahead_left }, Pose.at(0, 0)).angle
    == degrees(-10)
}

test "the ants turn with the cracker" {
  down = degrees(90)
  expect after_tug(ahead, Pose.at(100, 100, angle: down)) == Pose.at(100, 140, angle: down)
  expect after_tug(sideways, Pose.at(100, 100, angle: down)) == Pose.at(60, 100, angle: down)
}

test "the thinnest wall stops a tug, and the cracker can be pulled away from it" {
  stopped = tug(hallway(), ahead, Pose.at(230, 100))
  expect stopped.was_stopped()
  expect stopped.end() == Pose.at(240, 100)
  expect tug(hallway(), ahead, stopped.end()).steps == 0
  expect not tug(hallway(), back, stopped.end()).was_stopped()
  expect not tug(hallway(), sideways, stopped.end()).was_stopped()
}

test "a wall stops a turn too" {
  expect tug(hallway(), Ant { ..clockwise, facing: :left }, Pose.at(240, 100)).was_stopped()
}
