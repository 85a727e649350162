import ../words/words
import ./geometry { pixel }
import ./samples { hallway }

test "the film shows each tug in turn, and then rests" {
  delivery = Delivery.of(hallway(), ["ten", "best"])
  expect length(delivery) == 80
  expect frame(delivery, 0).pose == Pose.at(100, 100)
  expect frame(delivery, 10).pose == Pose.at(120, 100)
  expect frame(delivery, 65).pose == Pose.at(140, 110)
  expect frame(delivery, 65).pull.map(it => (it.word, it.index, it.tug.ant.letter))
    == some((1, 2, 's'))
  expect frame(delivery, 80) == Frame { pose: Pose.at(140, 140), pull: none }
}

test "a stopped ant strains until its time is up" {
  delivery = Delivery.of(hallway(), ["ten", "ten", "tee"])
  expect frame(delivery, 69).pull?.is_stuck() == some(false)
  expect frame(delivery, 70).pull?.is_stuck() == some(true)
  expect frame(delivery, 79).pose == Pose.at(240, 100)
}

fn expect_no_jumps(delivery: Delivery) {
  for number in 0..length(delivery) {
    (here, next) = (frame(delivery, number).pose, frame(delivery, number + 1).pose)
    expect (next.x - here.x).abs() <= 2 * pixel and (next.y - here.y).abs() <= 2 * pixel

    // The wall ends 900 pixels up and down, and enough words can take the cracker round it.
    if (here.x < 300 * pixel) != (next.x < 300 * pixel) { expect next.y.abs() > 900 * pixel }
  }
}

test "the cracker never jumps, or crosses the wall, whatever is played" (picks: List<u16>) {
  var delivery = Delivery(hallway())
  for pick in picks {
    delivery.play(words.all[pick % words.all.size]) catch _ {}
  }

  expect_no_jumps(delivery)
}

test "it can go round the end of the wall" {
  delivery = Delivery.of(hallway(), List.filled(7, Text("sass")) + ["tee", "tee", "tee"])
  expect delivery.pose() == Pose.at(340, 940)
  expect_no_jumps(delivery)
}
