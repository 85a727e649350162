import ./samples { hallway }

test "words add up until the cracker is home" {
  var delivery = Delivery(hallway())
  delivery.play("tee")
  expect delivery.pose() == Pose.at(180, 100) and not delivery.is_home()
  delivery.play("the")
  expect delivery.words() == ["tee", "the"] and delivery.is_home()
  expect delivery.play("the") fails Refusal.already_home
}

test "sliding over the nest in the middle of a word isn't getting home" {
  expect not Delivery.of(hallway(), ["tee", "teen"]).is_home()
}

test "a word is refused if it isn't listed, or if no ant would pull" {
  var delivery = Delivery(hallway())
  expect delivery.play("eee") fails Refusal.not_listed
  expect delivery.play("") fails Refusal.not_listed
  expect delivery.play("cat") fails Refusal.nobody_pulls
  expect delivery.hauls.is_empty()
}

test "undo takes back one word, and does nothing at the start" {
  var delivery = Delivery.of(hallway(), ["tee", "so"])
  delivery.undo()
  expect delivery.words() == ["tee"] and delivery.pose() == Pose.at(180, 100)
  delivery.undo()
  delivery.undo()
  expect delivery.pose() == hallway().start
}

test "a list of words is played only as far as it's allowed" {
  expect Delivery.of(hallway(), ["so", "eee", "tee"]).words() == ["so"]
}

test "the cracker is home when its center is on the nest's edge, and not a hair outside it" {
  // The nest's center is at (215, 100), and its radius is 15, which is also 9 across and 12 down.
  (across, down) = each((15, 0), (-15, 0), (0, 15), (0, -15), (9, 12), (-12, -9))
  edge = Pose.at(215 + across, 100 + down)
  outside = Pose {
    ..edge,
    x: edge.x + i32(across.clamp(-1, 1)),
    y: edge.y + i32(down.clamp(-1, 1)),
  }

  expect hallway().is_home(edge) and not hallway().is_home(outside)
}
