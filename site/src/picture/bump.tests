import ../rules/geometry { degrees }
import ../rules/samples { ahead, hallway }

test "the bump is at the corner that meets the wall" {
  at = contact(hallway(), tug.tug(hallway(), ahead, Pose.at(220, 100, angle: degrees(30))))

  // The eighth step is the one that's stopped. It would put the center 8 pixels lower, and at 30
  // degrees the front left corner is 0.4 above the center.
  expect (at.x - 300.0).abs() < 2.0 and (at.y - 107.6).abs() < 2.0
}
