// Everything that stays the same during a delivery.
import ./ant { Ant }
import ./cracker { Disc, Wall, is_clear_of }
import ./crumbs
import ./geometry { Pose, pixel }

// What a wall looks like. The rules treat them all alike.
pub type Look =
  | skirting
  | board
  | sponge
  | chocolate
  | butter
  | cereal
  | eggs
  | sugar
  | mug
  | jam
  | plate
  | orange
  | pie

pub data Thing { look: Look, wall: Wall }

pub data Kitchen { things: List<Thing>, start: Pose, nest: Disc, crew: List<Ant> }
  // No two ants wear the same letter.
  where crew.all(ant => crew.all(other => other == ant or other.letter != ant.letter)),
    // The cracker doesn't start in a wall.
    things.all(thing => is_clear_of(start, thing.wall))

pub fn Kitchen.wearer(self, letter: u8) -> Ant? {
  claim if result is some(found) { @crew.has(found) and found.letter == letter }
  claim every member in @crew {
    if member.letter == letter { result == some(member) }
  }

  @crew.first_where(ant => ant.letter == letter)
}

pub fn Kitchen.has_room_for(self, pose: Pose) -> Bool {
  @things.all(thing => is_clear_of(pose, thing.wall))
}

// The cracker is home when its center is over the nest.
pub fn Kitchen.is_home(self, pose: Pose) -> Bool {
  claim result == crumbs.is_over_nest(pose, @nest)

  (dx, dy) = (pose.x - @nest.x * pixel, pose.y - @nest.y * pixel)
  radius: Int = @nest.radius * pixel
  dx * dx + dy * dy <= radius * radius
}
