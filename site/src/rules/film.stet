// A delivery as a film, with one frame for each step of each tug. The page draws the cracker only
// where a frame puts it, and never between two frames.
import ./crumbs
import ./delivery { Delivery }
import ./geometry { Pose }
import ./haul { Haul }
import ./kitchen { Thing }
import ./tug { Step, Tug, steps_in_tug }

// A tug that's under way. `word` counts the delivery's words, and `index` counts that word's tugs.
pub data Pull { word: Size, index: Size, tug: Tug, step: Step }

pub data Frame { pose: Pose, pull: Pull? }

// A tug takes the same time even if a wall stops it, since the ant goes on straining.
pub fn length(delivery: Delivery) -> Int { delivery.hauls.sum(frames_in) }

fn frames_in(hauled: Haul) -> Int { hauled.tugs.size * steps_in_tug }

// From `length` on, the cracker rests where the last word left it.
pub fn frame(delivery: Delivery, number: Size) -> Frame {
  claim delivery.kitchen.has_room_for(result.pose)

  var rest: Size = number
  for word, hauled in delivery.hauls {
    if rest >= frames_in(hauled) {
      rest -= frames_in(hauled)
      continue
    }

    (index, step) = (rest / steps_in_tug, rest % steps_in_tug)
    pulled = hauled.tugs[index]
    pose = pulled.pose_at(min(step, pulled.steps))
    return Frame { pose, pull: Pull { word, index, tug: pulled, step } }
  }

  Frame { pose: delivery.pose(), pull: none }
}

// Whether the ant is pulling in vain.
pub fn Pull.is_stuck(self) -> Bool { @step >= @tug.steps }

// The rule itself: in no frame of any delivery does any point of the cracker touch any wall.
pub proof fn never_touches_a_wall(
  delivery: Delivery,
  number: Size,
  thing: Thing,
  forward: Int,
  right: Int,
) {
  require delivery.kitchen.things.has(thing), crumbs.is_crumb(forward, right)
  claim if frame(delivery, number) returns shown {
    not crumbs.is_in_wall(shown.pose, forward, right, thing.wall)
  }

  if frame(delivery, number) returns shown {
    crumbs.no_crumb_touches(shown.pose, thing.wall, forward, right)
  }
}
