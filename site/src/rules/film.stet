// A delivery as a film, with one frame for each step of each tug. The page draws the cracker only
// where a frame puts it, and never between two frames.
import ./delivery { Delivery }
import ./geometry { Pose }
import ./haul { Haul }
import ./tug { Step, Tug, steps_in_tug }

// A tug that's under way. `word` counts the delivery's words, and `index` counts that word's tugs.
pub data Pull { word: Size, index: Size, tug: Tug, step: Step }

pub data Frame { pose: Pose, pull: Pull? }

// What the film has to show: all the tugs of these words, in order.
pub spec fn tugs_in(hauls: [Haul]) -> [Tug] { hauls.flat_map(it => it.tugs) }

// A tug takes the same time even if a wall stops it, since the ant goes on straining.
pub fn length(delivery: Delivery) -> Int {
  claim result == tugs_in(delivery.hauls).size * steps_in_tug

  delivery.hauls.sum(frames_in)
}

fn frames_in(hauled: Haul) -> Int { hauled.tugs.size * steps_in_tug }

// From `length` on, the cracker rests where the last word left it.
pub fn frame(delivery: Delivery, number: Size) -> Frame {
  spec tugs = tugs_in(delivery.hauls)
  claim delivery.kitchen.has_room_for(result.pose)

  // Each tug has its own run of frames, so none is skipped, repeated or shown out of turn.
  claim (result.pull is none) == (number >= tugs.size * steps_in_tug)
  claim if result.pull is some(pull) {
    pull.tug == tugs[number / steps_in_tug]
      and pull.step == number % steps_in_tug
      and result.pose == pull.tug.pose_at(min(pull.step, pull.tug.steps))
  } else {
    result.pose == delivery.pose()
  }

  // The frame names the word and the place in it that the tug comes from.
  claim if result.pull is some(pull) {
    pull.word < delivery.hauls.size
      and pull.index < delivery.hauls[pull.word].tugs.size
      and tugs_in(delivery.hauls[..pull.word]).size + pull.index == number / steps_in_tug
  }

  var rest: Size = number
  for word, hauled in delivery.hauls {
    invariant number == rest + tugs_in(delivery.hauls[..word]).size * steps_in_tug

    if rest >= frames_in(hauled) {
      rest -= frames_in(hauled)
      continue
    }

    (index, step) = (rest / steps_in_tug, rest % steps_in_tug)
    pulled = hauled.tugs[index]
    pose = pulled.pose_at(min(step, pulled.steps))
    return Frame { pose, pull: Pull { word, index, tug: pulled, step } }
  }

  Frame { pose: delivery.pose(), pull: none }
}

// Whether the ant is pulling in vain.
pub fn Pull.is_stuck(self) -> Bool { @step >= @tug.steps }
