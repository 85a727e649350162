// The search by sliding. A narrow gap can lie between two lines of the scent's grid, so this goes
// without the scent.
//
// A way that it finds must never change, since it sets the number of words to beat in links that
// have been sent.
import ../rules/ant { Ant }
import ../rules/geometry { Pose }
import ../rules/kitchen { Kitchen }
import ../rules/tug { step_length, tug }
import ./phrases { Phrase, longest_word, phrases_for }

// Tries every place that the cracker can slide to without turning, nearest first.
pub fn slide_home(kitchen: Kitchen, from: Pose, most_words: Size) -> List<Text>? {
  phrases = phrases_for(kitchen)
  sliders = kitchen.crew.filter(ant => ant.spin() == 0 and phrases.any(it => it.ants == [ant]))
  var waiting = Deque<(Pose, List<Ant>)>(), visited = Set<(Int, Int)>()
  waiting.push_back((from, []))
  while waiting.pop_front() is some((pose, ants)) {
    if kitchen.is_home(pose) { return spelled(ants, phrases, most_words) }
    if ants.size == most_words * longest_word { break }
    for ant in sliders {
      next = tug(kitchen, ant, pose).end()

      // A cracker that lies level or upright only ever stops a whole number of steps away.
      place = (next.x / step_length, next.y / step_length)
      if visited.has(place) { continue }
      visited.add(place)
      waiting.push_back((next, ants + [ant]))
    }
  }

  none
}

// Words that call on just these ants, in order, or none if that takes too many.
fn spelled(ants: [Ant], phrases: [Phrase], most_words: Size) -> List<Text>? {
  var found = List<Text>(), done = 0
  while done < ants.size {
    phrase = try phrases.filter(it => ants[done..].starts_with(it.ants)).max_by(it => it.ants.size)
    found.push(phrase.word)
    done += phrase.ants.size
  }

  if found.size <= most_words { found } else { none }
}
