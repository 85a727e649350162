// Looks for words that get the cracker home. It only proposes them, and a Delivery has the last
// say.
import ../rules/ant { Ant }
import ../rules/delivery { Delivery }
import ../rules/geometry { Pose }
import ../rules/kitchen { Kitchen }
import ../rules/tug { step_length, tug }
import ../words/words
import ./scent { Cell, Scent, cell_of }

// The scouts know only short words and follow only a few trails, so a good player can beat them.
const longest_word = 5
const trails_followed = 5

const longest_way = 30

// A word, and the ants that it calls on. The first `shared` of those are the same as for the phrase
// before it, so their tugs needn't be worked out again.
data Phrase { word: Text, ants: List<Ant>, shared: Size }

data Trail { words: List<Text>, pose: Pose }

// Where one more word would take a trail.
data Branch { trail: Size, phrase: Size, pose: Pose, distance: Int }

// Returns the same delivery with more words, which end at the nest, or none if the scouts give up.
pub fn finish(begun: Delivery) -> Delivery? {
  claim if result is some(found) { found.is_home() and found.kitchen == begun.kitchen }

  finish_by_scent(begun, longest_way) else completed(begun, slide_home(begun.kitchen, begun.pose()))
}

// This search chooses the crews of the 64, and sets the number of words to beat in links that have
// been sent. So its answers mustn't change, and any better one has to come after it in `finish`.
pub fn finish_by_scent(begun: Delivery, most_words: Size) -> Delivery? {
  claim if result is some(found) { found.is_home() and found.kitchen == begun.kitchen }

  completed(begun, follow_scent(begun.kitchen, begun.pose(), Scent(begun.kitchen), most_words))
}

// Like `finish`, but for a hint. Where the scent doesn't reach, following it gets home only by luck
// and by a crooked way, so there the scouts try sliding first.
pub fn advise(begun: Delivery) -> Delivery? {
  claim if result is some(found) { found.is_home() and found.kitchen == begun.kitchen }

  (kitchen, from, guide) = (begun.kitchen, begun.pose(), Scent(begun.kitchen))
  completed(
    begun,
    if guide.distance(from) == scent.lost {
      slide_home(kitchen, from) else follow_scent(kitchen, from, guide, longest_way)
    } else {
      follow_scent(kitchen, from, guide, longest_way) else slide_home(kitchen, from)
    },
  )
}

fn completed(begun: Delivery, more: List<Text>?) -> Delivery? {
  found = Delivery.of(begun.kitchen, begun.words() + try more)
  if found.is_home() { found } else { none }
}

fn follow_scent(kitchen: Kitchen, from: Pose, guide: Scent, most_words: Size) -> List<Text>? {
  phrases = phrases_for(kitchen)
  var trails: List<Trail> = [Trail { words: [], pose: from }]
  var visited = Set<Cell>()
  for _ in 0..most_words {
    branches = branches_of(trails, phrases, kitchen, guide)
    var kept = List<Trail>()
    for branch in branches {
      if kept.size == trails_followed { break }
      if visited.has(cell_of(branch.pose)) and branch.distance > 0 { continue }
      visited.add(cell_of(branch.pose))
      trail = Trail {
        words: trails[branch.trail].words + [phrases[branch.phrase].word],
        pose: branch.pose,
      }

      if kitchen.is_home(trail.pose) { return trail.words }
      kept.push(trail)
    }

    trails = kept
  }

  none
}

// A narrow gap can lie between two lines of the scent's grid. So this goes without the scent, and
// tries every place that the cracker can slide to without turning, nearest first.
fn slide_home(kitchen: Kitchen, from: Pose) -> List<Text>? {
  phrases = phrases_for(kitchen)
  sliders = kitchen.crew.filter(ant => ant.spin() == 0 and phrases.any(it => it.ants == [ant]))
  var waiting = Deque<(Pose, List<Ant>)>(), visited = Set<(Int, Int)>()
  waiting.push_back((from, []))
  while waiting.pop_front() is some((pose, ants)) {
    if kitchen.is_home(pose) { return spelled(ants, phrases) }
    if ants.size == longest_way * longest_word { break }
    for ant in sliders {
      next = tug(kitchen, ant, pose).end()

      // A cracker that lies level or upright only ever stops a whole number of steps away.
      place = (next.x / step_length, next.y / step_length)
      if visited.has(place) { continue }
      visited.add(place)
      waiting.push_back((next, ants + [ant]))
    }
  }

  none
}

// Words that call on just these ants, in order, or none if that takes too many.
fn spelled(ants: [Ant], phrases: [Phrase]) -> List<Text>? {
  var found = List<Text>(), done = 0
  while done < ants.size {
    phrase = try phrases.filter(it => ants[done..].starts_with(it.ants)).max_by(it => it.ants.size)
    found.push(phrase.word)
    done += phrase.ants.size
  }

  if found.size <= longest_way { found } else { none }
}

// Tries every phrase after every trail, and puts those that end nearest to home first.
fn branches_of(trails: [Trail], phrases: [Phrase], kitchen: Kitchen, guide: Scent) -> List<Branch> {
  var branches = List<Branch>()
  for trail_index, trail in trails {
    var poses: List<Pose> = [trail.pose]
    for phrase_index, phrase in phrases {
      poses.truncate(phrase.shared + 1)
      for ant in phrase.ants[phrase.shared..] {
        poses.push(tug(kitchen, ant, poses[poses.size - 1]).end())
      }

      pose = poses[poses.size - 1]
      distance = if kitchen.is_home(pose) { 0 } else { guide.distance(pose) }
      branches.push(Branch { trail: trail_index, phrase: phrase_index, pose, distance })
    }
  }

  branches.sorted_by(branch => branch.distance)
}

// Many words make the same tugs, so this keeps one word for each different row of them.
fn phrases_for(kitchen: Kitchen) -> List<Phrase> {
  var word_for = Map<List<u8>, Text>()
  known = words.all.filter(it => it.size <= longest_word and not words.added.has(it))
  for word in known.sorted_by(it => (it.size - 4).abs()) {
    worn = word.bytes.filter(letter => kitchen.wearer(letter) is not none)
    if not worn.is_empty() and not word_for.has(worn) { word_for[worn] = word }
  }

  rows = word_for.keys().sorted()
  List.filled_by(rows.size, i => Phrase {
    word: word_for[rows[i]],
    ants: rows[i].filter_map(letter => kitchen.wearer(letter)),
    shared: if i == 0 { 0 } else { common_start(rows[i - 1], rows[i]) },
  })
}

fn common_start(a: [u8], b: [u8]) -> Size {
  var count: Size = 0
  while count < min(a.size, b.size) and a[count] == b[count] { count += 1 }
  count
}
