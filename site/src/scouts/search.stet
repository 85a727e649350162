// Looks for words that get the cracker home. It only proposes them, and a Delivery has the last
// say.
import ../rules/ant { Ant }
import ../rules/delivery { Delivery }
import ../rules/geometry { Pose }
import ../rules/kitchen { Kitchen }
import ../rules/tug { tug }
import ../words/words
import ./scent { Cell, Scent, cell_of }

// The scouts know only short words and follow only a few trails, so a good player can beat them.
const longest_word = 5
const trails_followed = 5

// A word, and the ants that it calls on. The first `shared` of those are the same as for the phrase
// before it, so their tugs needn't be worked out again.
data Phrase { word: Text, ants: List<Ant>, shared: Size }

data Trail { words: List<Text>, pose: Pose }

// Where one more word would take a trail.
data Branch { trail: Size, phrase: Size, pose: Pose, distance: Int }

// Returns the same delivery with more words, which end at the nest, or none if the scouts give up.
pub fn finish(begun: Delivery, most_words: Size = 30) -> Delivery? {
  claim if result is some(found) { found.is_home() and found.kitchen == begun.kitchen }

  more = try find_words(begun.kitchen, begun.pose(), most_words)
  found = Delivery.of(begun.kitchen, begun.words() + more)
  if found.is_home() { found } else { none }
}

fn find_words(kitchen: Kitchen, from: Pose, most_words: Size) -> List<Text>? {
  guide = Scent(kitchen)
  phrases = phrases_for(kitchen)
  var trails: List<Trail> = [Trail { words: [], pose: from }]
  var visited = Set<Cell>()
  for _ in 0..most_words {
    branches = branches_of(trails, phrases, kitchen, guide)
    var kept = List<Trail>()
    for branch in branches {
      if kept.size == trails_followed { break }
      if visited.has(cell_of(branch.pose)) and branch.distance > 0 { continue }
      visited.add(cell_of(branch.pose))
      trail = Trail {
        words: trails[branch.trail].words + [phrases[branch.phrase].word],
        pose: branch.pose,
      }

      if kitchen.is_home(trail.pose) { return trail.words }
      kept.push(trail)
    }

    trails = kept
  }

  none
}

// Tries every phrase after every trail, and puts those that end nearest to home first.
fn branches_of(trails: [Trail], phrases: [Phrase], kitchen: Kitchen, guide: Scent) -> List<Branch> {
  var branches = List<Branch>()
  for trail_index, trail in trails {
    var poses: List<Pose> = [trail.pose]
    for phrase_index, phrase in phrases {
      poses.truncate(phrase.shared + 1)
      for ant in phrase.ants[phrase.shared..] {
        poses.push(tug(kitchen, ant, poses[poses.size - 1]).end())
      }

      pose = poses[poses.size - 1]
      distance = if kitchen.is_home(pose) { 0 } else { guide.distance(pose) }
      branches.push(Branch { trail: trail_index, phrase: phrase_index, pose, distance })
    }
  }

  branches.sorted_by(branch => branch.distance)
}

// Many words make the same tugs, so this keeps one word for each different row of them.
fn phrases_for(kitchen: Kitchen) -> List<Phrase> {
  var word_for = Map<List<u8>, Text>()
  for word in words.all.filter(it => it.size <= longest_word).sorted_by(it => (it.size - 4).abs()) {
    worn = word.bytes.filter(letter => kitchen.wearer(letter) is not none)
    if not worn.is_empty() and not word_for.has(worn) { word_for[worn] = word }
  }

  rows = word_for.keys().sorted()
  List.filled_by(rows.size, i => Phrase {
    word: word_for[rows[i]],
    ants: rows[i].filter_map(letter => kitchen.wearer(letter)),
    shared: if i == 0 { 0 } else { common_start(rows[i - 1], rows[i]) },
  })
}

fn common_start(a: [u8], b: [u8]) -> Size {
  var count: Size = 0
  while count < min(a.size, b.size) and a[count] == b[count] { count += 1 }
  count
}
