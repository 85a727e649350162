// The search by scent. After each word, it keeps the few trails that smell nearest to home.
//
// Its answers must never change. They choose the crews of the 64, and set the number of words to
// beat, there and in links that have been sent.
import ../rules/geometry { Pose }
import ../rules/kitchen { Kitchen }
import ../rules/tug { tug }
import ./phrases { Phrase, phrases_for }
import ./scent { Cell, Scent, cell_of }

// There are only a few, so a good player can beat the scouts.
const trails_followed = 5

data Trail { words: List<Text>, pose: Pose }

// Where one more word would take a trail.
data Branch { trail: Size, phrase: Size, pose: Pose, distance: Int }

pub fn follow_scent(kitchen: Kitchen, from: Pose, guide: Scent, most_words: Size) -> List<Text>? {
  phrases = phrases_for(kitchen)
  var trails: List<Trail> = [Trail { words: [], pose: from }]
  var visited = Set<Cell>()
  for _ in 0..most_words {
    branches = branches_of(trails, phrases, kitchen, guide)
    var kept = List<Trail>()
    for branch in branches {
      if kept.size == trails_followed { break }
      if visited.has(cell_of(branch.pose)) and branch.distance > 0 { continue }
      visited.add(cell_of(branch.pose))
      trail = Trail {
        words: trails[branch.trail].words + [phrases[branch.phrase].word],
        pose: branch.pose,
      }

      if kitchen.is_home(trail.pose) { return trail.words }
      kept.push(trail)
    }

    trails = kept
  }

  none
}

// Tries every phrase after every trail, and puts those that end nearest to home first.
fn branches_of(trails: [Trail], phrases: [Phrase], kitchen: Kitchen, guide: Scent) -> List<Branch> {
  var branches = List<Branch>()
  for trail_index, trail in trails {
    var poses: List<Pose> = [trail.pose]
    for phrase_index, phrase in phrases {
      poses.truncate(phrase.shared + 1)
      for ant in phrase.ants[phrase.shared..] {
        poses.push(tug(kitchen, ant, poses[poses.size - 1]).end())
      }

      pose = poses[poses.size - 1]
      distance = if kitchen.is_home(pose) { 0 } else { guide.distance(pose) }
      branches.push(Branch { trail: trail_index, phrase: phrase_index, pose, distance })
    }
  }

  branches.sorted_by(branch => branch.distance)
}
