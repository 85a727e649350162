// Deals a crew: where its ants grip, which way they face, and which letters they wear.
import random { Rng }
import ../rules/ant { Ant, Facing, Grip, Letter }
import ../rules/cracker { half_length, half_width }

// There are plenty of words that have two or three of one of these.
const handy_letters = "etso"
const vowels = "aeiou"
const consonants = "bcdghlmnprst"

// The other vowels pull nothing, which leaves the player quiet letters to build words with.
const vowels_in_crew = 2

// The two at the front are mirror images, so that the cracker can always be turned either way.
const front_pairs: List<(Facing, Facing)> = [
  (:ahead, :ahead), (:ahead_left, :ahead_right), (:left, :right),
]

const back_lefts: List<Facing> = [:back, :left, :ahead_left]
const back_rights: List<Facing> = [:back, :right, :ahead_right]

data Post { grip: Grip, facing: Facing }

// A small crew has six ants, and a full one has two more at the back corners.
pub fn deal(edit rng: Rng, is_full: Bool) -> List<Ant> {
  var posts = straight_posts() + front_corners(pick(edit rng, front_pairs))
  if is_full {
    posts.append(back_corners(pick(edit rng, back_lefts), pick(edit rng, back_rights)))
  }

  letters = deal_letters(edit rng, posts.size)
  List.filled_by(posts.size, i => Ant {
    letter: letters[i],
    grip: posts[i].grip,
    facing: posts[i].facing,
  })
}

// These pull in line with the center, and the first pulls straight ahead.
fn straight_posts() -> List<Post> {
  [
    post(half_length, 0, :ahead),
    post(-half_length, 0, :back),
    post(0, -half_width, :left),
    post(0, half_width, :right),
  ]
}

fn front_corners(facings: (Facing, Facing)) -> List<Post> {
  [post(half_length, -half_width, facings.0), post(half_length, half_width, facings.1)]
}

fn back_corners(left: Facing, right: Facing) -> List<Post> {
  [post(-half_length, -half_width, left), post(-half_length, half_width, right)]
}

// Whether a crew could have been dealt these grips and facings, whatever its letters.
pub fn could_be_dealt(ants: [Ant]) -> Bool {
  posts = ants.map(it => Post { grip: it.grip, facing: it.facing })
  (front, back) = (posts[..min(posts.size, 6)], posts[min(posts.size, 6)..])
  front_pairs.any(pair => front == straight_posts() + front_corners(pair))
    and (back.is_empty()
      or back_lefts.any(left => back_rights.any(right => back == back_corners(left, right))))
}

// The ant that pulls straight ahead does the most work, so it gets a handy letter.
fn deal_letters(edit rng: Rng, count: Size) -> List<Letter> {
  first = pick(edit rng, handy_letters.bytes)
  vowel_count = if vowels.has(first) { vowels_in_crew - 1 } else { vowels_in_crew }
  var rest = rng.sample(vowels.bytes.filter(it => it != first), vowel_count)
  rest.append(rng.sample(consonants.bytes.filter(it => it != first), count - 1 - vowel_count))
  rng.shuffle(edit rest)
  rest.insert(0, first)
  rest.map(it => Letter(it))
}

fn post(x: Int, y: Int, facing: Facing) -> Post { Post { grip: Grip { x, y }, facing } }

fn pick<T: Copy>(edit rng: Rng, choices: [T]) -> T { choices[rng.below(choices.size)] }

test "a crew wears different letters, and can slide and turn each way" (seed: u32, is_full: Bool) {
  var rng = random.new(seed)
  crew = deal(edit rng, is_full)
  expect Set.of(crew.map(it => it.letter)).size == if is_full { 8 } else { 6 }
  expect crew.count(it => vowels.has(it.letter)) == 2
  expect crew.count(it => it.spin() == 0) == 4
  expect crew.any(it => it.spin() > 0) and crew.any(it => it.spin() < 0)
  expect could_be_dealt(crew) and not could_be_dealt(crew[1..]) and not could_be_dealt(crew + crew)
}
