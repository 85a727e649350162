// The words that have been played in a kitchen, and where they took the cracker. The player's game
// and the scouts' route are both Deliveries, and only this file can change one.
import ../words/words
import ./crumbs
import ./geometry { Pose }
import ./haul { Haul, haul }
import ./kitchen { Kitchen }

pub type Refusal = not_listed | nobody_pulls | already_home

pub type Delivery { pub readonly kitchen: Kitchen, pub readonly hauls: List<Haul> }
  claim every it in @hauls { words.is_listed(it.letters) and it.follows_rules(@kitchen) }
  claim every i in 0..@hauls.size {
    @hauls[i].from == if i == 0 { @kitchen.start } else { @hauls[i - 1].end }
  }
  claim every it in @hauls { it.has_room_in(@kitchen) }

pub fn Delivery.new(take kitchen: Kitchen) -> Delivery { Delivery { kitchen, hauls: [] } }

// Where the cracker is after all the words.
pub fn Delivery.pose(self) -> Pose {
  claim @kitchen.has_room_for(result)

  @hauls.last()?.end else @kitchen.start
}

// A word is always played to its end, so sliding over the nest on the way doesn't count.
pub fn Delivery.is_home(self) -> Bool {
  spec resting = if @hauls.is_empty() { @kitchen.start } else { @hauls[@hauls.size - 1].end }
  claim result == crumbs.is_over_nest(resting, @kitchen.nest)

  @kitchen.is_home(@pose())
}

pub fn Delivery.words(self) -> List<Text> { @hauls.map(it => it.letters) }

pub fn Delivery.refusal_of(self, word: Str) -> Refusal? {
  // A listed word is never turned away while some ant would pull, and there's still a way to go.
  spec is_worn = any letter in word.bytes {
    any member in @kitchen.crew { member.letter == letter }
  }

  claim (result is none) == (not @is_home() and words.is_listed(word) and is_worn)

  if @is_home() { return :already_home }
  if not words.is_listed(word) { return :not_listed }
  if word.bytes.all(letter => @kitchen.wearer(letter) is none) { return :nobody_pulls }
  none
}

pub fn Delivery.play(edit self, word: Str) {
  claim fails == (old @refusal_of(word) is not none)
  claim if fails { identical(self, old self) } else { @words() == old @words() + [word] }
  claim if succeeds { @hauls[..@hauls.size - 1] == old @hauls }
  claim @kitchen == old @kitchen

  if @refusal_of(word) is some(refusal) { fail refusal }
  @hauls.push(haul(@kitchen, @pose(), word))
}

// Takes back the last word, if there is one.
pub fn Delivery.undo(edit self) {
  claim @hauls == old @hauls[..max(@hauls.size - 1, 0)] and @kitchen == old @kitchen

  _ = @hauls.pop()
}

// Plays the words in order, and stops at the first that's refused.
pub fn Delivery.of(kitchen: Kitchen, played: [Text]) -> Delivery {
  spec count = result.hauls.size
  claim result.kitchen == kitchen
  claim count <= played.size and result.words() == played[..count]
  claim if count < played.size { result.refusal_of(played[count]) is not none }

  var delivery = Delivery(kitchen)
  for done, word in played {
    invariant delivery.hauls.size == done and delivery.words() == played[..done]

    delivery.play(word) catch _ { break }
  }

  delivery
}
