// What a row of letters does to the cracker.
import ./ant { Ant }
import ./geometry { Pose }
import ./kitchen { Kitchen }
import ./tug { Tug, tug }

pub data Haul { letters: Text, from: Pose, tugs: List<Tug>, end: Pose }

// The ants tug one after another, in the order of the letters. A letter that no ant wears does
// nothing.
pub fn haul(kitchen: Kitchen, from: Pose, letters: Str) -> Haul {
  claim result.letters == letters and result.from == from
  claim result.follows_rules(kitchen)
  claim if kitchen.has_room_for(from) { result.has_room_in(kitchen) }

  var tugs = List<Tug>(), pose = from
  for letter in letters.bytes {
    invariant every it in tugs { it.follows_rules(kitchen) }

    // A tug ends only where there's room, so the next one starts with room.
    invariant if kitchen.has_room_for(from) {
      kitchen.has_room_for(pose) and every it in tugs { kitchen.has_room_for(it.from) }
    }

    ant = kitchen.wearer(letter) else continue
    pulled = tug(kitchen, ant, pose)
    pose = pulled.end()
    tugs.push(pulled)
  }

  Haul { letters, from, tugs, end: pose }
}

pub spec fn Haul.follows_rules(self, kitchen: Kitchen) -> Bool {
  @tugs.map(it => it.ant) == @letters.bytes.filter_map(it => kitchen.wearer(it))
    and is_unbroken(@from, @tugs, @end)
    and every it in @tugs { it.follows_rules(kitchen) }
}

// The cracker also touches no wall where it rests, between the tugs and after them.
pub spec fn Haul.has_room_in(self, kitchen: Kitchen) -> Bool {
  kitchen.has_room_for(@end) and every it in @tugs { kitchen.has_room_for(it.from) }
}

// Each tug begins where the one before it left the cracker.
pub spec fn is_unbroken(from: Pose, tugs: [Tug], end: Pose) -> Bool {
  if tugs.is_empty() { return end == from }
  tugs[0].from == from
    and tugs[tugs.size - 1].end() == end
    and every i in 1..tugs.size { tugs[i].from == tugs[i - 1].end() }
}

// An ant tugs exactly once for each time that its letter appears.
pub proof fn one_tug_for_each_letter(kitchen: Kitchen, hauled: Haul, ant: Ant) {
  require hauled.follows_rules(kitchen), kitchen.crew.has(ant)
  claim hauled.tugs.count(it => it.ant == ant) == hauled.letters.bytes.count(it => it == ant.letter)

  counts_agree(kitchen, hauled.letters.bytes, ant)
}

pub proof fn counts_agree(kitchen: Kitchen, letters: [u8], ant: Ant) {
  require kitchen.crew.has(ant)
  claim letters.filter_map(it => kitchen.wearer(it)).count(it => it == ant)
    == letters.count(it => it == ant.letter)

  if letters.is_empty() { return }
  counts_agree(kitchen, letters[..letters.size - 1], ant)
}
