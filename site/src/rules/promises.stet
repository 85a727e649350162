// The brief's rules, proved of the film, since that's what the player sees. None of this file runs.
import ./ant { Ant }
import ./crumbs
import ./delivery { Delivery }
import ./film { frame, tugs_in }
import ./haul { Haul }
import ./kitchen { Kitchen, Thing }

// The film's tugs are those that the words spell, so an ant is seen to tug exactly once for each
// time that its letter appears in them.
pub proof fn shows_a_tug_for_each_letter(delivery: Delivery, ant: Ant) {
  spec (tugs, letters) = (tugs_in(delivery.hauls), letters_in(delivery.hauls))
  claim tugs.map(it => it.ant) == letters.filter_map(it => delivery.kitchen.wearer(it))
  claim if delivery.kitchen.crew.has(ant) {
    tugs.count(it => it.ant == ant) == letters.count(it => it == ant.letter)
  }

  words_spell_tugs(delivery.kitchen, delivery.hauls)
  if delivery.kitchen.crew.has(ant) { haul.counts_agree(delivery.kitchen, letters, ant) }
}

spec fn letters_in(hauls: [Haul]) -> [u8] { hauls.flat_map(it => it.letters.bytes) }

proof fn words_spell_tugs(kitchen: Kitchen, hauls: [Haul]) {
  require every it in hauls { it.follows_rules(kitchen) }
  claim tugs_in(hauls).map(it => it.ant) == letters_in(hauls).filter_map(it => kitchen.wearer(it))

  last = hauls.last() else return
  earlier = hauls[..hauls.size - 1]
  words_spell_tugs(kitchen, earlier)
  prove tugs_in(hauls) == tugs_in(earlier) + last.tugs
  prove letters_in(hauls) == letters_in(earlier) + last.letters.bytes
}

// In no frame of any delivery does any point of the cracker touch any wall.
pub proof fn never_touches_a_wall(
  delivery: Delivery,
  number: Size,
  thing: Thing,
  forward: Int,
  right: Int,
) {
  require delivery.kitchen.things.has(thing), crumbs.is_crumb(forward, right)
  claim if frame(delivery, number) returns shown {
    not crumbs.is_in_wall(shown.pose, forward, right, thing.wall)
  }

  if frame(delivery, number) returns shown {
    crumbs.no_crumb_touches(shown.pose, thing.wall, forward, right)
  }
}
