// The brief's rules, proved of the film, since that's what the player sees. None of this file runs.
import ./ant { Ant }
import ./crumbs
import ./delivery { Delivery }
import ./film { frame, tugs_in }
import ./geometry { Pose }
import ./haul { Haul }
import ./kitchen { Kitchen, Thing }
import ./tug { Tug, steps_in_tug }

// The film's tugs are those that the words spell, so an ant is seen to tug exactly once for each
// time that its letter appears in them.
pub proof fn shows_a_tug_for_each_letter(delivery: Delivery, ant: Ant) {
  spec (tugs, letters) = (tugs_in(delivery.hauls), letters_in(delivery.hauls))
  claim tugs.map(it => it.ant) == letters.filter_map(it => delivery.kitchen.wearer(it))
  claim if delivery.kitchen.crew.has(ant) {
    tugs.count(it => it.ant == ant) == letters.count(it => it == ant.letter)
  }

  words_spell_tugs(delivery.kitchen, delivery.hauls)
  if delivery.kitchen.crew.has(ant) { haul.counts_agree(delivery.kitchen, letters, ant) }
}

spec fn letters_in(hauls: [Haul]) -> [u8] { hauls.flat_map(it => it.letters.bytes) }

proof fn words_spell_tugs(kitchen: Kitchen, hauls: [Haul]) {
  require every it in hauls { it.follows_rules(kitchen) }
  claim tugs_in(hauls).map(it => it.ant) == letters_in(hauls).filter_map(it => kitchen.wearer(it))

  last = hauls.last() else return
  earlier = hauls[..hauls.size - 1]
  words_spell_tugs(kitchen, earlier)
  prove tugs_in(hauls) == tugs_in(earlier) + last.tugs
  prove letters_in(hauls) == letters_in(earlier) + last.letters.bytes
}

// In no frame of any delivery does any point of the cracker touch any wall.
pub proof fn never_touches_a_wall(
  delivery: Delivery,
  number: Size,
  thing: Thing,
  forward: Int,
  right: Int,
) {
  require delivery.kitchen.things.has(thing), crumbs.is_crumb(forward, right)
  claim if frame(delivery, number) returns shown {
    not crumbs.is_in_wall(shown.pose, forward, right, thing.wall)
  }

  if frame(delivery, number) returns shown {
    crumbs.no_crumb_touches(shown.pose, thing.wall, forward, right)
  }
}

// The film begins at the start, and from each frame to the next the cracker takes at most one small
// step. That goes for the joins between tugs and between words too, and for coming to rest.
pub proof fn never_jumps(delivery: Delivery, number: Size, following: Size) {
  require following == number + 1
  claim if frame(delivery, number) returns here {
    (if number == 0 { here.pose == delivery.kitchen.start })
      and if frame(delivery, following) returns next { tug.is_small_step(here.pose, next.pose) }
  }

  tugs_join_up(delivery.kitchen, delivery.hauls)
  if frame(delivery, number) returns here and frame(delivery, following) returns next {
    pull = here.pull else return

    // After a tug's last frame comes the next tug's first, which is where this one ends.
    if pull.step + 1 == steps_in_tug {
      prove following / steps_in_tug == number / steps_in_tug + 1 and following % steps_in_tug == 0
      prove haul.is_unbroken(delivery.kitchen.start, tugs_in(delivery.hauls), delivery.pose())
      if next.pull is some(later) {
        prove later.tug == tugs_in(delivery.hauls)[number / steps_in_tug + 1]
        prove next.pose == later.tug.from
        prove later.tug.from == pull.tug.end()
      } else {
        prove number / steps_in_tug == tugs_in(delivery.hauls).size - 1
        prove delivery.pose() == pull.tug.end()
      }

      prove next.pose == pull.tug.end()
    } else {
      prove following / steps_in_tug == number / steps_in_tug
      prove next.pull is some(same) and same.tug == pull.tug and same.step == pull.step + 1
    }

    if pull.step < pull.tug.steps { tug.steps_are_small(pull.tug, pull.step) }
  }
}

// No wall is thin enough to hop: none lies anywhere between the cracker's center in one frame and
// its center in the next.
pub proof fn never_hops_a_wall(
  delivery: Delivery,
  number: Size,
  following: Size,
  thing: Thing,
  spot: Pose,
) {
  require following == number + 1, delivery.kitchen.things.has(thing)
  claim if frame(delivery, number) returns here and frame(delivery, following) returns next {
    if is_between(here.pose, spot, next.pose) { not crumbs.is_in_wall(spot, 0, 0, thing.wall) }
  }

  never_jumps(delivery, number, following)
  if frame(delivery, number) returns here and crumbs.is_near(here.pose, spot) {
    crumbs.middle_is_clear(here.pose, thing.wall, spot)
  }
}

spec fn is_between(from: Pose, spot: Pose, to: Pose) -> Bool {
  min(from.x, to.x) <= spot.x <= max(from.x, to.x)
    and min(from.y, to.y) <= spot.y <= max(from.y, to.y)
}

// Each tug begins where the one before it ended, even if that was in an earlier word.
proof fn tugs_join_up(kitchen: Kitchen, hauls: [Haul]) {
  require every it in hauls { it.follows_rules(kitchen) }
  require every i in 0..hauls.size {
    hauls[i].from == if i == 0 { kitchen.start } else { hauls[i - 1].end }
  }

  claim haul.is_unbroken(kitchen.start, tugs_in(hauls), hauls.last()?.end else kitchen.start)

  last = hauls.last() else return
  earlier = hauls[..hauls.size - 1]
  tugs_join_up(kitchen, earlier)
  prove tugs_in(hauls) == tugs_in(earlier) + last.tugs
  chains_join(kitchen.start, tugs_in(earlier), last.from, last.tugs, last.end)
}

proof fn chains_join(from: Pose, first: [Tug], middle: Pose, second: [Tug], end: Pose) {
  require haul.is_unbroken(from, first, middle), haul.is_unbroken(middle, second, end)
  claim haul.is_unbroken(from, first + second, end)
}
