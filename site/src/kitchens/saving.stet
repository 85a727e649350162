// How an attempt goes into the player's progress, which all the browser's tabs share.
import ../building/limits { Blueprint }
import ../rules/delivery { Delivery }
import ./attempt { Attempt }
import ./progress { Progress, Record }
import ./puzzle { Number }
import ./shelf { Shelf }

// Saves a move, which took the player from `seen` to `now`. Returns whether it was saved.
pub fn keep(edit progress: Progress, number: Number, seen: Attempt, now: Attempt) -> Bool {
  proved require seen.puzzle.id == :numbered(number)
  spec before = (old progress).record_of(number)

  // The only game that's ever saved over is the one that the player was looking at.
  claim result == (not (old progress).records.has(number) or holds(before, seen))
  claim if not result { identical(progress, old progress) }
  claim if result { follows(progress.record_of(number), before, now) }
  claim if result { progress.last_played == number }
  claim every other: Int {
    other == number or progress.records.get(other) == (old progress).records.get(other)
  }

  if progress.records.get(number) is some(record) and newer_than(record, seen) is not none {
    return false
  }

  note_move(edit progress.records.get_or_insert(number, Record {}), now)
  progress.last_played = number
  true
}

// The same, for a home-made kitchen. One that isn't on the shelf has been removed, so it counts as
// having no words, and a tab that still shows them can't bring them back.
pub fn keep_home_made(
  edit shelf: Shelf,
  blueprint: Blueprint,
  seen: Attempt,
  now: Attempt,
) -> Bool {
  proved require seen.puzzle.id == :home_made(blueprint)
  spec before = (old shelf).record_of(blueprint)

  claim result == holds(before, seen)
  claim if not result { identical(shelf, old shelf) }
  claim if result { follows(shelf.record_of(blueprint), before, now) }
  claim if result { shelf.last_played() == some(blueprint) }
  claim every other: Blueprint {
    other == blueprint or shelf.records.get(other) == (old shelf).records.get(other)
  }

  if newer_than(shelf.record_of(blueprint), seen) is not none { return false }
  shelf.note_visit(blueprint)
  note_move(edit shelf.records.get_or_insert(blueprint, Record {}), now)
  true
}

fn note_move(edit record: Record, now: Attempt) {
  claim follows(record, old record, now)

  record.words = now.delivery.words()
  record.had_hint = now.had_hint
  if now.delivery.is_home() { record.note_arrival(record.words.size, now.stars()) }
}

// The record has this game. Its best result changes only by getting home, and then to the better of
// the two.
spec fn follows(record: Record, before: Record, now: Attempt) -> Bool {
  count = now.delivery.hauls.size
  record.words == now.delivery.words()
    and record.had_hint == now.had_hint
    and if now.delivery.is_home() {
      record.stars == max(before.stars, now.stars())
        and record.fewest_words == some(min(before.fewest_words else count, count))
    } else {
      record.stars == before.stars and record.fewest_words == before.fewest_words
    }
}

// The game that the kitchen's record has, if another tab has made it a different game.
pub fn newer_than(record: Record, seen: Attempt) -> Attempt? {
  claim if result is some(newer) { holds(record, newer) }

  kept = Attempt.resume(seen.puzzle, record.words, record.had_hint)
  if kept.delivery == seen.delivery and kept.had_hint == seen.had_hint { none } else { kept }
}

// Whether opening the record would give this very game.
spec fn holds(record: Record, game: Attempt) -> Bool {
  Delivery.of(game.delivery.kitchen, record.words) == game.delivery
    and record.had_hint == game.had_hint
}
