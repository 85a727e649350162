// How an attempt goes into the player's progress, which all the browser's tabs share.
import ../building/limits { Blueprint }
import ../rules/delivery { Delivery }
import ./attempt { Attempt }
import ./last_played
import ./progress { Progress, Record }
import ./puzzle { Number }
import ./shelf { Shelf }

// The game that's saved for this kitchen, if another tab has made it a different game from `seen`.
pub fn newer_than(found: Record?, seen: Attempt) -> Attempt? {
  claim (result is none) == is_up_to_date(found, seen)
  claim if result is some(newer) { holds(found else Record {}, newer) }

  // None of the 64 can be removed. If one has no record, it's new or the storage has been emptied,
  // and the game that's shown goes on. A home-made kitchen that has none may have been removed or
  // renamed. It counts as having no words, so that a tab that still shows them can't bring them
  // back.
  if found is none and seen.puzzle.id is :numbered(_) { return none }
  record = found else Record {}

  kept = Attempt.resume(seen.puzzle, record.words, record.had_hint)
  if kept.delivery == seen.delivery and kept.had_hint == seen.had_hint { none } else { kept }
}

// A kitchen's record after a move from `seen` to `now`, or none if the move mustn't be saved.
fn after_move(found: Record?, seen: Attempt, now: Attempt) -> Record? {
  claim (result is not none) == is_up_to_date(found, seen)
  claim if result is some(after) { follows(after, found else Record {}, now) }

  if newer_than(found, seen) is not none { return none }
  var record = found else Record {}
  record.words = now.delivery.words()
  record.had_hint = now.had_hint
  if now.delivery.is_home() { record.note_arrival(record.words.size, now.stars()) }
  record
}

// Saves a move in one of the 64. Returns whether it was saved.
pub fn keep_numbered(edit progress: Progress, number: Number, seen: Attempt, now: Attempt) -> Bool {
  proved require seen.puzzle.id == :numbered(number)
  spec before = (old progress).record_of(number)

  // The only game that's ever saved over is the one that the player was looking at.
  claim result == (not (old progress).records.has(number) or holds(before, seen))
  claim if not result { identical(progress, old progress) }
  claim if result { follows(progress.record_of(number), before, now) }
  claim if result { progress.last_played == number }
  claim every other: Int {
    other == number or progress.records.get(other) == (old progress).records.get(other)
  }

  record = after_move(progress.records.get(number), seen, now) else return false
  progress.records[number] = record
  last_played.note_numbered(edit progress, number)
  true
}

// The same, for a home-made kitchen.
pub fn keep_home_made(
  edit shelf: Shelf,
  blueprint: Blueprint,
  seen: Attempt,
  now: Attempt,
) -> Bool {
  proved require seen.puzzle.id == :home_made(blueprint)
  spec before = (old shelf).record_of(blueprint)

  claim result == holds(before, seen)
  claim if not result { identical(shelf, old shelf) }
  claim if result { follows(shelf.record_of(blueprint), before, now) }
  claim if result { last_played.home_made(shelf) == some(blueprint) }
  claim every other: Blueprint {
    other == blueprint or shelf.records.get(other) == (old shelf).records.get(other)
  }

  record = after_move(shelf.records.get(blueprint), seen, now) else return false
  shelf.records[blueprint] = record
  last_played.note_home_made(edit shelf, blueprint)
  true
}

// Opening a home-made kitchen lists it, if it's new, and counts as playing it.
pub fn list_as_played(edit shelf: Shelf, blueprint: Blueprint) {
  claim shelf.records.has(blueprint) and last_played.home_made(shelf) == some(blueprint)
  claim shelf.recent == (old shelf.recent).filter(it => it != blueprint) + [blueprint]
  claim every other: Blueprint { shelf.record_of(other) == (old shelf).record_of(other) }
  claim every other: Blueprint {
    other == blueprint or shelf.records.has(other) == (old shelf).records.has(other)
  }

  if not shelf.records.has(blueprint) { shelf.records[blueprint] = Record {} }
  last_played.note_home_made(edit shelf, blueprint)
}

// The record has this game. Its best result changes only by getting home, and then to the better of
// the two.
spec fn follows(record: Record, before: Record, now: Attempt) -> Bool {
  count = now.delivery.hauls.size
  record.words == now.delivery.words()
    and record.had_hint == now.had_hint
    and if now.delivery.is_home() {
      record.stars == max(before.stars, now.stars())
        and record.fewest_words == some(min(before.fewest_words else count, count))
    } else {
      record.stars == before.stars and record.fewest_words == before.fewest_words
    }
}

// Whether the player has seen all that's saved of this kitchen's game.
spec fn is_up_to_date(found: Record?, seen: Attempt) -> Bool {
  (found is none and seen.puzzle.id is :numbered(_)) or holds(found else Record {}, seen)
}

// Whether opening the record would give this very game.
spec fn holds(record: Record, game: Attempt) -> Bool {
  Delivery.of(game.delivery.kitchen, record.words) == game.delivery
    and record.had_hint == game.had_hint
}
