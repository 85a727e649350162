// How an attempt goes into the player's progress, which all the browser's tabs share.
import ../rules/delivery { Delivery }
import ./attempt { Attempt }
import ./progress { Progress, Record }

// Saves a move, which took the player from `seen` to `now`. Returns whether it was saved.
pub fn keep(edit progress: Progress, seen: Attempt, now: Attempt) -> Bool {
  spec number = seen.puzzle.number
  spec before = (old progress).record_of(number)

  // The only game that's ever saved over is the one that the player was looking at.
  claim result == (not (old progress).records.has(number) or holds(before, seen))
  claim if not result { identical(progress, old progress) }
  claim if result {
    progress.record_of(number).words == now.delivery.words()
      and progress.record_of(number).had_hint == now.had_hint
  }

  claim every other: Int {
    other == number or progress.records.get(other) == (old progress).records.get(other)
  }

  // The best result changes only by getting home, and then to the better of the two.
  spec count = now.delivery.hauls.size
  claim if result and now.delivery.is_home() {
    progress.record_of(number).stars == max(before.stars, now.stars())
      and progress.record_of(number).fewest_words
        == some(min(before.fewest_words else count, count))
  } else {
    progress.record_of(number).stars == before.stars
      and progress.record_of(number).fewest_words == before.fewest_words
  }

  if newer_than(progress, seen) is not none { return false }
  edit record = progress.records.get_or_insert(seen.puzzle.number, Record {})
  record.words = now.delivery.words()
  record.had_hint = now.had_hint
  if now.delivery.is_home() { record.note_arrival(record.words.size, now.stars()) }
  true
}

// The game that's saved for this one's kitchen, if another tab has made it a different game.
pub fn newer_than(progress: Progress, seen: Attempt) -> Attempt? {
  claim if result is some(newer) { holds(progress.record_of(seen.puzzle.number), newer) }

  record = try progress.records.get(seen.puzzle.number)
  kept = Attempt.resume(seen.puzzle, record.words, record.had_hint)
  if kept.delivery == seen.delivery and kept.had_hint == seen.had_hint { none } else { kept }
}

// Whether opening the record would give this very game.
spec fn holds(record: Record, game: Attempt) -> Bool {
  Delivery.of(game.delivery.kitchen, record.words) == game.delivery
    and record.had_hint == game.had_hint
}
