// The player's progress, which is kept in the browser. Only words are saved, and never a position,
// so a saved game has to go through the rules again when it's opened.
import storage
import ../kitchens/attempt { Attempt }
import ../kitchens/progress { Progress, Record, from_saved }
import ../kitchens/puzzle { Number }
import ../kitchens/saving
import ./game

live slot =
  storage.slot("progress", Progress {}, from_text: from_saved, on.outside_change: game.catch_up())

pub fn record_of(number: Number) -> Record { @slot.value.record_of(number) }

pub fn last_played() -> Number { @slot.value.last_played }

pub fn note_visit(number: Number) { @slot.change(it => it.last_played = number) }

pub fn newer_than(seen: Attempt) -> Attempt? { saving.newer_than(@slot.value, seen) }

pub fn keep(seen: Attempt, now: Attempt) -> Bool {
  @slot.change(it => saving.keep(edit it, seen, now))
}
