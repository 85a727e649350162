// The player's progress, which is kept in the browser. Only words are saved, and never a position,
// so a saved game has to go through the rules again when it's opened.
import storage
import ../building/limits { Blueprint, Name }
import ../kitchens/attempt { Attempt }
import ../kitchens/progress { Progress, Record, from_saved }
import ../kitchens/puzzle { Id }
import ../kitchens/saving
import ../kitchens/shelf { Shelf }
import ./game

live slot =
  storage.slot("progress", Progress {}, from_text: from_saved, on.outside_change: game.catch_up())

live home_made = storage.slot(
  "home_made",
  Shelf {},
  from_text: shelf.from_saved,
  to_text: shelf.to_saved,
  on.outside_change: game.catch_up(),
)

pub live home_made_kitchens: List<Blueprint> = @home_made.value.newest_first()
pub live is_shelf_saved = not @home_made.has_failed

pub fn record_of(id: Id) -> Record {
  match id {
    :numbered(number) => @slot.value.record_of(number)
    :home_made(plan) => @home_made.value.record_of(plan)
  }
}

pub fn last_played() -> Id {
  if @home_made.value.last_played() is some(plan) { return :home_made(plan) }
  :numbered(@slot.value.last_played)
}

pub fn note_visit(id: Id) {
  match id {
    :numbered(number) => {
      @slot.change(it => it.last_played = number)
      put_numbered_first()
    }
    :home_made(plan) => @home_made.change(it => it.note_visit(plan))
  }
}

// The numbered kitchen last played counts only while the shelf has no later one.
fn put_numbered_first() {
  @home_made.read_again()
  if not @home_made.value.recent.is_empty() { @home_made.change(it => it.recent.clear()) }
}

pub fn forget(plan: Blueprint) {
  @home_made.change(it => it.remove(plan))

  // A numbered kitchen may take its place, and this tab may have slept while one was played.
  @slot.read_again()
}

pub fn rename(plan: Blueprint, name: Name) { @home_made.change(it => it.rename(plan, name)) }

pub fn newer_than(seen: Attempt) -> Attempt? {
  if seen.puzzle.id is :numbered(number) and not @slot.value.records.has(number) { return none }
  saving.newer_than(record_of(seen.puzzle.id), seen)
}

pub fn keep(seen: Attempt, now: Attempt) -> Bool {
  match seen.puzzle.id {
    :numbered(number) => {
      is_kept = @slot.change(it => saving.keep(edit it, number, seen, now))
      if is_kept { put_numbered_first() }
      is_kept
    }
    :home_made(plan) => @home_made.change(it => saving.keep_home_made(edit it, plan, seen, now))
  }
}
