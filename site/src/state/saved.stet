// The player's progress, which is kept in the browser. Only words are saved, and never a position,
// so a saved game has to go through the rules again when it's opened.
import storage
import ../building/limits { Blueprint, Name }
import ../kitchens/attempt { Attempt }
import ../kitchens/progress { Progress, Record, from_saved }
import ../kitchens/puzzle { Id }
import ../kitchens/saving
import ../kitchens/shelf { Shelf }
import ./game

live progress_slot =
  storage.slot("progress", Progress {}, from_text: from_saved, on.outside_change: game.catch_up())

live shelf_slot = storage.slot(
  "home_made",
  Shelf {},
  from_text: shelf.from_saved,
  to_text: shelf.to_saved,
  on.outside_change: game.catch_up(),
)

pub live home_made_kitchens: List<Blueprint> = @shelf_slot.value.newest_first()
pub live is_shelf_saved = not @shelf_slot.has_failed

pub fn record_of(id: Id) -> Record { find_record(id) else Record {} }

fn find_record(id: Id) -> Record? {
  match id {
    :numbered(number) => @progress_slot.value.records.get(number)
    :home_made(blueprint) => @shelf_slot.value.records.get(blueprint)
  }
}

pub fn last_played() -> Id {
  if @shelf_slot.value.last_played() is some(blueprint) { return :home_made(blueprint) }
  :numbered(@progress_slot.value.last_played)
}

pub fn note_visit(id: Id) {
  match id {
    :numbered(number) => {
      @progress_slot.change(it => it.last_played = number)
      put_numbered_first()
    }
    :home_made(blueprint) => @shelf_slot.change(it => it.note_visit(blueprint))
  }
}

// The numbered kitchen last played counts only while the shelf has no later one.
fn put_numbered_first() {
  @shelf_slot.read_again()
  if not @shelf_slot.value.recent.is_empty() { @shelf_slot.change(it => it.recent.clear()) }
}

pub fn forget(blueprint: Blueprint) {
  @shelf_slot.change(it => it.remove(blueprint))

  // A numbered kitchen may take its place, and this tab may have slept while one was played.
  @progress_slot.read_again()
}

pub fn rename(blueprint: Blueprint, name: Name) {
  @shelf_slot.change(it => it.rename(blueprint, name))
}

pub fn newer_than(seen: Attempt) -> Attempt? {
  saving.newer_than(find_record(seen.puzzle.id), seen)
}

pub fn keep(seen: Attempt, now: Attempt) -> Bool {
  match seen.puzzle.id {
    :numbered(number) => {
      is_kept = @progress_slot.change(it => saving.keep_numbered(edit it, number, seen, now))
      if is_kept { put_numbered_first() }
      is_kept
    }
    :home_made(blueprint) =>
      @shelf_slot.change(it => saving.keep_home_made(edit it, blueprint, seen, now))
  }
}
