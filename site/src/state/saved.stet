// The player's progress, which is kept in the browser. Only words are saved, and never a position,
// so a saved game has to go through the rules again when it's opened.
import storage
import ../building/limits { Blueprint, Name }
import ../kitchens/attempt { Attempt }
import ../kitchens/last_played
import ../kitchens/progress { Progress, Record, from_saved }
import ../kitchens/puzzle { Id }
import ../kitchens/saving
import ../kitchens/shelf { Shelf }
import ./game

live progress_slot =
  storage.slot("progress", Progress {}, from_text: from_saved, on.outside_change: game.catch_up())

live shelf_slot = storage.slot(
  "home_made",
  Shelf {},
  from_text: shelf.from_saved,
  to_text: shelf.to_saved,
  on.outside_change: game.catch_up(),
)

pub live home_made_kitchens: List<Blueprint> = @shelf_slot.value.newest_first()
pub live is_shelf_saved = not @shelf_slot.has_failed

pub fn record_of(id: Id) -> Record { find_record(id) else Record {} }

fn find_record(id: Id) -> Record? {
  match id {
    :numbered(number) => @progress_slot.value.records.get(number)
    :home_made(blueprint) => @shelf_slot.value.records.get(blueprint)
  }
}

pub fn kitchen_last_played() -> Id { last_played.kitchen(@progress_slot.value, @shelf_slot.value) }

pub fn note_opened(id: Id) {
  match id {
    :numbered(number) => {
      @progress_slot.change(it => last_played.note_numbered(edit it, number))
      pass_over_home_made()
    }
    :home_made(blueprint) => @shelf_slot.change(it => saving.list_as_played(edit it, blueprint))
  }
}

pub fn forget(blueprint: Blueprint) {
  @shelf_slot.change(it => it.remove(blueprint))

  // A numbered kitchen may take its place, and this tab may have slept while one was played.
  @progress_slot.read_again()
}

pub fn rename(blueprint: Blueprint, name: Name) {
  @shelf_slot.change(it => it.rename(blueprint, name))
}

pub fn newer_than(seen: Attempt) -> Attempt? {
  saving.newer_than(find_record(seen.puzzle.id), seen)
}

// Returns whether the move was saved.
pub fn keep(seen: Attempt, now: Attempt) -> Bool {
  match seen.puzzle.id {
    :numbered(number) => {
      is_kept = @progress_slot.change(it => saving.keep_numbered(edit it, number, seen, now))
      if is_kept { pass_over_home_made() }
      is_kept
    }
    :home_made(blueprint) =>
      @shelf_slot.change(it => saving.keep_home_made(edit it, blueprint, seen, now))
  }
}

// A long shelf is slow to save, so this saves it only if it has to change.
fn pass_over_home_made() {
  @shelf_slot.read_again()
  if last_played.home_made(@shelf_slot.value) is not none {
    @shelf_slot.change(it => last_played.pass_over_home_made(edit it))
  }
}
