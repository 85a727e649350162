// The kitchen last played. The 64 and the home-made kitchens are saved apart, so the order of play
// is saved in two parts. `Progress.last_played` is the latest numbered kitchen, and `Shelf.recent`
// has the home-made ones that have been played since, with the latest last. Nothing earlier is
// needed, since a numbered kitchen is never removed.
import ../building/limits { Blueprint }
import ./progress { Progress }
import ./puzzle { Id, Number }
import ./shelf { Shelf }

pub fn kitchen(progress: Progress, shelf: Shelf) -> Id {
  if home_made(shelf) is some(blueprint) { return :home_made(blueprint) }
  :numbered(progress.last_played)
}

// This is none if the kitchen last played is a numbered one.
pub fn home_made(shelf: Shelf) -> Blueprint? { shelf.recent.last() }

pub fn note_home_made(edit shelf: Shelf, blueprint: Blueprint) {
  claim shelf.recent == (old shelf.recent).filter(it => it != blueprint) + [blueprint]
  claim identical(shelf.records, old shelf.records)

  shelf.recent.retain(it => it != blueprint)
  shelf.recent.push(blueprint)
}

// A numbered kitchen changes both parts, which takes two saves: this, and then
// `pass_over_home_made`.
pub fn note_numbered(edit progress: Progress, number: Number) { progress.last_played = number }

pub fn pass_over_home_made(edit shelf: Shelf) { shelf.recent.clear() }
