// Opens the kitchen that the address names, once the scouts have got through it.
import worker
import ../kitchens/attempt { Attempt }
import ../kitchens/puzzle { Id, scout }
import ./address
import ./builder
import ./game
import ./saved

// How many places the page has opened. Unlike a kitchen's id, it stays the same through a rename.
pub var count = 0

task follow_address {
  restart on address.place

  if address.place is :kitchen(id) and game.is_in(id) { return }
  @count += 1
  game.leave()
  if address.place is :kitchen(id) { await open(id) }
}

fn open(id: Id) {
  // If the browser can't start a worker, the page waits for the scouts itself.
  scouted = await worker.run(() => scout(id)) else scout(id)
  found = scouted else return game.show_impassable()

  record = saved.record_of(id)
  game.show(Attempt.resume(found, record.words, record.had_hint))
  saved.note_opened(id)
  builder.note_opened(id)
}

// Choosing the kitchen that's already shown leaves the address alone, but counts as opening it.
pub fn note_chosen(id: Id) {
  if game.is_in(id) { saved.note_opened(id) }
}
