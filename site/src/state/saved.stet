// The player's progress, which is kept in the browser. Only words are saved, and never a position,
// so a saved game has to go through the rules again when it's opened.
import storage
import ../kitchens/attempt { Attempt }
import ../kitchens/progress { Progress, Record }
import ../kitchens/puzzle { Number }

live slot = storage.slot("progress", Progress {})

pub fn record_of(number: Number) -> Record { @slot.value.record_of(number) }

pub fn last_played() -> Number { @slot.value.last_played }

pub fn note_visit(number: Number) { @slot.change(it => it.last_played = number) }

pub fn keep(current: Attempt) {
  @slot.change(it => {
    edit record = it.records.get_or_insert(current.puzzle.number, Record {})
    record.words = current.delivery.words()
    record.had_hint = current.had_hint
    if current.delivery.is_home() { record.note_arrival(record.words.size, current.stars()) }
  })
}
