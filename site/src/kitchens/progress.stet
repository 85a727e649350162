// What's remembered of each kitchen: the words played so far, and the best result.
import json { Json, RawJson }
import ./puzzle { Number }

pub type Stars = Int where 0 <= it <= 3

pub data Record {
  words: List<Text> = [],
  had_hint: Bool = false,
  stars: Stars = 0,
  fewest_words: Int? = none,
}

Record is Json

pub data Progress { last_played: Number = 1, records: Map<Int, Record> = Map() }
Progress is Json { is_saved = true }

// The two halves of a saved Progress. Each part is read by itself, so that damage to one can't
// spoil another.
data SavedPlace is Json { last_played: Number }
data SavedRecords is Json { records: List<RawJson> = [] }

pub fn from_saved(text: Str) -> Progress? {
  claim if json.try_decode<Progress>(text) is some(whole) { result == some(whole) }

  json.try_decode<Progress>(text) else salvage(text)
}

fn salvage(text: Str) -> Progress? {
  entries = (try json.try_decode<SavedRecords>(text)).records
  Progress {
    last_played: json.try_decode<SavedPlace>(text)?.last_played else 1,
    records: by_kitchen(entries.filter_map(it => json.try_decode<(Int, Record)>(it.text()))),
  }
}

// A damaged number can give a kitchen a second record. It keeps the one that has got further.
pub fn by_kitchen<K: Key + Copy>(entries: [(K, Record)]) -> Map<K, Record> {
  // Every kitchen gets a whole record that was saved for it, and none loses a star.
  claim every kitchen, record in result { entries.has((kitchen, record)) }
  claim every entry in entries {
    result.get(entry.0) is some(kept) and kept.stars >= entry.1.stars
  }

  var records = Map<K, Record>()
  for (kitchen, record) in entries {
    if records.get(kitchen) is some(other)
        and (other.stars, other.words.size) >= (record.stars, record.words.size) {
      continue
    }

    records[kitchen] = record
  }

  records
}

// One star is for getting home, the second for doing so unaided, and the third for also matching
// the scouts.
pub fn stars_for(word_count: Int, par: Int, had_hint: Bool) -> Stars {
  if had_hint { 1 } else if word_count > par { 2 } else { 3 }
}

pub fn Progress.record_of(self, number: Number) -> Record { @records.get(number) else Record {} }

pub fn Record.note_arrival(edit self, word_count: Int, stars: Stars) {
  // Playing a kitchen again never costs the player a better result.
  claim @stars >= old @stars and @stars >= stars
  claim @fewest_words is some(now) and now <= word_count and now <= (old @fewest_words else now)

  // Nor is the player ever credited with a result that they didn't get.
  claim @stars == old @stars or @stars == stars
  claim @fewest_words == old @fewest_words or @fewest_words == some(word_count)

  @stars = max(@stars, stars)
  @fewest_words = min(@fewest_words else word_count, word_count)
}

expect stars_for(6, 6, false) == 3 and stars_for(7, 6, false) == 2 and stars_for(5, 6, true) == 1
