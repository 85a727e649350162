// The home-made kitchens that have been played, and their games. They're saved apart from the 64.
import json { Json }
import ../building/limits { Blueprint, Name, renamed }
import ../building/link
import ./progress { Record, by_kitchen }

// The records are in the order that their kitchens were first played. last_played.stet says what
// `recent` means, and here it only follows a removal or a rename.
pub data Shelf { records: Map<Blueprint, Record> = Map(), recent: List<Blueprint> = [] }
Shelf is Json

// Why a kitchen can't be renamed: it's no longer on the shelf, or another one there differs from it
// only by already having that name.
pub type Refusal = gone | taken

const recent_mark = "last"

pub fn Shelf.record_of(self, blueprint: Blueprint) -> Record {
  @records.get(blueprint) else Record {}
}

pub fn Shelf.newest_first(self) -> List<Blueprint> { @records.keys().reversed() }

pub fn Shelf.remove(edit self, blueprint: Blueprint) {
  claim not @records.has(blueprint) and @recent.last() != some(blueprint)

  // The one that was played before it is next.
  claim @recent == (old @recent).filter(it => it != blueprint)
  claim every other: Blueprint {
    other == blueprint or @records.get(other) == old @records.get(other)
  }

  @records.retain((other, _) => other != blueprint)
  @recent.retain(it => it != blueprint)
}

pub fn Shelf.rename(edit self, blueprint: Blueprint, name: Name) {
  spec wanted = renamed(blueprint, name)
  spec before = old @records

  claim succeeds == (before.has(blueprint) and (name == blueprint.name or not before.has(wanted)))
  claim if fails or name == blueprint.name { identical(self, old self) }

  // It's listed once, in the same place, and its words and stars go with it.
  claim if succeeds {
    @records.keys() == before.keys().map(it => if it == blueprint { wanted } else { it })
  }

  claim if succeeds { @records.get(wanted) == before.get(blueprint) }
  claim if succeeds {
    @recent.last()
      == if old @recent.last() == some(blueprint) { some(wanted) } else { old @recent.last() }
  }

  claim if succeeds {
    @recent == (old @recent).map(it => if it == blueprint { wanted } else { it })
  }

  // Nobody loses a game by it, and no other kitchen's changes.
  claim @records.values() == before.values()
  claim every other, record in before { other == blueprint or @records.get(other) == record }

  if not @records.has(blueprint) { fail Refusal.gone }
  if name == blueprint.name { return }
  now = renamed(blueprint, name)
  if @records.has(now) { fail Refusal.taken }

  @records = with_key_replaced(@records, blueprint, now)
  @recent = @recent.map(it => if it == blueprint { now } else { it })
}

// A Map can't change a key where it stands, so this builds another in the same order.
fn with_key_replaced<K: Key + Copy>(records: Map<K, Record>, from: K, to: K) -> Map<K, Record> {
  proved require not records.has(to)
  claim result.size == records.size
  claim every i in 0..records.size {
    result.key_at(i) == (if records.key_at(i) == from { to } else { records.key_at(i) })
      and result.value_at(i) == records.value_at(i)
  }

  var changed = Map<K, Record>()
  for at in 0..records.size {
    invariant changed.size == at
    invariant every i in 0..at {
      changed.key_at(i) == (if records.key_at(i) == from { to } else { records.key_at(i) })
        and changed.value_at(i) == records.value_at(i)
    }

    key = records.key_at(at)
    changed[if key == from { to } else { key }] = records.value_at(at)
  }

  changed
}

// Each kitchen is saved on a line of its own, as its link's code and then its record. In one piece
// of JSON, a lost quote would cost them all. The blank lines keep two apart if a line's end is
// lost.
pub fn to_saved(shelf: Shelf) -> Text {
  var text = ""
  for blueprint, record in shelf.records {
    text.add("{link.code_of(blueprint)} {json.encode(record)}\n\n")
  }

  for blueprint in shelf.recent { text.add("{recent_mark} {link.code_of(blueprint)}\n\n") }
  text
}

// A kitchen whose game can't be read starts afresh, and one whose code can't be is left out.
pub fn from_saved(text: Str) -> Shelf? {
  var entries = List<(Blueprint, Record)>(), recent = List<Blueprint>()
  for line in text.lines() {
    (first, some(rest)) = line.cut(' ') else continue
    if first == recent_mark {
      if readable(rest) is some(blueprint) { recent.push(blueprint) }
    } else if readable(first) is some(blueprint) {
      entries.push((blueprint, json.try_decode<Record>(rest) else Record {}))
    }
  }

  Shelf { records: by_kitchen(entries), recent }
}

fn readable(code: Str) -> Blueprint? {
  link.blueprint_in(code) catch _ { none }
}
