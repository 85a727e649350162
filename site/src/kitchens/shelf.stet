// The home-made kitchens that have been played, and their games. They're saved apart from the 64.
import json { Json }
import ../building/limits { Blueprint, Name, renamed }
import ../building/link
import ./progress { Record, by_kitchen }

// The records are in the order that their kitchens were first played. `recent` has those that have
// been played since any numbered kitchen was, with the latest last. No earlier one can come to be
// the kitchen last played, since a numbered one is never removed.
pub data Shelf { records: Map<Blueprint, Record> = Map(), recent: List<Blueprint> = [] }
Shelf is Json

// Why a kitchen can't be renamed: it's no longer on the shelf, or another one there differs from it
// only by already having that name.
pub type Refusal = gone | taken

const recent_mark = "last"

pub fn Shelf.record_of(self, plan: Blueprint) -> Record { @records.get(plan) else Record {} }

pub fn Shelf.newest_first(self) -> List<Blueprint> { @records.keys().reversed() }

// This is none if a numbered kitchen has been played since any of these.
pub fn Shelf.last_played(self) -> Blueprint? { @recent.last() }

pub fn Shelf.note_visit(edit self, plan: Blueprint) {
  claim @records.has(plan) and @last_played() == some(plan)
  claim @recent == (old @recent).filter(it => it != plan) + [plan]
  claim every other: Blueprint { @record_of(other) == old @record_of(other) }
  claim every other: Blueprint {
    other == plan or @records.has(other) == old @records.has(other)
  }

  if not @records.has(plan) { @records[plan] = Record {} }
  @recent.retain(it => it != plan)
  @recent.push(plan)
}

pub fn Shelf.remove(edit self, plan: Blueprint) {
  claim not @records.has(plan) and @last_played() != some(plan)

  // The one that was played before it is next.
  claim @recent == (old @recent).filter(it => it != plan)
  claim every other: Blueprint {
    other == plan or @records.get(other) == old @records.get(other)
  }

  @records.retain((other, _) => other != plan)
  @recent.retain(it => it != plan)
}

pub fn Shelf.rename(edit self, plan: Blueprint, name: Name) {
  spec wanted = renamed(plan, name)
  spec before = old @records

  claim succeeds == (before.has(plan) and (name == plan.name or not before.has(wanted)))
  claim if fails or name == plan.name { identical(self, old self) }

  // It's listed once, in the same place, and its words and stars go with it.
  claim if succeeds {
    @records.keys() == before.keys().map(it => if it == plan { wanted } else { it })
  }

  claim if succeeds { @records.get(wanted) == before.get(plan) }
  claim if succeeds {
    @last_played()
      == if old @last_played() == some(plan) { some(wanted) } else { old @last_played() }
  }

  claim if succeeds {
    @recent == (old @recent).map(it => if it == plan { wanted } else { it })
  }

  // Nobody loses a game by it, and no other kitchen's changes.
  claim @records.values() == before.values()
  claim every other, record in before { other == plan or @records.get(other) == record }

  if not @records.has(plan) { fail Refusal.gone }
  if name == plan.name { return }
  now = renamed(plan, name)
  if @records.has(now) { fail Refusal.taken }

  @records = with_key_replaced(@records, plan, now)
  @recent = @recent.map(it => if it == plan { now } else { it })
}

// A Map can't change a key where it stands, so this builds another in the same order.
fn with_key_replaced<K: Key + Copy>(records: Map<K, Record>, from: K, to: K) -> Map<K, Record> {
  proved require not records.has(to)
  claim result.size == records.size
  claim every i in 0..records.size {
    result.key_at(i) == (if records.key_at(i) == from { to } else { records.key_at(i) })
      and result.value_at(i) == records.value_at(i)
  }

  var changed = Map<K, Record>()
  for at in 0..records.size {
    invariant changed.size == at
    invariant every i in 0..at {
      changed.key_at(i) == (if records.key_at(i) == from { to } else { records.key_at(i) })
        and changed.value_at(i) == records.value_at(i)
    }

    key = records.key_at(at)
    changed[if key == from { to } else { key }] = records.value_at(at)
  }

  changed
}

// Each kitchen is saved on a line of its own, as its link's code and then its record. In one piece
// of JSON, a lost quote would cost them all. The blank lines keep two apart if a line's end is
// lost.
pub fn to_saved(shelf: Shelf) -> Text {
  var text = ""
  for plan, record in shelf.records { text.add("{link.code_of(plan)} {json.encode(record)}\n\n") }
  for plan in shelf.recent { text.add("{recent_mark} {link.code_of(plan)}\n\n") }
  text
}

// A kitchen whose game can't be read starts afresh, and one whose code can't be is left out.
pub fn from_saved(text: Str) -> Shelf? {
  var entries = List<(Blueprint, Record)>(), recent = List<Blueprint>()
  for line in text.lines() {
    (first, some(rest)) = line.cut(' ') else continue
    if first == recent_mark {
      if readable(rest) is some(plan) { recent.push(plan) }
    } else if readable(first) is some(plan) {
      entries.push((plan, json.try_decode<Record>(rest) else Record {}))
    }
  }

  Shelf { records: by_kitchen(entries), recent }
}

fn readable(code: Str) -> Blueprint? {
  link.blueprint_in(code) catch _ { none }
}
