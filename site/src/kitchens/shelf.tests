import ../building/samples { bare_floor_code, bare_floor_named }
import ./last_played
import ./saving { list_as_played }

fn named(name: Str) -> Blueprint { Blueprint(bare_floor_named(name)) }

fn shelf_of(records: [Record]) -> Shelf {
  var shelf = Shelf {}
  for i, record in records {
    list_as_played(edit shelf, named("Floor {i}"))
    shelf.records[named("Floor {i}")] = record
  }

  shelf
}

test "a shelf reads back just as it was saved, in the same order" (records: List<Record>) {
  saved = shelf_of(records)
  found = from_saved(to_saved(saved)) else panic("any text can be read")
  expect found == saved and found.newest_first() == saved.newest_first()
}

test "kitchens are listed once each, newest first, however they're visited or removed" {
  var shelf = Shelf {}
  for name in ["a", "b", "c", "d", "a"] { list_as_played(edit shelf, named(name)) }
  shelf.remove(named("b"))
  expect shelf.newest_first().map(it => it.name) == ["d", "c", "a"]
  expect last_played.home_made(shelf) == named("a")
}

test "a renamed kitchen keeps its game and its place, and is the last played just if it was" {
  records = List.filled_by(3, i => Record {
    words: ["book"],
    had_hint: i == 1,
    stars: i + 1,
    fewest_words: 4 + i,
  })

  var shelf = shelf_of(records)
  shelf.rename(named("Floor 1"), "Middle")
  expect last_played.home_made(shelf) == named("Floor 2")
  shelf.rename(named("Floor 2"), "Newest")
  expect last_played.home_made(shelf) == named("Newest")
  expect shelf.newest_first() == [named("Newest"), named("Middle"), named("Floor 0")]
  expect shelf.records.values() == records
}

test "a rename never takes another kitchen's place, nor brings back one that has gone" {
  before = shelf_of([Record { stars: 3 }, each(Record {}, Record { words: ["zoo"] })])
  var shelf = copy before
  expect shelf.rename(named("Floor 0"), "Floor 1") fails :taken
  expect shelf.rename(named("Floor 7"), "Floor 8") fails :gone
  shelf.rename(named("Floor 0"), "Floor 0")
  expect to_saved(shelf) == to_saved(before)
}

test "damage anywhere in one kitchen's line costs no other kitchen anything" {
  saved = shelf_of(List.filled_by(3, i => Record { words: ["book"], stars: i + 1 }))
  text = to_saved(saved)
  from = text.lines()[0].size + 2
  junk = each("", "\"", "\n", " ", "[[", "7")
  for at in from..=from + text.lines()[2].size {
    found = from_saved(text[..at] + junk + text[at + 1..]) else panic("any text can be read")
    for name in ["Floor 0", "Floor 2"] {
      expect found.records.get(named(name)) == saved.records.get(named(name))
    }

    expect found.records.size <= 3 and last_played.home_made(found) == named("Floor 2")
  }
}

test "a kitchen whose game is damaged is still listed" {
  found = from_saved(to_saved(shelf_of([Record { stars: 3 }])).replace(":3", ":7"))
  expect found is some(it) and it.records.get(named("Floor 0")) == Record {}
}

// If this fails, the home-made kitchens that players have saved can no longer be read.
test "a shelf that's saved today stays readable" {
  game = `{"words":["book"],"had_hint":true,"stars":2,"fewest_words":5}`
  found = from_saved("{bare_floor_code} {game}\n\nlast {bare_floor_code}\n")
  expect found is some(it)
    and last_played.home_made(it) == named("Bare Floor")
    and it.record_of(named("Bare Floor"))
      == Record { words: ["book"], had_hint: true, stars: 2, fewest_words: 5 }
}

test "the order of play is saved as one line for each kitchen, and outlasts a rename" {
  var shelf = Shelf {}
  for name in ["a", "b", "c", "a"] { list_as_played(edit shelf, named(name)) }
  shelf.rename(named("c"), "d")
  lines = to_saved(shelf).lines().filter(it => it.starts_with("last "))
  expect lines.join(",") == ["b", "d", "a"].map(it => "last {link.code_of(named(it))}").join(",")
}
