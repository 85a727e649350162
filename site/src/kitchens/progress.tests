test "undamaged progress reads back just as it was saved" (saved: Progress) {
  expect from_saved(json.encode(saved)) == saved
}

test "a kitchen that has two records keeps the one with more stars, or else more words" {
  (ahead, behind) = each(
    (Record { stars: 1 }, Record { words: ["so", "us"] }),
    (Record { words: ["so", "us"] }, Record { words: ["us"] }),
  )

  entries = each([(1, ahead), (2, behind), (1, behind)], [(1, behind), (2, behind), (1, ahead)])
  found = from_saved(json.fill(`{"records":?}`, entries)) else panic("it should be readable")
  expect found.record_of(1) == ahead and found.record_of(2) == behind
}

test "the records stay, whatever is wrong with the kitchen last played" {
  last = each(`0`, `65`, `null`, `"2"`, `2,"last_played":3`)
  found = from_saved(`{"last_played":` + last + `,"records":[[2,{"stars":2}]]}`)
  expect found is some(it) and it.last_played == 1 and it.record_of(2) == Record { stars: 2 }
}

test "a record of any depth spoils no other" {
  deep = "[".repeat(50_000) + "]".repeat(50_000)
  found = from_saved(`{"last_played":2,"records":[[1,` + deep + `],[2,{"stars":2}]]}`)
  expect found is some(it) and it.last_played == 2 and it.record_of(2) == Record { stars: 2 }
}
