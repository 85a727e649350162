import ../kitchens/published { published }
import ./limits { faults_of }

test "any floor plan can be filled up with any kind of thing, and no limit is broken" {
  var draft = Design.copy_of(published(each(1..=8)).kitchen, "Full")
  look = kinds[each(0..12)]
  while draft.pieces.size < 20 { expect add(edit draft, look) is none }
  expect faults_of(draft) == [] and add(edit draft, look) == some(:too_many)
}
