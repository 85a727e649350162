import ./samples { first_crumb }

// The sponge's left, top, right and bottom are 395, 350, 505 and 586.
fn sponge_with(measure: Measure, value: Int) -> (Int, Int, Int, Int)? {
  var changed = first_crumb()
  if set(edit changed, :piece(2), measure, value) is not none { return none }
  box = changed.box_of(:piece(2))
  (box.left, box.top, box.right, box.bottom)
}

test sponge_with {
  :top, 310    => some((395, 310, 505, 586))
  :width, 29   => some((395, 350, 424, 586))
  :left, 600   => some((600, 350, 710, 586))
  :left, 850   => some((850, 350, 886, 586))
  :bottom, 100 => some((395, 14, 505, 100))
  :left, 886   => none
  :left, 13    => none
  :right, 0    => none
  :height, 237 => none
  :width, 0    => none
}

type Typed = Int where -20 <= it <= 920

test "a typed number reads back and moves nothing else, or is refused" (
  typed: List<(u8, u8, Typed)>,
) {
  var draft = first_crumb()
  for (which, how, value) in typed {
    before = copy draft
    item = draft.items()[Int(which) % 7]
    measure = of_item(draft, item)[Int(how) % of_item(draft, item).size]
    if set(edit draft, item, measure, value) is not none {
      expect draft == before
    } else {
      expect measure.in_box(draft.box_of(item)) == value and is_inside(draft.box_of(item))
      expect draft.items().all(it => it == item or draft.box_of(it) == before.box_of(it))
    }
  }
}

test "the largest numbers are refused" {
  var draft = first_crumb()
  for item in draft.items() {
    for measure in of_item(draft, item) {
      for value in [Int.max_value(), -Int.max_value()] {
        expect set(edit draft, item, measure, value) is not none
      }
    }
  }
}
