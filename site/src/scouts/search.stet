// Which searches the scouts make, for each of their three jobs. Each job returns the same delivery
// with more words, which end at the nest, or none if the scouts give up.
import ../rules/delivery { Delivery }
import ./scent { Scent }
import ./sliding { slide_home }
import ./trails { follow_scent }

const longest_way = 30

// Its answers must never change, not even where it gives up, since each of the 64 has the first
// crew that this gets home with.
pub fn for_numbered(begun: Delivery, most_words: Size) -> Delivery? {
  claim if result is some(found) { found.is_home() and found.kitchen == begun.kitchen }

  completed(begun, follow_scent(begun.kitchen, begun.pose(), Scent(begun.kitchen), most_words))
}

// A link that has been sent must keep its way home. So a better search can only be added after
// these two, for the kitchens where they give up.
pub fn for_home_made(begun: Delivery) -> Delivery? {
  claim if result is some(found) { found.is_home() and found.kitchen == begun.kitchen }

  (kitchen, from) = (begun.kitchen, begun.pose())
  completed(
    begun,
    follow_scent(kitchen, from, Scent(kitchen), longest_way)
      else slide_home(kitchen, from, longest_way),
  )
}

// No link or saved game depends on a hint. Where the scent doesn't reach, following it gets home
// only by luck and by a crooked way, so there the scouts try sliding first.
pub fn for_hint(begun: Delivery) -> Delivery? {
  claim if result is some(found) { found.is_home() and found.kitchen == begun.kitchen }

  (kitchen, from, guide) = (begun.kitchen, begun.pose(), Scent(begun.kitchen))
  completed(
    begun,
    if guide.distance(from) == scent.lost {
      slide_home(kitchen, from, longest_way) else follow_scent(kitchen, from, guide, longest_way)
    } else {
      follow_scent(kitchen, from, guide, longest_way) else slide_home(kitchen, from, longest_way)
    },
  )
}

// A search only proposes words, and a Delivery has the last say.
fn completed(begun: Delivery, more: List<Text>?) -> Delivery? {
  found = Delivery.of(begun.kitchen, begun.words() + try more)
  if found.is_home() { found } else { none }
}
