// What a hand does to a design: it picks an item, and slides it or stretches it.
import ../rules/compass { Sign }
import ../rules/cracker { Block }
import ./design { Design, Item }
import ./limits { Fault, floor, least_across }

// Which sides a handle moves. -1 is the left or the top, and 1 is the right or the bottom.
pub data Handle { across: Sign, down: Sign }

pub fn handles_of(design: Design, item: Item) -> List<Handle> {
  if item is not :piece(_) { return [] }
  all = List.filled_by(9, i => Handle { across: i % 3 - 1, down: i / 3 - 1 })

  // A round thing has to stay round, so it has only those at the corners.
  all.filter(it => it.across.abs() + it.down.abs() >= if design.is_block(item) { 1 } else { 2 })
}

// The item at this point, or the nearest within `slack`. Where several overlap it's the smallest,
// so that nothing is out of reach under something larger.
pub fn item_at(design: Design, x: F64, y: F64, slack: F64) -> Item? {
  design.items().reversed().filter(it => distance(design, it, x, y) <= slack).min_by(it => {
    box = design.box_of(it)
    (
      distance(design, it, x, y).ceil().to_int_clamped(0, 9999),
      (box.right - box.left) * (box.bottom - box.top),
    )
  })
}

fn distance(design: Design, item: Item, x: F64, y: F64) -> F64 {
  box = design.box_of(item)
  (wide, tall) = (F64(box.right - box.left) / 2.0, F64(box.bottom - box.top) / 2.0)
  (across, down) = ((x - F64(box.left) - wide).abs(), (y - F64(box.top) - tall).abs())
  if item == :cracker or design.is_block(item) {
    max(across - wide, 0.0).hypot(max(down - tall, 0.0))
  } else {
    max(across.hypot(down) - wide, 0.0)
  }
}

// The item stops at the skirting. Returns that limit, if it did.
pub fn slide(edit design: Design, item: Item, across: Int, down: Int) -> Fault? {
  box = design.box_of(item)

  // The cracker mustn't even touch it.
  gap = if item == :cracker { 1 } else { 0 }
  x = across.clamp(floor.left + gap - box.left, floor.right - gap - box.right)
  y = down.clamp(floor.top + gap - box.top, floor.bottom - gap - box.bottom)
  design.put(item, Block {
    left: box.left + x,
    top: box.top + y,
    right: box.right + x,
    bottom: box.bottom + y,
  })

  if (x, y) == (across, down) { none } else { :outside(item) }
}

// The sides that the handle doesn't move stay where they are. It stops at the skirting, or where
// the thing would be too small, and returns that limit if it did.
pub fn stretch(edit design: Design, index: Size, handle: Handle, across: Int, down: Int) -> Fault? {
  box = design.pieces[index].box()
  var wide = box.right - box.left + handle.across * across
  var tall = box.bottom - box.top + handle.down * down
  var most_wide = if handle.across < 0 { box.right - floor.left } else { floor.right - box.left }
  var most_tall = if handle.down < 0 { box.bottom - floor.top } else { floor.bottom - box.top }
  if not design.is_block(:piece(index)) {
    wide = (wide + tall) / 4 * 2
    most_wide = min(most_wide, most_tall) / 2 * 2
    (tall, most_tall) = (wide, most_wide)
  }

  (left, right) = span(box.left, box.right, handle.across, min(max(wide, least_across), most_wide))
  (top, bottom) = span(box.top, box.bottom, handle.down, min(max(tall, least_across), most_tall))
  design.put(:piece(index), Block { left, top, right, bottom })
  if right - left > wide or bottom - top > tall { return :too_small(index) }
  if right - left < wide or bottom - top < tall { :outside(:piece(index)) } else { none }
}

fn span(from: Int, to: Int, moved_end: Sign, size: Int) -> (Int, Int) {
  if moved_end < 0 {
    (to - size, to)
  } else if moved_end > 0 {
    (from, from + size)
  } else {
    (from, to)
  }
}
