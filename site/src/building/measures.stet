// An item's place and size, as the whole pixels that the maker reads and types.
import ../kitchens/plans
import ../rules/cracker { Block }
import ./design { Design, Item, box_about }
import ./limits { Fault, floor, is_inside }

pub table Measure | label: Str {
  left            | "Left"
  top             | "Top"
  width           | "Width"
  right           | "Right"
  bottom          | "Bottom"
  height          | "Height"
  x               | "Center X"
  y               | "Center Y"
  radius          | "Radius"
}

pub fn of_item(design: Design, item: Item) -> List<Measure> {
  if design.is_block(item) { return [:left, :right, :width, :top, :bottom, :height] }
  if item is :piece(_) { [:x, :y, :radius] } else { [:x, :y] }
}

pub fn Measure.in_box(self, box: Block) -> Int {
  match self {
    :left => box.left
    :top => box.top
    :right => box.right
    :bottom => box.bottom
    :width => box.right - box.left
    :height => box.bottom - box.top
    :x => (box.left + box.right) / 2
    :y => (box.top + box.bottom) / 2
    :radius => (box.right - box.left) / 2
  }
}

// Returns the limit for which the number is refused, if it is.
pub fn set(edit design: Design, item: Item, measure: Measure, value: Int) -> Fault? {
  require of_item(design, item).has(measure)

  if item is :piece(index) and measure is :width | :height | :radius and value < 1 {
    return :too_small(index)
  }

  if not (0 <= value <= plans.width) { return :outside(item) }
  box = with_measure(design.box_of(item), measure, value)
  if not is_inside(box) or box.left >= box.right or box.top >= box.bottom { return :outside(item) }
  design.put(item, box)
  none
}

// A side that passes the opposite one takes it along, as far as the skirting lets it go.
fn with_measure(box: Block, measure: Measure, value: Int) -> Block {
  (wide, tall) = (box.right - box.left, box.bottom - box.top)
  (x, y) = (Measure.x.in_box(box), Measure.y.in_box(box))
  match measure {
    :left if value >= box.right => Block {
      ..box,
      left: value,
      right: min(value + wide, floor.right),
    }
    :top if value >= box.bottom => Block {
      ..box,
      top: value,
      bottom: min(value + tall, floor.bottom),
    }
    :right if value <= box.left => Block {
      ..box,
      right: value,
      left: max(value - wide, floor.left),
    }
    :bottom if value <= box.top => Block { ..box, bottom: value, top: max(value - tall, floor.top) }
    :left => Block { ..box, left: value }
    :top => Block { ..box, top: value }
    :right => Block { ..box, right: value }
    :bottom => Block { ..box, bottom: value }
    :width => Block { ..box, right: box.left + value }
    :height => Block { ..box, bottom: box.top + value }
    :x => box_about(value, y, wide / 2, tall / 2)
    :y => box_about(x, value, wide / 2, tall / 2)
    :radius => box_about(x, y, value, value)
  }
}
