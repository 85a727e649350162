// Adding a thing to a design.
import ../rules/cracker { Block }
import ../rules/kitchen { Look }
import ./design { Design, Piece, box_about }
import ./limits { Fault, floor, is_inside, most_pieces }

// The twelve kinds of thing.
pub const kinds: List<Look> = Look.all.filter(it => it != :skirting)

// Half of a new thing's width, and half of its height.
table half_size(look: Look) -> (Int, Int) {
  :board     => (90, 55)
  :sponge    => (65, 40)
  :chocolate => (120, 40)
  :butter    => (70, 35)
  :cereal    => (80, 60)
  :eggs      => (75, 45)
  :sugar     => (35, 35)
  :plate     => (80, 80)
  :pie       => (70, 70)
  else       => (55, 55)
}

pub fn new_piece(look: Look, x: Int, y: Int) -> Piece {
  Piece.filling(box_about(x, y, half_size(look).0, half_size(look).1), look)
}

// It goes clear of the cracker and the nest, on as few other things as it can, and then as near to
// the middle as it can. Returns the limit for which it's refused, if it is.
pub fn add(edit design: Design, look: Look) -> Fault? {
  claim (result is none) == (old design.pieces.size < 20)
  claim if result is none {
    design.pieces[..design.pieces.size - 1] == old design.pieces
  } else {
    design == old design
  }

  if design.pieces.size >= most_pieces { return :too_many }
  var candidates = List<Piece>()
  for x in 10..floor.right by 20 {
    for y in 20..floor.bottom by 20 { candidates.push(new_piece(look, x, y)) }
  }

  best = candidates.filter(it => is_inside(it.box())).min_by(it => crowding(design, it.box()))
  design.pieces.push(best else panic("any new thing fits on the floor"))
  none
}

fn crowding(design: Design, box: Block) -> (Bool, Int, Int) {
  across = box.left + box.right - floor.left - floor.right
  down = box.top + box.bottom - floor.top - floor.bottom
  (
    meet(box, design.box_of(:cracker)) or meet(box, design.box_of(:nest)),
    design.pieces.count(it => meet(box, it.box())),
    across * across + down * down,
  )
}

fn meet(a: Block, b: Block) -> Bool {
  a.left <= b.right and b.left <= a.right and a.top <= b.bottom and b.top <= a.bottom
}
