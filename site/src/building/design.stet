// A kitchen as its maker has it, in whole pixels. It may break the limits, which limits.stet has.
import bytes { Bytes }
import json { Json }
import ../kitchens/crew { could_be_dealt }
import ../kitchens/plans
import ../rules/ant { Ant }
import ../rules/cracker { Block, Disc, Pixels, Wall, half_length, half_width }
import ../rules/geometry { Pose, full_turn, pixel }
import ../rules/kitchen { Kitchen, Look, Thing }

const quarter_turn = full_turn / 4

// A thing that the maker can move. A round one fills a square, whose center is at a whole pixel.
pub data Piece { look: Look, left: Pixels, top: Pixels, right: Pixels, bottom: Pixels }
  where look != :skirting,
    left < right and top < bottom,
    not is_round(look) or (right - left == bottom - top and (right - left) % 2 == 0)

pub type Coordinate = Int where 0 <= it <= plans.width
pub data Spot { x: Coordinate, y: Coordinate }

// How many quarter turns clockwise the cracker is from facing right.
pub type Quarters = Int where 0 <= it <= 3

// The pieces are painted in order, so a later one lies on top.
pub data Design {
  name: Text,
  pieces: List<Piece>,
  start: Spot,
  quarters: Quarters,
  nest: Spot,
  crew: List<Ant>,
} where could_be_dealt(crew)

// Links hold these bytes, so they have to go on being readable. They can't tell the names "pieces"
// and "name" apart.
Design is Bytes { pieces as "things" }
Design is Json

pub type Item = cracker | nest | piece(Size)

pub fn is_round(look: Look) -> Bool { look is :mug | :jam | :plate | :orange | :pie }

// A copy of a kitchen that can be played.
pub fn Design.copy_of(kitchen: Kitchen, name: Str) -> Design {
  Design {
    name,
    pieces: kitchen.things
      .filter(it => it.look != :skirting)
      .map(it => Piece.filling(box_round(it.wall), it.look)),
    start: Spot { x: kitchen.start.x / pixel, y: kitchen.start.y / pixel },
    quarters: kitchen.start.angle / quarter_turn,
    nest: Spot { x: kitchen.nest.x, y: kitchen.nest.y },
    crew: kitchen.crew,
  }
}

pub fn Piece.filling(box: Block, look: Look) -> Piece {
  Piece { look, left: box.left, top: box.top, right: box.right, bottom: box.bottom }
}

pub fn Piece.box(self) -> Block {
  Block { left: @left, top: @top, right: @right, bottom: @bottom }
}

pub fn Piece.wall(self) -> Wall {
  if not is_round(@look) { return :block(@box()) }
  radius = (@right - @left) / 2
  :disc(Disc { x: @left + radius, y: @top + radius, radius })
}

pub fn Piece.thing(self) -> Thing { Thing { look: @look, wall: @wall() } }

// Everything that stops the cracker.
pub fn Design.things(self) -> List<Thing> { @pieces.map(it => it.thing()) + plans.skirting }

pub fn Design.pose(self) -> Pose { Pose.at(@start.x, @start.y, angle: @quarters * quarter_turn) }

pub fn Design.hole(self) -> Disc { Disc { x: @nest.x, y: @nest.y, radius: plans.nest_radius } }

pub fn Design.items(self) -> List<Item> {
  [Item.cracker, :nest] + List.filled_by(@pieces.size, i => Item.piece(i))
}

// The smallest rectangle that holds the item.
pub fn Design.box_of(self, item: Item) -> Block {
  match item {
    :cracker if @quarters % 2 == 0 => box_about(@start.x, @start.y, half_length, half_width)
    :cracker => box_about(@start.x, @start.y, half_width, half_length)
    :nest => box_round(:disc(@hole()))
    :piece(index) => @pieces[index].box()
  }
}

// Moves the item to fill this box. The cracker and the nest keep their size.
pub fn Design.put(edit self, item: Item, box: Block) {
  center = Spot { x: (box.left + box.right) / 2, y: (box.top + box.bottom) / 2 }
  match item {
    :cracker => @start = center
    :nest => @nest = center
    :piece(index) => @pieces[index] = Piece.filling(box, @pieces[index].look)
  }
}

pub fn Design.is_block(self, item: Item) -> Bool {
  item is :piece(index) and not is_round(@pieces[index].look)
}

fn box_round(wall: Wall) -> Block {
  match wall {
    :block(it) => it
    :disc(it) => box_about(it.x, it.y, it.radius, it.radius)
  }
}

pub fn box_about(x: Int, y: Int, across: Int, down: Int) -> Block {
  Block { left: x - across, top: y - down, right: x + across, bottom: y + down }
}
