// The limits on a home-made kitchen. The builder and the reader of links both go by these.
import ../kitchens/plans
import ../rules/ant { Ant, Letter }
import ../rules/cracker { Block, Disc, Wall, is_clear_of }
import ../rules/crumbs
import ../rules/kitchen { Kitchen }
import ./design { Design, Item, Piece }

pub const most_pieces = 20
pub const least_across = 30
pub const longest_name = 30

// What's inside the skirting.
pub const floor = Block {
  left: plans.border,
  top: plans.border,
  right: plans.width - plans.border,
  bottom: plans.height - plans.border,
}

// A number in a fault is a piece's place in the design.
pub type Fault =
  | unnamed
  | long_name
  | too_many
  | too_small(Size)
  | outside(Item)
  | touches_skirting
  | touches(Size)
  | already_home
  | covers_nest(Size)
  | same_letter(Letter)

// A design that keeps every limit. Only one of these can go to the scouts, or into a link.
pub type Blueprint = Design where faults_of(it).is_empty()

// A name that a Blueprint can have.
pub type Name = Text where name_faults(it).is_empty()

// The limits again, in their owner's own numbers.
pub spec fn keeps_limits(design: Design) -> Bool {
  is_good_name(design.name)
    and has_good_places(design)
    and design.pieces.size <= 20
    and (every it in design.pieces { suits(it, design) })
    and wear_different_letters(design.crew)
}

spec fn is_good_name(name: Str) -> Bool {
  name.char_count() <= 30 and any char in name.char_list() { not char.is_space() }
}

spec fn has_good_places(design: Design) -> Bool {
  (start, nest) = (design.start, design.nest)
  (across, down) = if design.quarters % 2 == 0 { (58, 34) } else { (34, 58) }
  14 + across <= start.x <= 886 - across
    and 14 + down <= start.y <= 586 - down
    and (every it in plans.skirting { is_clear_of(design.pose(), it.wall) })
    and 14 + 42 <= nest.x <= 886 - 42
    and 14 + 42 <= nest.y <= 586 - 42
    and not crumbs.is_over_nest(design.pose(), design.hole())
}

spec fn wear_different_letters(ants: [Ant]) -> Bool {
  every later in 0..ants.size {
    every earlier in 0..later { ants[earlier].letter != ants[later].letter }
  }
}

spec fn suits(piece: Piece, design: Design) -> Bool {
  14 <= piece.left
    and piece.left + 30 <= piece.right <= 886
    and 14 <= piece.top
    and piece.top + 30 <= piece.bottom <= 586
    and is_clear_of(design.pose(), piece.wall())
    and not overlaps(piece.wall(), design.hole())
}

pub fn faults_of(design: Design) -> List<Fault> {
  claim result.is_empty() == keeps_limits(design)

  name_faults(design.name) + place_faults(design) + piece_faults(design) + crew_faults(design.crew)
}

pub fn name_faults(name: Str) -> List<Fault> {
  claim result.is_empty() == is_good_name(name)

  if name.char_list().all(it => it.is_space()) { return [:unnamed] }
  if name.char_count() > longest_name { [:long_name] } else { [] }
}

fn place_faults(design: Design) -> List<Fault> {
  claim result.is_empty() == has_good_places(design)

  var faults = List<Fault>()
  if not is_inside(design.box_of(:cracker)) {
    faults.push(:outside(:cracker))
  } else if not plans.skirting.all(it => is_clear_of(design.pose(), it.wall)) {
    faults.push(:touches_skirting)
  }

  if not is_inside(design.box_of(:nest)) { faults.push(:outside(:nest)) }
  if squared(design.start.x - design.nest.x, design.start.y - design.nest.y)
      <= plans.nest_radius * plans.nest_radius {
    faults.push(:already_home)
  }

  faults
}

fn piece_faults(design: Design) -> List<Fault> {
  claim result.is_empty()
    == (design.pieces.size <= 20 and every it in design.pieces { suits(it, design) })

  var faults: List<Fault> = if design.pieces.size > most_pieces { [:too_many] } else { [] }
  for index, piece in design.pieces {
    invariant faults.is_empty()
      == (design.pieces.size <= 20 and every it in design.pieces[..index] { suits(it, design) })

    if min(piece.right - piece.left, piece.bottom - piece.top) < least_across {
      faults.push(:too_small(index))
    }

    if not is_inside(piece.box()) { faults.push(:outside(:piece(index))) }
    if not is_clear_of(design.pose(), piece.wall()) { faults.push(:touches(index)) }
    if overlaps(piece.wall(), design.hole()) { faults.push(:covers_nest(index)) }
  }

  faults
}

// A letter is named once, however many ants share it.
fn crew_faults(ants: [Ant]) -> List<Fault> {
  claim result.is_empty() == wear_different_letters(ants)

  var faults = List<Fault>()
  for index, member in ants {
    invariant faults.is_empty() == wear_different_letters(ants[..index])

    fault = Fault.same_letter(member.letter)
    if ants[..index].any(it => it.letter == member.letter) and not faults.has(fault) {
      faults.push(fault)
    }
  }

  faults
}

pub fn is_inside(box: Block) -> Bool {
  floor.left <= box.left
    and box.right <= floor.right
    and floor.top <= box.top
    and box.bottom <= floor.bottom
}

// A thing may touch the rim of the hole.
fn overlaps(wall: Wall, hole: Disc) -> Bool {
  match wall {
    :block(it) => {
      across = max(max(it.left - hole.x, hole.x - it.right), 0)
      down = max(max(it.top - hole.y, hole.y - it.bottom), 0)
      squared(across, down) < hole.radius * hole.radius
    }
    :disc(it) => {
      squared(it.x - hole.x, it.y - hole.y) < (it.radius + hole.radius) * (it.radius + hole.radius)
    }
  }
}

// The square of a distance.
fn squared(across: Int, down: Int) -> Int { across * across + down * down }

pub spec fn is_built_from(kitchen: Kitchen, blueprint: Design) -> Bool {
  kitchen.things == blueprint.pieces.map(it => it.thing()) + plans.skirting
    and kitchen.start == blueprint.pose()
    and kitchen.nest == blueprint.hole()
    and kitchen.crew == blueprint.crew
}

pub fn kitchen_of(blueprint: Blueprint) -> Kitchen {
  claim is_built_from(result, blueprint)
  claim never panics

  // There's always a delivery to make.
  claim not result.is_home(result.start)

  Kitchen {
    things: blueprint.things(),
    start: blueprint.pose(),
    nest: blueprint.hole(),
    crew: blueprint.crew,
  }
}

pub fn renamed(blueprint: Blueprint, name: Name) -> Blueprint {
  claim result == Design { ..blueprint, name }
  claim never panics

  // The scouts and the rules get the very same kitchen, so the same words make the same delivery.
  claim kitchen_of(result) == kitchen_of(blueprint)

  Blueprint(Design { ..blueprint, name })
}

// The items that are marked for a fault.
pub fn Fault.items(self) -> List<Item> {
  match self {
    :unnamed | :long_name | :too_many | :same_letter(_) => []
    :too_small(index) => [:piece(index)]
    :outside(item) => [item]
    :touches_skirting => [:cracker]
    :touches(index) => [:cracker, :piece(index)]
    :already_home => [:cracker, :nest]
    :covers_nest(index) => [:nest, :piece(index)]
  }
}
