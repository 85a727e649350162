// Designs that several tests share.
import ../kitchens/published { published }
import ../rules/ant { Letter }
import ../rules/kitchen { Look }
import ./design { Design, Piece, Spot }

// Its pieces are the cereal, the mug, the sponge, the orange and the jam. Its ants wear SINCDA.
pub fn first_crumb() -> Design { Design.copy_of(published(1).kitchen, "The First Crumb") }

// Each O takes the cracker 40 of the 320 pixels to the nest.
pub fn bare_floor() -> Design {
  bare = Design {
    ..first_crumb(),
    name: "Bare Floor",
    pieces: [],
    start: Spot { x: 140, y: 300 },
    nest: Spot { x: 460, y: 300 },
  }

  with_letter(bare, 0, 'o')
}

pub fn with_letter(take changed: Design, index: Size, letter: Letter) -> Design {
  changed.crew[index].letter = letter
  changed
}

pub fn piece(look: Look, left: Int, top: Int, right: Int, bottom: Int) -> Piece {
  Piece { look, left, top, right, bottom }
}

pub fn bare_floor_with(pieces: [Piece]) -> Design { Design { ..bare_floor(), pieces } }
