// Designs that several tests share.
import ../kitchens/published { published }
import ../rules/ant { Letter }
import ../rules/kitchen { Look }
import ./design { Design, Piece, Spot }

// Its pieces are the cereal, the mug, the sponge, the orange and the jam. Its ants wear SINCDA.
pub fn first_crumb() -> Design { Design.copy_of(published(1).kitchen, "The First Crumb") }

// Each O takes the cracker 40 of the 320 pixels to the nest.
pub fn bare_floor() -> Design {
  bare = Design {
    ..first_crumb(),
    name: "Bare Floor",
    pieces: [],
    start: Spot { x: 140, y: 300 },
    nest: Spot { x: 460, y: 300 },
  }

  with_letter(bare, 0, 'o')
}

pub fn bare_floor_named(name: Str) -> Design { Design { ..bare_floor(), name } }

pub fn with_letter(take changed: Design, index: Size, letter: Letter) -> Design {
  changed.crew[index].letter = letter
  changed
}

pub fn piece(look: Look, left: Int, top: Int, right: Int, bottom: Int) -> Piece {
  Piece { look, left, top, right, bottom }
}

pub fn bare_floor_with(pieces: [Piece]) -> Design { Design { ..bare_floor(), pieces } }

// Two sponges cross the way to the nest, and leave a gap between these heights.
pub fn gapped_floor(top: Int, bottom: Int) -> Design {
  bare_floor_with([piece(:sponge, 260, 14, 340, top), piece(:sponge, 260, bottom, 340, 586)])
}

// Nothing takes more room in a link: it has the most of everything, and no number is under 256.
pub fn fullest() -> Design {
  looks = Look.all.filter(it => it != :skirting)
  Design {
    name: "🐜".repeat(30),
    pieces: List.filled_by(20, i => piece(looks[i % 12], 260 + i * 30, 556, 290 + i * 30, 586)),
    start: Spot { x: 300, y: 300 },
    quarters: 3,
    nest: Spot { x: 800, y: 300 },
    crew: published(12).kitchen.crew,
  }
}

pub const bare_floor_code = "hlgH3zD0YVuKTtEx4ABKQmFyZSBGbG9vcoKLrfiyGIwZLAGCi634shnMARksAWCmAzm1H9uK-RhvwCqvgout-LIYOgAYacAWeoKLrfiyODkAGG7AOv6Ci634sgA4IRhjwAZVgout-LIAGCIYZMA6_oKLrfiyGDo4IRhhwAZVgout-LIYOhgi.e433f1c8"
