// The floor plans. Each has gaps that are little wider than the cracker's 68 pixels.
import ../rules/cracker { Block, Disc, Pixels }
import ../rules/geometry { Pose, degrees }
import ../rules/kitchen { Look, Thing }

pub const width = 900
pub const height = 600
pub const border = 14
pub const nest_radius = 42

pub const skirting: List<Thing> = [
  block(:skirting, 0, 0, width, border),
  block(:skirting, 0, height - border, width, height),
  block(:skirting, 0, 0, border, height),
  block(:skirting, width - border, 0, width, height),
]

pub data Plan { name: Text, things: List<Thing>, start: Pose, nest: Disc }

// They run from the easiest to the hardest.
pub const all: List<Plan> = [
  plan("The First Crumb", start(140, 250, 0), nest(750, 350), [
    block(:cereal, 370, 14, 530, 134),
    disc(:mug, 450, 192, 58),
    block(:sponge, 395, 350, 505, 586),
    disc(:orange, 110, 495, 56),
    disc(:jam, 800, 100, 60),
  ]),
  plan("Around the Corner", start(120, 115, 0), nest(660, 515), [
    block(:board, 14, 220, 440, 586),
    block(:butter, 440, 320, 626, 400),
    disc(:jam, 804, 360, 82),
    disc(:orange, 825, 75, 50),
  ]),
  plan("The Wrong Way Round", start(120, 420, -90), nest(790, 480), [
    block(:sugar, 280, 14, 350, 84),
    block(:chocolate, 270, 178, 360, 586),
    block(:eggs, 560, 14, 680, 330),
    disc(:mug, 620, 505, 81),
  ]),
  plan("Breakfast", start(110, 90, 0), nest(800, 110), [
    disc(:plate, 385, 174, 160),
    disc(:orange, 75, 330, 56),
    disc(:mug, 400, 506, 80),
    disc(:jam, 620, 90, 76),
    disc(:pie, 770, 470, 116),
  ]),
  plan("There and Back", start(110, 130, 0), nest(100, 480), [
    block(:board, 14, 240, 600, 360),
    block(:sponge, 340, 14, 430, 150),
    disc(:pie, 790, 300, 96),
    block(:butter, 290, 450, 370, 586),
  ]),
  plan("The Sugar Slalom", start(100, 300, 90), nest(810, 300), [
    block(:butter, 230, 14, 300, 170),
    block(:sugar, 230, 256, 300, 326),
    block(:chocolate, 220, 326, 310, 586),
    block(:sponge, 440, 14, 520, 250),
    block(:sugar, 445, 250, 515, 320),
    block(:sugar, 445, 406, 515, 476),
    disc(:orange, 480, 531, 55),
    disc(:jam, 690, 84, 70),
    block(:eggs, 645, 240, 735, 586),
  ]),
  plan("The Moving Sofa", start(110, 150, 90), nest(780, 500), [
    block(:chocolate, 250, 14, 600, 104),
    block(:board, 14, 300, 250, 586),
    block(:cereal, 250, 208, 496, 586),
    block(:eggs, 600, 14, 886, 380),
  ]),
  plan("The Long Way Home", start(100, 510, -90), nest(430, 300), [
    block(:board, 190, 170, 300, 586),
    block(:chocolate, 300, 170, 690, 236),
    block(:sugar, 420, 14, 490, 84),
    block(:sponge, 610, 236, 690, 400),
    disc(:orange, 831, 300, 55),
    disc(:jam, 520, 536, 50),
  ]),
]

// The same plan, as it would look in a mirror.
pub fn Plan.mirrored(self) -> Plan {
  Plan {
    name: @name,
    things: @things.map(thing => Thing { look: thing.look, wall: mirrored_wall(thing.wall) }),
    start: Pose {
      x: width * geometry.pixel - @start.x,
      y: @start.y,
      angle: geometry.turned(degrees(180), -@start.angle),
    },
    nest: mirrored_disc(@nest),
  }
}

fn mirrored_wall(wall: cracker.Wall) -> cracker.Wall {
  match wall {
    :block(it) => :block(Block { ..it, left: width - it.right, right: width - it.left })
    :disc(it) => :disc(mirrored_disc(it))
  }
}

fn mirrored_disc(it: Disc) -> Disc { Disc { ..it, x: width - it.x } }

fn plan(name: Str, from: Pose, to: Disc, things: [Thing]) -> Plan {
  Plan { name, things: things + skirting, start: from, nest: to }
}

fn start(x: Int, y: Int, heading: Int) -> Pose { Pose.at(x, y, angle: degrees(heading)) }

fn nest(x: Pixels, y: Pixels) -> Disc { Disc { x, y, radius: nest_radius } }

fn block(look: Look, left: Pixels, top: Pixels, right: Pixels, bottom: Pixels) -> Thing {
  Thing { look, wall: :block(Block { left, top, right, bottom }) }
}

fn disc(look: Look, x: Pixels, y: Pixels, radius: Pixels) -> Thing {
  Thing { look, wall: :disc(Disc { x, y, radius }) }
}
