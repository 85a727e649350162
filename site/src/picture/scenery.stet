// Everything in the picture that doesn't move: the tiles, the nest and the walls.
import browser
import math { tau }
import ../kitchens/plans
import ../rules/cracker { Block, Disc }
import ../rules/kitchen { Look, Thing }
import ./blocks
import ./brush { dot, placed, ring, scatter, slab, with_shadow }
import ./discs

const tile_size = 75

// One thing by itself, with this square of the kitchen filling the canvas.
pub fn paint_sample(pen: CanvasRenderingContext2D, thing: Thing, side: Int) {
  scale = F64(pen.canvas.width) / F64(side)
  pen.set_transform(scale, 0, 0, scale, 0, 0)
  paint_thing(pen, thing)
}

pub fn paint(pen: CanvasRenderingContext2D, things: [Thing], nest: Disc) {
  brush.wipe(pen)
  paint_tiles(pen)
  placed(pen, F64(nest.x), F64(nest.y), 0.0, () => paint_nest(pen, F64(nest.radius)))

  // The shadows go first, so that none falls on a neighbor.
  with_shadow(pen, 5.0, () => {
    for thing in things {
      paint_thing(pen, Thing { look: :skirting, wall: thing.wall })
    }
  })

  for thing in things { paint_thing(pen, thing) }
}

fn paint_tiles(pen: CanvasRenderingContext2D) {
  pen.fill_style = "#cfd9c8"
  pen.fill_rect(0, 0, plans.width, plans.height)
  size = F64(tile_size)
  for column in 0..plans.width / tile_size {
    for row in 0..plans.height / tile_size {
      color = if (column + row) % 2 == 0 { "#f3f2e4" } else { "#e1ead9" }
      slab(
        pen,
        (F64(column) + 0.5) * size,
        (F64(row) + 0.5) * size,
        size - 2.0,
        size - 2.0,
        3.0,
        color,
      )
    }
  }
}

// The dark hole is just the place where the cracker's center has to stop.
fn paint_nest(pen: CanvasRenderingContext2D, radius: F64) {
  for i in 0..420 {
    (angle, distance) = (scatter(i) * tau, radius + 30.0 * scatter(i + 1000) * scatter(i + 1000))
    color = if i % 3 == 0 { "#a9794a" } else { "#cba471" }
    dot(pen, angle.cos() * distance, angle.sin() * distance, 2.0 + scatter(i + 2000), color)
  }

  ring(pen, 0.0, 0.0, radius + 2.0, 9.0, "#b98a55")
  hole = pen.create_radial_gradient(4, 6, 4, 0, 0, radius)
  hole.add_color_stop(0, "#1d110a")
  hole.add_color_stop(0.6, "#35200f")
  hole.add_color_stop(1, "#6b4524")
  pen.begin_path()
  pen.arc(0, 0, radius, 0, tau)
  pen.fill_style = hole
  pen.fill()
  brush.label(pen, "NEST", 0.0, 0.0, 15.0, "#f1d9ae")
}

fn paint_thing(pen: CanvasRenderingContext2D, thing: Thing) {
  match thing.wall {
    :block(block) => paint_block(pen, thing.look, block)
    :disc(disc) => paint_disc(pen, thing.look, disc)
  }
}

fn paint_block(pen: CanvasRenderingContext2D, look: Look, block: Block) {
  (wide, tall) = (F64(block.right - block.left), F64(block.bottom - block.top))
  (long, short) = (max(wide, tall), min(wide, tall))
  angle = if tall > wide { -tau / 4.0 } else { 0.0 }

  // A small one is painted as a miniature of a larger, so that its details stay inside it.
  (least_long, least_short) = room_for_details(look)
  scale = min(min(long / least_long, short / least_short), 1.0)
  placed(pen, F64(block.left) + wide / 2.0, F64(block.top) + tall / 2.0, angle, () => {
    pen.scale(scale, scale)
    paint_level(pen, look, long / scale, short / scale)
  })
}

table room_for_details(look: Look) -> (F64, F64) {
  :board     => (100.0, 60.0)
  :sponge    => (50.0, 50.0)
  :chocolate => (240.0, 44.0)
  :butter    => (130.0, 56.0)
  :cereal    => (60.0, 60.0)
  :eggs      => (50.0, 50.0)
  else       => (1.0, 1.0)
}

fn paint_level(pen: CanvasRenderingContext2D, look: Look, long: F64, short: F64) {
  match look {
    :board => blocks.board(pen, long, short)
    :sponge => blocks.sponge(pen, long, short)
    :chocolate => blocks.chocolate(pen, long, short)
    :butter => blocks.butter(pen, long, short)
    :cereal => blocks.cereal(pen, long, short)
    :eggs => blocks.eggs(pen, long, short)
    :sugar => blocks.sugar(pen, long, short)
    else => slab(pen, 0.0, 0.0, long, short, 5.0, "#7a5233")
  }
}

fn paint_disc(pen: CanvasRenderingContext2D, look: Look, disc: Disc) {
  placed(pen, F64(disc.x), F64(disc.y), 0.0, () => {
    pen.scale(F64(disc.radius) / 100.0, F64(disc.radius) / 100.0)
    match look {
      :mug => discs.mug(pen)
      :jam => discs.jam(pen)
      :plate => discs.plate(pen)
      :orange => discs.orange(pen)
      :pie => discs.pie(pen)
      else => dot(pen, 0.0, 0.0, 100.0, "#7a5233")
    }
  })
}
