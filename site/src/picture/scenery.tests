// No proof covers what's painted, so these read the canvases back in each floor plan, both ways
// round. Later kitchens repeat those 16.
import math { tau }
import test_tabs { TestColor }
import ../building/design { Design, Piece, Spot, is_round }
import ../building/samples { bare_floor, piece }
import ../kitchens/published { published }
import ../player { Canvas, hex, link_to, open_kitchen }
import ../rules/cracker { Wall }
import ../rules/kitchen { Kitchen }

with test_tabs

// An edge has to be painted within this many pixels of where the rules have it.
const margin = 0.75

// The colors that each thing has just inside its edge.
table rim_colors(look: Look) -> List<Text> {
  :skirting  => ["7a5233"]
  :board     => ["b97f48"]
  :sponge    => ["f6cf45", "2f7d57"]
  :chocolate => ["4a2a1b", "d9dde2", "6a3d9a"]
  :butter    => ["f2dd8e", "fffaf0"]
  :cereal    => ["c93f32"]
  :eggs      => ["9d9684"]
  :sugar     => ["cfd6df"]
  :mug       => ["2f7f93"]
  :jam       => ["7e1b33"]
  :plate     => ["3d6fb4"]
  :orange    => ["ee8418"]
  :pie       => ["b9772f"]
}

// The tiles and their grout are a pale green-gray, even in a shadow, and nothing else is.
fn is_floor(color: TestColor) -> Bool {
  color.a == 255 and -4 <= color.g - color.r <= 11 and 11 <= color.g - color.b <= 19
}

// A point on a wall's edge, and the way out of the wall from there.
data Edge { x: F64, y: F64, out_x: F64, out_y: F64 }

fn Edge.moved_out(self, by: F64) -> (F64, F64) { (@x + @out_x * by, @y + @out_y * by) }

// Eight points round a disc, or the middle and both ends of each of a block's sides.
fn edges_of(wall: Wall) -> List<Edge> {
  match wall {
    :disc(it) => List.filled_by(8, i => {
      (out_x, out_y) = ((F64(i) * tau / 8.0).cos(), (F64(i) * tau / 8.0).sin())
      Edge {
        x: F64(it.x) + out_x * F64(it.radius),
        y: F64(it.y) + out_y * F64(it.radius),
        out_x,
        out_y,
      }
    })
    :block(it) => {
      var edges = List<Edge>()
      for x in along(it.left, it.right) {
        edges.push(Edge { x, y: F64(it.top), out_x: 0.0, out_y: -1.0 })
        edges.push(Edge { x, y: F64(it.bottom), out_x: 0.0, out_y: 1.0 })
      }

      for y in along(it.top, it.bottom) {
        edges.push(Edge { x: F64(it.left), y, out_x: -1.0, out_y: 0.0 })
        edges.push(Edge { x: F64(it.right), y, out_x: 1.0, out_y: 0.0 })
      }

      edges
    }
  }
}

// The ends stop short of the corners, which are rounded.
fn along(from: Int, to: Int) -> List<F64> { [F64(from + 6), F64(from + to) / 2.0, F64(to - 6)] }

fn distance(x: F64, y: F64, wall: Wall) -> F64 {
  match wall {
    :block(it) => {
      (x - x.clamp(F64(it.left), F64(it.right))).hypot(y - y.clamp(F64(it.top), F64(it.bottom)))
    }
    :disc(it) => (x - F64(it.x)).hypot(y - F64(it.y)) - F64(it.radius)
  }
}

// Whether the rules have nothing here. Sand is strewn for 33 pixels round the nest.
fn is_bare(kitchen: Kitchen, x: F64, y: F64) -> Bool {
  0.0 < x < 900.0
    and 0.0 < y < 600.0
    and distance(x, y, :disc(kitchen.nest)) > 34.0
    and kitchen.things.all(it => distance(x, y, it.wall) > margin - 0.01)
}

test "every wall and nest is painted where the rules have it, and the rest is bare floor" {
  set_time_limit(240s)
  number = each(1..=16)
  kitchen = published(number).kitchen
  canvas = Canvas(open_kitchen("/?kitchen={number}"), "#scenery")
  var wrong = List<Text>(), floor = List<(F64, F64)>()
  for thing in kitchen.things {
    for edge in edges_of(thing.wall) {
      (x, y) = edge.moved_out(-margin)
      color = hex(canvas.at(x, y))
      if not rim_colors(thing.look).has(color) {
        wrong.push("{thing.look.name} at {x}, {y} is {color}")
      }

      floor.push(edge.moved_out(margin))
    }
  }

  // The hole is dark, and the sand round it is light.
  for edge in edges_of(:disc(kitchen.nest)) {
    ((x, y), (sand_x, sand_y)) = (edge.moved_out(-margin), edge.moved_out(margin))
    if canvas.at(x, y).r > 110 or canvas.at(sand_x, sand_y).r < 130 {
      wrong.push("nest at {x}, {y}")
    }
  }

  // The smallest thing is 70 pixels wide, so a stray one can't hide in this grid.
  for x in 30..900 by 60 {
    for y in 30..600 by 60 { floor.push((F64(x), F64(y))) }
  }

  for (x, y) in floor {
    if is_bare(kitchen, x, y) and not is_floor(canvas.at(x, y)) {
      wrong.push("floor at {x}, {y} is {hex(canvas.at(x, y))}")
    }
  }

  expect wrong == []
}

// The smallest, the longest and the thinnest, a square and a large one.
fn at_every_size(look: Look) -> List<Piece> {
  squares = [
    piece(look, 100, 100, 130, 130),
    piece(look, 200, 100, 270, 170),
    piece(look, 480, 100, 860, 480),
  ]
  if is_round(look) { return squares }
  squares
    + [piece(look, 20, 30, 880, 60), piece(look, 30, 80, 60, 580), piece(look, 340, 100, 370, 145)]
}

test "each kind of thing fills its wall and no more, at any size" {
  set_time_limit(240s)
  look = Look.all[each(1..=12)]
  design = Design {
    ..bare_floor(),
    pieces: at_every_size(look),
    start: Spot { x: 180, y: 400 },
    nest: Spot { x: 340, y: 400 },
  }

  canvas = Canvas(open_kitchen(link_to(design)), "#scenery")
  var wrong = List<Text>()
  for edge in design.pieces.flat_map(it => edges_of(it.wall())) {
    ((x, y), (bare_x, bare_y)) = (edge.moved_out(-margin), edge.moved_out(margin))
    if is_floor(canvas.at(x, y)) or not is_floor(canvas.at(bare_x, bare_y)) {
      wrong.push("{x}, {y}")
    }
  }

  expect wrong == []
}
