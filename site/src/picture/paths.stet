// The lines on the tiles: where the cracker has been, and where the letters being typed would take
// it.
import browser
import ../rules/ant { Ant }
import ../rules/delivery { Delivery }
import ../rules/film { Frame }
import ../rules/geometry { Pose }
import ../rules/haul { Haul }
import ../rules/tug { Tug }
import ./brush { center_of, dot, line, outline, placed, posed, trace_slab }
import ./load

const trail_color = "#b08a55"

// A dotted trail up to this frame, with a larger dot where each word began.
pub fn paint_trail(pen: CanvasRenderingContext2D, delivery: Delivery, frame: Frame) {
  var corners = List<(F64, F64)>()
  for word, hauled in delivery.hauls {
    for index, pulled in hauled.tugs {
      if frame.pull is some(pull) and (word, index) > (pull.word, pull.index) { break }
      corners.push(point(pulled.from))
      if index == 0 {
        dot(pen, point(pulled.from).0, point(pulled.from).1, 5.0, trail_color)
      }
    }
  }

  corners.push(point(frame.pose))
  pen.set_line_dash([0.1, 8.0])
  line(pen, corners, 3.5, trail_color)
  pen.set_line_dash(List<F64>())
}

// An outline of the cracker where the letters would leave it. It's green if they can be played.
pub fn paint_outline(pen: CanvasRenderingContext2D, hauled: Haul, is_playable: Bool) {
  if hauled.tugs.is_empty() { return }
  posed(pen, hauled.end, () => {
    trace_slab(pen, 0.0, 0.0, load.length, load.width, 4.0)
    pen.fill_style = if is_playable { "#9be0a988" } else { "#ffffff88" }
    pen.fill()
    if not is_playable { pen.set_line_dash([6.0, 6.0]) }
    outline(pen, 2.5, if is_playable { "#1b7a3d" } else { "#5a4a3c" })
  })
}

// An arrow for each tug, along the path of the cracker's center.
pub fn paint_arrows(pen: CanvasRenderingContext2D, crew: [Ant], hauled: Haul) {
  if hauled.tugs.is_empty() { return }
  for pulled in hauled.tugs { paint_arrow(pen, pulled, load.color_of(crew, pulled.ant)) }

  // The center is marked, since that's the part that has to reach the nest.
  (x, y) = point(hauled.end)
  brush.ring(pen, x, y, 7.0, 4.5, "white")
  brush.ring(pen, x, y, 7.0, 2.0, "#2b1710")
}

fn paint_arrow(pen: CanvasRenderingContext2D, pulled: Tug, color: Str) {
  (from, to) = (center_of(pulled.from), center_of(pulled.end()))
  length = (to.x - from.x).hypot(to.y - from.y)
  if length < 12.0 { return }
  placed(pen, from.x, from.y, (to.y - from.y).atan2(to.x - from.x), () => {
    tip = length - 4.0
    arrow = [(3.0, 0.0), (tip, 0.0), (tip - 6.0, -5.0), (tip, 0.0), (tip - 6.0, 5.0)]
    line(pen, arrow, 6.5, "white")
    line(pen, arrow, 3.5, color)
  })
}

fn point(pose: Pose) -> (F64, F64) { (center_of(pose).x, center_of(pose).y) }
