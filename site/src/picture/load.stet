// The cracker and the ants on its rim.
import browser
import math { tau }
import ../rules/ant { Ant }
import ../rules/cracker { half_length, half_width }
import ../rules/film { Frame, Pull }
import ../rules/geometry { Pose, radians }
import ../rules/tug { steps_in_tug }
import ./brush { Point, dot, line, oval, placed, posed, scatter, slab, with_shadow }

// Each ant has a color of its own, wherever its letter is shown. White can be read on them all.
const colors: List<Literal> = [
  "#d1342f", "#2563c9", "#1f8144", "#8a43c7", "#c2570c", "#0c7f8c", "#c72c83", "#5c6470",
]

const shell = "#2b1710"
pub const length = F64(2 * half_length)
pub const width = F64(2 * half_width)

pub fn color_of(crew: [Ant], wearer: Ant) -> Literal {
  colors[crew.find(wearer) else panic("the ant isn't in this crew")]
}

pub fn capital(letter: u8) -> Text { "{Char(letter)}".upper_ascii() }

// All of the ants but their backs, which `paint_letters` adds.
pub fn paint_crew(pen: CanvasRenderingContext2D, crew: [Ant], frame: Frame) {
  posed(pen, frame.pose, () => {
    for member in crew {
      pull = if frame.pull?.tug.ant == some(member) { frame.pull } else { none }
      paint_ant(pen, member, color_of(crew, member), pull)
    }
  })
}

// Each ant's back, with its letter upright. These go on last, so that nothing hides a letter.
pub fn paint_letters(pen: CanvasRenderingContext2D, crew: [Ant], pose: Pose) {
  for member in crew {
    at = back_of(member, pose)
    dot(pen, at.x, at.y, 13.0, shell)
    dot(pen, at.x, at.y, 11.6, color_of(crew, member))
    brush.label(pen, capital(member.letter), at.x, at.y, 16.0, "white")
  }
}

pub fn back_of(member: Ant, pose: Pose) -> Point {
  brush.point_on(pose, member.grip.x, member.grip.y)
}

pub fn paint_cracker(pen: CanvasRenderingContext2D, pose: Pose) {
  posed(pen, pose, () => paint_biscuit(pen))
}

fn paint_biscuit(pen: CanvasRenderingContext2D) {
  with_shadow(pen, 4.0, () => slab(pen, 0.0, 0.0, length, width, 4.0, "#cf9440"))
  slab(pen, 0.0, 0.0, length - 7.0, width - 7.0, 5.0, "#efc275")
  for i in 0..9 {
    oval(pen, scatter(i) * 42.0, scatter(i + 20) * 21.0, 9.0, 6.0, "#e3ad5880")
  }

  for column in -2..=2 {
    for row in -1..=1 {
      dot(pen, F64(column) * 17.0, F64(row) * 14.0, 1.9, "#a56d28")
    }
  }

  for i in 0..22 {
    dot(pen, scatter(i + 40) * 50.0, scatter(i + 70) * 27.0, 0.9, "#fffaf0")
  }
}

// An ant sits astride the rim, with its head the way that it pulls.
fn paint_ant(pen: CanvasRenderingContext2D, member: Ant, color: Str, pull: Pull?) {
  progress = F64(pull?.step else 0) / F64(steps_in_tug)
  effort = (progress * tau / 2.0).sin()
  stride = (progress * tau * 3.0).sin() * 3.5
  facing = radians(member.heading(0))
  placed(pen, F64(member.grip.x), F64(member.grip.y), facing, () => {
    dot(pen, 0.0, 0.0, 12.0 + 9.0 * effort, "{color}55")
    placed(pen, 4.0 * effort, 0.0, 0.0, () => paint_front(pen, stride))
  })
}

// The legs, the thorax and the head.
fn paint_front(pen: CanvasRenderingContext2D, stride: F64) {
  for side in [-1.0, 1.0] {
    swing = stride * side
    line(pen, [(14.0, 0.0), (9.0, side * 14.0), (-3.0, side * 16.0)], 1.5, shell)
    line(pen, [(15.0, 0.0), (15.0 - swing, side * 9.0), (13.0 - swing, side * 15.0)], 1.5, shell)
    line(pen, [(16.0, 0.0), (20.0 + swing, side * 8.0), (24.0 + swing, side * 12.0)], 1.5, shell)
    line(pen, [(26.0, side * 2.0), (31.0, side * 6.5), (36.0, side * 4.5)], 1.2, shell)
  }

  oval(pen, 14.5, 0.0, 6.5, 3.8, shell)
  oval(pen, 24.0, 0.0, 5.6, 5.2, shell)
  for side in [-1.0, 1.0] { dot(pen, 25.8, side * 2.6, 1.4, "white") }
}
