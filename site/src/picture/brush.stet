// Small helpers for painting. Everything is measured in the kitchen's pixels.
import browser
import math { tau }
import ../kitchens/plans
import ../rules/geometry { Pose, pixel, radians }

// The main canvas has this many of its own pixels for each of the kitchen's, which keeps it sharp.
const sharpness = 2
pub const canvas_width = plans.width * sharpness
pub const canvas_height = plans.height * sharpness

pub data Point { x: F64, y: F64 }

pub fn center_of(pose: Pose) -> Point {
  Point { x: F64(pose.x) / F64(pixel), y: F64(pose.y) / F64(pixel) }
}

// The point that's this many pixels ahead of the cracker's center, and to its right.
pub fn point_on(pose: Pose, ahead: Int, right: Int) -> Point {
  (center, cos, sin) = (center_of(pose), radians(pose.angle).cos(), radians(pose.angle).sin())
  Point {
    x: center.x + F64(ahead) * cos - F64(right) * sin,
    y: center.y + F64(ahead) * sin + F64(right) * cos,
  }
}

// Calls `paint` whenever the canvas is blank: now, and each time that the browser has wiped it, as
// it does if the graphics card is reset.
pub fn keep_painted(
  canvas: HTMLCanvasElement,
  paint: later nonblocking fn(CanvasRenderingContext2D),
) {
  pen = canvas.get_context("2d") else return
  paint(pen)
  canvas.on_contextrestored(_ => paint(pen))
}

// Clears the canvas, and fits the kitchen to it.
pub fn wipe(pen: CanvasRenderingContext2D) {
  pen.set_transform(scale_of(pen), 0, 0, scale_of(pen), 0, 0)
  pen.clear_rect(0, 0, plans.width, plans.height)
  pen.line_cap = :round
  pen.line_join = :round
}

fn scale_of(pen: CanvasRenderingContext2D) -> F64 { F64(pen.canvas.width) / F64(plans.width) }

// Paints with the origin at this point, and the x axis turned by this many radians.
pub fn placed(pen: CanvasRenderingContext2D, x: F64, y: F64, angle: F64, paint: fn()) {
  pen.save()
  pen.translate(x, y)
  pen.rotate(angle)
  paint()
  pen.restore()
}

pub fn posed(pen: CanvasRenderingContext2D, pose: Pose, paint: fn()) {
  center = center_of(pose)
  placed(pen, center.x, center.y, radians(pose.angle), paint)
}

// The light comes from the top left, however the thing itself is turned.
pub fn with_shadow(pen: CanvasRenderingContext2D, height: F64, paint: fn()) {
  pen.save()
  pen.shadow_color = "rgb(45 40 25 / 0.38)"
  pen.shadow_blur = height * 1.5 * scale_of(pen)
  pen.shadow_offset_x = height * 0.5 * scale_of(pen)
  pen.shadow_offset_y = height * 0.75 * scale_of(pen)
  paint()
  pen.restore()
}

pub fn dot(pen: CanvasRenderingContext2D, x: F64, y: F64, radius: F64, color: Str) {
  oval(pen, x, y, radius, radius, color)
}

pub fn oval(pen: CanvasRenderingContext2D, x: F64, y: F64, wide: F64, tall: F64, color: Str) {
  pen.begin_path()
  pen.ellipse(x, y, wide, tall, 0, 0, tau)
  pen.fill_style = color
  pen.fill()
}

pub fn ring(
  pen: CanvasRenderingContext2D,
  x: F64,
  y: F64,
  radius: F64,
  thickness: F64,
  color: Str,
) {
  pen.begin_path()
  pen.arc(x, y, radius, 0, tau)
  outline(pen, thickness, color)
}

// A rectangle with round corners, around the point (x, y).
pub fn slab(
  pen: CanvasRenderingContext2D,
  x: F64,
  y: F64,
  wide: F64,
  tall: F64,
  corner: F64,
  color: Str,
) {
  trace_slab(pen, x, y, wide, tall, corner)
  pen.fill_style = color
  pen.fill()
}

pub fn trace_slab(
  pen: CanvasRenderingContext2D,
  x: F64,
  y: F64,
  wide: F64,
  tall: F64,
  corner: F64,
) {
  (left, top, right, bottom) = (x - wide / 2.0, y - tall / 2.0, x + wide / 2.0, y + tall / 2.0)
  pen.begin_path()
  pen.move_to(x, top)
  pen.arc_to(right, top, right, bottom, corner)
  pen.arc_to(right, bottom, left, bottom, corner)
  pen.arc_to(left, bottom, left, top, corner)
  pen.arc_to(left, top, right, top, corner)
  pen.close_path()
}

pub fn line(pen: CanvasRenderingContext2D, points: [(F64, F64)], thickness: F64, color: Str) {
  pen.begin_path()
  for (x, y) in points { pen.line_to(x, y) }
  outline(pen, thickness, color)
}

pub fn outline(pen: CanvasRenderingContext2D, thickness: F64, color: Str) {
  pen.line_width = thickness
  pen.stroke_style = color
  pen.stroke()
}

// Writes bold text, centered on the point.
pub fn label(pen: CanvasRenderingContext2D, text: Str, x: F64, y: F64, size: F64, color: Str) {
  pen.font = "800 {size}px ui-rounded, 'Trebuchet MS', system-ui, sans-serif"
  pen.text_align = :center
  pen.text_baseline = :alphabetic
  pen.fill_style = color
  pen.fill_text(text, x, y + size * 0.36)
}

// A number from -1 to 1 that looks random, but is the same each time that the picture is painted.
pub fn scatter(seed: Int) -> F64 {
  noise = (F64(seed) * 12.9898).sin() * 43758.5453
  (noise - noise.floor()) * 2.0 - 1.0
}
