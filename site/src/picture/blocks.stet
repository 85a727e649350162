// The square things in a kitchen. Each is painted around the origin, with its long side along x,
// and fills its wall exactly, so that what looks solid is what's solid.
import browser
import ./brush { dot, label, line, oval, scatter, slab }

pub fn board(pen: CanvasRenderingContext2D, long: F64, short: F64) {
  slab(pen, 0.0, 0.0, long, short, 3.0, "#b97f48")
  slab(pen, 0.0, 0.0, long - 8.0, short - 8.0, 6.0, "#d9a66c")
  for i in 0..(short / 7.0).to_int_clamped(0, 99) {
    y = scatter(i) * (short / 2.0 - 14.0)
    (from, to) = (scatter(i + 100) * (long / 2.0 - 50.0), scatter(i + 200) * (long / 2.0 - 50.0))
    line(pen, [(from, y), ((from + to) / 2.0, y + scatter(i + 300) * 2.0), (to, y)], 1.5, "#c8935a")
  }

  brush.trace_slab(pen, 0.0, 0.0, long - 32.0, short - 32.0, 16.0)
  brush.outline(pen, 4.0, "#c08850")
  dot(pen, long / 2.0 - 44.0, 0.0, 13.0, "#a06a38")
  dot(pen, long / 2.0 - 43.0, 1.0, 10.0, "#6f4a28")
}

pub fn sponge(pen: CanvasRenderingContext2D, long: F64, short: F64) {
  slab(pen, 0.0, 0.0, long, short, 4.0, "#f6cf45")
  for i in 0..(long * short / 260.0).to_int_clamped(0, 999) {
    (x, y) = (scatter(i) * (long / 2.0 - 8.0), scatter(i + 500) * (short / 2.0 - 8.0))
    oval(pen, x, y, 3.2 + scatter(i + 900) * 1.8, 2.6 + scatter(i + 700), "#dfae24")
  }

  slab(pen, 0.0, short / 2.0 - 11.0, long, 22.0, 4.0, "#2f7d57")
}

pub fn chocolate(pen: CanvasRenderingContext2D, long: F64, short: F64) {
  slab(pen, 0.0, 0.0, long, short, 3.0, "#4a2a1b")
  in_grid(long - 6.0, short - 6.0, 42.0, (x, y, wide, tall) => {
    slab(pen, x, y, wide - 5.0, tall - 5.0, 3.0, "#6b3f28")
    slab(pen, x, y, wide - 15.0, tall - 15.0, 2.0, "#7b4b31")
  })

  wrapper = long * 0.42
  slab(pen, long / 2.0 - wrapper, 0.0, 22.0, short, 1.0, "#d9dde2")
  slab(pen, (long - wrapper) / 2.0, 0.0, wrapper, short, 3.0, "#6a3d9a")
  label(pen, "COCOA", (long - wrapper) / 2.0, 0.0, 24.0, "#f3d98b")
}

pub fn butter(pen: CanvasRenderingContext2D, long: F64, short: F64) {
  slab(pen, 0.0, 0.0, long, short, 3.0, "#f2dd8e")
  slab(pen, 0.0, 0.0, long - 30.0, short, 0.0, "#fffaf0")
  for side in [-1.0, 1.0] {
    slab(pen, 0.0, side * (short / 2.0 - 11.0), long - 30.0, 5.0, 0.0, "#3d6fb4")
  }

  label(pen, "BUTTER", 0.0, 0.0, 21.0, "#3d6fb4")
}

pub fn cereal(pen: CanvasRenderingContext2D, long: F64, short: F64) {
  slab(pen, 0.0, 0.0, long, short, 3.0, "#c93f32")
  slab(pen, 0.0, 0.0, long - 12.0, short - 12.0, 3.0, "#e5533f")
  for i in 0..(long * short / 1500.0).to_int_clamped(0, 99) {
    (x, y) = (scatter(i + 40) * (long / 2.0 - 22.0), scatter(i + 80) * (short / 2.0 - 22.0))
    brush.ring(pen, x, y, 7.0, 6.0, "#f6bd5a")
  }

  oval(pen, 0.0, 0.0, long * 0.36, short * 0.22, "#fff4d6")
  label(pen, "OATIES", 0.0, 0.0, min(long * 0.15, short * 0.25), "#c93f32")
}

pub fn eggs(pen: CanvasRenderingContext2D, long: F64, short: F64) {
  slab(pen, 0.0, 0.0, long, short, 4.0, "#9d9684")
  slab(pen, 0.0, 0.0, long - 8.0, short - 8.0, 5.0, "#bab3a0")
  in_grid(long - 14.0, short - 14.0, 66.0, (x, y, wide, tall) => {
    radius = min(wide, tall) / 2.0 - 3.0
    dot(pen, x, y, radius, "#8e8774")
    is_brown = scatter((x + y * 7.0).to_int_clamped(-9999, 9999)) > -0.2
    oval(pen, x, y, radius - 1.0, radius - 5.0, if is_brown { "#e3b283" } else { "#fbf1e0" })
    oval(pen, x - radius * 0.3, y - radius * 0.25, radius * 0.26, radius * 0.16, "#ffffff88")
  })
}

pub fn sugar(pen: CanvasRenderingContext2D, long: F64, short: F64) {
  slab(pen, 0.0, 0.0, long, short, 4.0, "#cfd6df")
  slab(pen, -1.0, -1.0, long - 6.0, short - 6.0, 4.0, "#ffffff")
  for i in 0..70 {
    dot(pen, scatter(i) * (long / 2.0 - 7.0), scatter(i + 99) * (short / 2.0 - 7.0), 0.9, "#ccd5e0")
  }
}

// Divides a rectangle into cells of about this size, and paints each, given its center and its
// size.
fn in_grid(long: F64, short: F64, size: F64, paint: fn(F64, F64, F64, F64)) {
  columns = (long / size).round().to_int_clamped(1, 99)
  rows = (short / size).round().to_int_clamped(1, 99)
  (wide, tall) = (long / F64(columns), short / F64(rows))
  for column in 0..columns {
    for row in 0..rows {
      paint(
        (F64(column) + 0.5) * wide - long / 2.0,
        (F64(row) + 0.5) * tall - short / 2.0,
        wide,
        tall,
      )
    }
  }
}
