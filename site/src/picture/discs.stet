// The round things in a kitchen. Each is painted around the origin with a radius of 100, and is
// scaled to fill its wall.
import browser
import math { tau }
import ./brush { dot, label, line, oval, placed, ring, scatter, slab, with_shadow }

pub fn mug(pen: CanvasRenderingContext2D) {
  dot(pen, 0.0, 0.0, 100.0, "#2f7f93")
  dot(pen, 0.0, 0.0, 93.0, "#5fb1c2")
  with_shadow(pen, 3.0, () => {
    placed(pen, 0.0, 0.0, -0.6, () => slab(pen, 72.0, 0.0, 40.0, 20.0, 10.0, "#fffdf7"))
    dot(pen, 0.0, 0.0, 64.0, "#fffdf7")
  })

  dot(pen, 0.0, 0.0, 54.0, "#a8713f")
  dot(pen, 2.0, 2.0, 48.0, "#5f381d")
  oval(pen, -16.0, -20.0, 15.0, 8.0, "#ffffff30")
}

pub fn jam(pen: CanvasRenderingContext2D) {
  dot(pen, 0.0, 0.0, 100.0, "#7e1b33")
  ring(pen, 0.0, 0.0, 93.0, 4.0, "#ffffff40")
  dot(pen, 0.0, 0.0, 84.0, "#fff6ee")
  pen.save()
  pen.clip()
  for i in -2..=2 {
    slab(pen, F64(i) * 38.0, 0.0, 19.0, 200.0, 0.0, "#d8304488")
    slab(pen, 0.0, F64(i) * 38.0, 200.0, 19.0, 0.0, "#d8304488")
  }

  pen.restore()
  oval(pen, 0.0, 0.0, 50.0, 30.0, "#fffdf7")
  label(pen, "JAM", 0.0, 0.0, 32.0, "#7e1b33")
}

// A plate, with a fried egg and some peas.
pub fn plate(pen: CanvasRenderingContext2D) {
  dot(pen, 0.0, 0.0, 100.0, "#3d6fb4")
  dot(pen, 0.0, 0.0, 97.0, "#f7f9fc")
  around(pen, 28, () => dot(pen, 87.0, 0.0, 2.6, "#3d6fb4"))
  dot(pen, 0.0, 0.0, 76.0, "#dbe4f0")
  with_shadow(pen, 1.0, () => oval(pen, -12.0, -10.0, 46.0, 40.0, "#fffdf7"))
  oval(pen, -26.0, 10.0, 28.0, 30.0, "#fffdf7")
  dot(pen, -12.0, -8.0, 17.0, "#f7b21e")
  oval(pen, -17.0, -14.0, 5.0, 3.0, "#ffffff90")
  for i in 0..16 {
    dot(pen, 34.0 + scatter(i) * 18.0, 36.0 + scatter(i + 50) * 16.0, 4.5, "#5aa648")
  }
}

pub fn orange(pen: CanvasRenderingContext2D) {
  dot(pen, 0.0, 0.0, 100.0, "#ee8418")
  dot(pen, 0.0, 0.0, 91.0, "#fff0cf")
  dot(pen, 0.0, 0.0, 82.0, "#fba62f")
  around(pen, 10, () => {
    line(pen, [(0.0, 0.0), (84.0, 0.0)], 5.0, "#fff0cf")
    oval(pen, 54.0, 17.0, 11.0, 3.5, "#ffc768")
  })

  dot(pen, 0.0, 0.0, 11.0, "#fff0cf")
}

pub fn pie(pen: CanvasRenderingContext2D) {
  dot(pen, 0.0, 0.0, 100.0, "#b9772f")
  dot(pen, 0.0, 0.0, 86.0, "#5b2350")
  pen.save()
  pen.clip()
  pen.rotate(0.5)
  for i in -2..=2 { slab(pen, F64(i) * 33.0, 0.0, 15.0, 200.0, 0.0, "#dda256") }
  for i in -2..=2 { slab(pen, 0.0, F64(i) * 33.0, 200.0, 15.0, 0.0, "#ebb86e") }
  pen.restore()
  around(pen, 30, () => oval(pen, 88.0, 0.0, 10.5, 9.0, "#e4ad60"))
}

// Paints the same thing this many times, spaced evenly round the center.
fn around(pen: CanvasRenderingContext2D, count: Int, paint: fn()) {
  for i in 0..count { placed(pen, 0.0, 0.0, tau * F64(i) / F64(count), paint) }
}
