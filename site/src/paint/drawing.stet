// Small helpers for drawing on a canvas.
import browser
import math { tau }
import ../sea/geometry { Vector, at }
import ./camera { Camera }

pub type Pen = CanvasRenderingContext2D

// Red, green and blue, each from 0 to 255.
pub data Color { r: F64, g: F64, b: F64 }
pub Color is vector

pub fn rgb(r: F64, g: F64, b: F64) -> Color { Color { r, g, b } }
pub fn Color.toward(self, other: Color, share: F64) -> Color { self + (other - self) * share }

pub fn Color.css(self, opacity: F64 = 1.0) -> Text {
  "rgb({@r.round()} {@g.round()} {@b.round()} / {opacity.to_fixed(3)})"
}

// Gives the canvas a pixel for each of the screen's, up to a limit that keeps large screens quick.
// Returns its size in CSS pixels.
pub fn fit(canvas: HTMLCanvasElement) -> Vector {
  size = at(max(F64(canvas.client_width), 1.0), max(F64(canvas.client_height), 1.0))
  density = min(window.device_pixel_ratio, (4_000_000.0 / (size.x * size.y)).sqrt())
  width = (size.x * density).round().to_int_clamped(1, 8192)
  height = (size.y * density).round().to_int_clamped(1, 8192)
  if canvas.width != width { canvas.width = width }
  if canvas.height != height { canvas.height = height }
  size
}

// After this, the pen draws in the sea's units.
pub fn look_through(pen: Pen, camera: Camera) {
  scale = camera.scale * F64(pen.canvas.width) / camera.size.x
  corner = camera.top_left()
  pen.set_transform(scale, 0.0, 0.0, scale, -corner.x * scale, -corner.y * scale)
  pen.line_cap = :round
  pen.line_join = :round
}

pub fn fill_view(pen: Pen, camera: Camera) {
  corner = camera.top_left()
  pen.fill_rect(corner.x, corner.y, camera.size.x / camera.scale, camera.size.y / camera.scale)
}

pub fn line_to(pen: Pen, point: Vector) { pen.line_to(point.x, point.y) }

// These three add to the path, so that many shapes can be filled or stroked at once.
pub fn add_line(pen: Pen, from: Vector, to: Vector) {
  pen.move_to(from.x, from.y)
  pen.line_to(to.x, to.y)
}

pub fn add_circle(pen: Pen, center: Vector, radius: F64) {
  pen.move_to(center.x + radius, center.y)
  pen.arc(center.x, center.y, radius, 0.0, tau)
}

// The area from a skyline to the depth `edge`, right across the view.
pub fn add_skyline(pen: Pen, camera: Camera, edge: F64, depth_at: fn(F64) -> F64) {
  step = max(16.0, 3.0 / camera.scale)
  var x = (camera.top_left().x / step).floor() * step - step
  pen.move_to(x, edge)
  while x < camera.bottom_right().x + 2.0 * step {
    pen.line_to(x, depth_at(x))
    x += step
  }

  pen.line_to(x, edge)
}

pub fn stroke(pen: Pen, color: Str, width: F64) {
  pen.stroke_style = color
  pen.line_width = width
  pen.stroke()
}

pub fn fill(pen: Pen, color: Str) {
  pen.fill_style = color
  pen.fill()
}

// A soft round light.
pub fn glow(pen: Pen, center: Vector, radius: F64, color: Color, opacity: F64) {
  light = pen.create_radial_gradient(center.x, center.y, 0.0, center.x, center.y, radius)
  light.add_color_stop(0.0, color.css(opacity: opacity))
  light.add_color_stop(0.45, color.css(opacity: opacity * 0.35))
  light.add_color_stop(1.0, color.css(opacity: 0.0))
  pen.fill_style = light
  pen.fill_rect(center.x - radius, center.y - radius, 2.0 * radius, 2.0 * radius)
}

// Calls `draw` with the number of each `spacing`-wide column of the sea that's in view or near it.
pub fn each_column(camera: Camera, spacing: F64, margin: F64, draw: fn(Int)) {
  first = ((camera.top_left().x - margin) / spacing).floor().to_int_clamped()
  last = ((camera.bottom_right().x + margin) / spacing).floor().to_int_clamped()
  for column in first..=last { draw(column) }
}
