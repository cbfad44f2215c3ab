// Which part of the sea a canvas shows.
import ../sea/geometry { Vector, at }
import ../sea/reef { deepest }

// The camera can see a little of the sky, and a little way into the seabed.
const highest = -90.0
const lowest = deepest + 40.0

// `size` is the canvas's, in CSS pixels, and `scale` is how many of those make a unit of the sea.
pub data Camera { center: Vector, size: Vector, scale: F64 }

// A phone shows about as much of the sea as a large screen does.
pub fn scale_for(size: Vector) -> F64 {
  max((size.x * size.y).sqrt() / 1080.0, size.y / (lowest - highest))
}

// This stops at the top and the bottom of the sea.
pub fn looking_at(focus: Vector, size: Vector) -> Camera {
  scale = scale_for(size)
  half_height = size.y / scale / 2.0
  depth = min(max(focus.y, highest + half_height), lowest - half_height)
  Camera { center: at(focus.x, depth), size, scale }
}

pub fn Camera.to_sea(self, pixel: Vector) -> Vector { @center + (pixel - @size / 2.0) / @scale }
pub fn Camera.to_screen(self, point: Vector) -> Vector { (point - @center) * @scale + @size / 2.0 }

pub fn Camera.top_left(self) -> Vector { @to_sea(Vector {}) }
pub fn Camera.bottom_right(self) -> Vector { @to_sea(@size) }

// Whether anything within `margin` of this far downstream could be in view.
pub fn Camera.spans(self, x: F64, margin: F64) -> Bool {
  (x - @center.x).abs() <= @size.x / @scale / 2.0 + margin
}

test "the camera stops at the sky and at the seabed, on a screen of any shape" {
  size = each(at(1280.0, 800.0), at(390.0, 800.0), at(200.0, 2000.0))
  expect looking_at(at(0.0, -5000.0), size).top_left().y.is_near(highest, 1e-6)
  expect looking_at(at(0.0, 5000.0), size).bottom_right().y.is_near(lowest, 1e-6)
}
