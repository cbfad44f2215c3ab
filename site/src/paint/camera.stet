// Which part of the sea a canvas shows. In a night, framing.stet decides that.
import ../sea/geometry { Vector }

// `size` is the canvas's, in CSS pixels, and `scale` is how many of those make a unit of the sea.
pub data Camera { center: Vector, size: Vector, scale: F64 }

pub fn Camera.to_sea(self, pixel: Vector) -> Vector { @center + (pixel - @size / 2.0) / @scale }
pub fn Camera.to_screen(self, point: Vector) -> Vector { (point - @center) * @scale + @size / 2.0 }

pub fn Camera.top_left(self) -> Vector { @to_sea(Vector {}) }
pub fn Camera.bottom_right(self) -> Vector { @to_sea(@size) }

// Half of the width and the height that are in view, in units of the sea.
pub fn Camera.half_view(self) -> Vector { @size / (2.0 * @scale) }

// Whether anything within `margin` of this far downstream could be in view.
pub fn Camera.spans(self, x: F64, margin: F64) -> Bool {
  (x - @center.x).abs() <= @size.x / @scale / 2.0 + margin
}
