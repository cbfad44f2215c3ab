// Points in the sea. The current runs toward larger x, and y is the depth below the surface, so
// angles grow clockwise.
import math { pi, tau }

pub data Vector { x: F64 = 0.0, y: F64 = 0.0 }
pub Vector is vector

pub fn at(x: F64, y: F64) -> Vector { Vector { x, y } }
pub fn heading(angle: F64) -> Vector { at(angle.cos(), angle.sin()) }

pub fn Vector.dot(self, other: Vector) -> F64 { @x * other.x + @y * other.y }
pub fn Vector.cross(self, other: Vector) -> F64 { @x * other.y - @y * other.x }
pub fn Vector.length(self) -> F64 { @dot(self).sqrt() }
pub fn Vector.angle(self) -> F64 { @y.atan2(@x) }
pub fn Vector.turned_clockwise(self) -> Vector { at(-@y, @x) }
pub fn Vector.toward(self, other: Vector, share: F64) -> Vector { self + (other - self) * share }

// The same direction with a length of 1. A vector of zero has no direction, and stays zero.
pub fn Vector.unit(self) -> Vector {
  length = @length()
  if length == 0.0 { self } else { self / length }
}

pub fn Vector.is_within(self, distance: F64, other: Vector) -> Bool {
  gap = other - self
  gap.dot(gap) <= distance * distance
}

// The angle between two directions, by the shorter way round.
pub fn angle_between(a: F64, b: F64) -> F64 { ((a - b + pi).floor_mod(tau) - pi).abs() }

pub fn mix(from: F64, to: F64, share: F64) -> F64 { from + (to - from) * share }

// Eases from 0 to 1 as `x` goes from `from` to `to`.
pub fn ramp(from: F64, to: F64, x: F64) -> F64 {
  share = ((x - from) / (to - from)).clamp(0.0, 1.0)
  share * share * (3.0 - 2.0 * share)
}

// A number from 0 to 1 that looks random, and is always the same for the same arguments.
pub fn scatter(index: Int, salt: F64) -> F64 {
  wave = (F64(index) * 12.9898 + salt * 78.233).sin() * 43758.5453
  wave - wave.floor()
}

expect angle_between(0.1, tau - 0.1).is_near(0.2, 1e-9)
expect angle_between(-7.0 * pi, 0.0).is_near(pi, 1e-9)
expect Vector {}.unit() == Vector {}
