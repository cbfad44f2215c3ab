// A manta ray, which somersaults round one circuit all night. Nothing that the star does moves it.
import math { tau }
import random { Rng }
import ./geometry { Vector, at, mix }

// A point of a manta is measured from its middle, with x toward its head and y toward a wingtip.
pub const half_span = 150.0
pub const tail_end = -176.0

// No part of a manta is further than this from its middle.
pub const reach = 186.0

// The middle stays between these depths, which keeps all of it clear of the waves and of the
// highest seabed.
const highest = 24.0 + reach
const lowest = 1120.0 - reach

const seconds_per_beat = 2.6

// The circuit is an oval about `center`, which leans over by `lean` and is fatter at one end by
// `bulge`. `turn` is 1 if the manta swims it clockwise, and -1 if it doesn't.
pub data Manta {
  center: Vector,
  radius: Vector,
  lean: F64,
  bulge: F64,
  turn: F64,
  lap_seconds: F64,
  phase: F64,
  // How far round the circuit its top or its bottom is, whichever is further from the fan.
  far_end: F64,
}

// The circuit goes above or below the fan's heart, wherever there's more room.
pub fn beside(edit rng: Rng, heart: Vector, turn: F64) -> Manta {
  radius = at(mix(230.0, 320.0, rng.float()), mix(310.0, 360.0, rng.float()))
  is_above = heart.y > (highest + lowest) / 2.0
  Manta {
    center: at(heart.x - 20.0, if is_above { highest + radius.y } else { lowest - radius.y }),
    radius,
    lean: mix(-0.25, 0.25, rng.float()),
    bulge: mix(-0.22, 0.22, rng.float()),
    turn,
    lap_seconds: (radius.x + radius.y) / 76.0,
    phase: tau * rng.float(),
    far_end: if is_above { -tau / 4.0 } else { tau / 4.0 },
  }
}

// The point of the circuit that's about this far round it, in radians.
pub fn Manta.circuit(self, angle: F64) -> Vector {
  down = @radius.y * angle.sin()
  @center + at(@radius.x * angle.cos() * (1.0 + @bulge * angle.sin()) + @lean * down, down)
}

// No point of the circuit is further than this upstream or downstream of its center.
pub fn Manta.widest(self) -> F64 {
  @radius.x * (1.0 + @bulge.abs() / 2.0) + @radius.y * @lean.abs()
}

pub fn Manta.position(self, seconds: F64) -> Vector {
  @circuit(@phase + @turn * tau * seconds / @lap_seconds)
}

pub fn Manta.velocity(self, seconds: F64) -> Vector {
  (@position(seconds + 0.1) - @position(seconds - 0.1)) / 0.2
}

// How a manta lies at one moment. `beat` is how far its wings are through their stroke, in radians.
pub data Posture { position: Vector, forward: Vector, turn: F64, beat: F64 }

pub fn Manta.posture(self, seconds: F64) -> Posture {
  Posture {
    position: @position(seconds),
    forward: @velocity(seconds).unit(),
    turn: @turn,
    beat: @phase + tau * seconds / seconds_per_beat,
  }
}

// Where a point of the manta is in the sea. Each beat runs outward along the wings and back along
// the tail, and the body arches into its turn.
pub fn Posture.place(self, point: Vector) -> Vector {
  outward = point.y.abs() / half_span
  stroke = @beat - 1.5 * outward
  along = point.x + 17.0 * outward * outward * stroke.cos()
  across = point.y * (1.0 - 0.15 * outward * (1.0 + stroke.sin()))
  arch = point.x * point.x * (@turn / 800.0 + (@beat + point.x / 45.0).sin() / 3200.0)
  @position + @forward * along + @forward.turned_clockwise() * (across + arch)
}

// The x of a wing's two edges, from an `outward` of 0 at the spine to 1 at the wingtip.
pub fn leading_edge(outward: F64) -> F64 { 72.0 - 106.0 * outward * outward }
pub fn trailing_edge(outward: F64) -> F64 { -80.0 + 158.0 * outward - 112.0 * outward * outward }

// The points that a tip can take hold of. They cover the wings, the horns and the tail.
const spots: List<Vector> = laid_out_spots()

fn laid_out_spots() -> List<Vector> {
  var found: List<Vector> = [at(90.0, -27.0), at(90.0, 27.0)]
  for step in 0..6 { found.push(at(tail_end + 16.0 * F64(step), 0.0)) }
  for row in -9..=9 {
    outward = F64(row.abs()) / 9.0
    (front, back) = (leading_edge(outward), trailing_edge(outward))
    count = ((front - back) / 16.0).to_int_clamped(1, 10)
    for step in 0..count {
      found.push(at(mix(front, back, (F64(step) + 0.5) / F64(count)), half_span * F64(row) / 9.0))
    }
  }

  found
}

// Where a spot is in the sea.
pub fn Manta.spot(self, spot: Size, seconds: F64) -> Vector { @posture(seconds).place(spots[spot]) }

// The spot that's nearest to a point, if any is within `distance`.
pub fn Manta.spot_near(self, point: Vector, distance: F64, seconds: F64) -> Size? {
  if (point.x - @center.x).abs() > @widest() + reach + distance { return none }
  if not point.is_within(reach + distance, @position(seconds)) { return none }
  lying = @posture(seconds)
  var nearest: Size? = none, gap = distance
  for index, spot in spots {
    offset = (lying.place(spot) - point).length()
    if offset <= gap {
      nearest = index
      gap = offset
    }
  }

  nearest
}
