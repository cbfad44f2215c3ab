// Where the night's morsels drift. In each stretch of the reef, a ribbon of them streams through
// the tall fan and a ring of them circles the eddy. A sailing star keeps pace with a ribbon and
// meets little of it, but one that holds on has it all brought to its arms.
import math { tau }
import ./geometry { Vector, at, heading, mix, ramp, scatter }
import ./reef { Reef, stretch_count, stretch_length }

pub const ribbon_size = 120
const ring_size = 20
pub const morsels_per_stretch = ribbon_size + ring_size
pub const morsel_count = stretch_count * morsels_per_stretch

// A ribbon is a loop. Only part of it shows, from a little upstream of the fan, so that a star has
// to wait there to meet it all.
const ribbon_length = 1500.0
const showing_length = 840.0
const upstream_length = 360.0
const ribbon_width = 360.0

// A morsel fades out at the end of its ribbon, and comes back at the start.
pub data Speck { position: Vector, brightness: F64 }

pub fn is_in_ring(morsel: Size) -> Bool { morsel % morsels_per_stretch >= ribbon_size }

// `swept` is how far the current has run since dusk.
pub fn speck(reef: Reef, morsel: Size, swept: F64) -> Speck {
  stretch = morsel / morsels_per_stretch
  phase = scatter(morsel, F64(reef.seed))
  lane = scatter(morsel, F64(reef.seed) + 0.5)
  if is_in_ring(morsel) {
    eddy = reef.eddies[stretch]
    angle = tau * phase + eddy.turn * swept / mix(130.0, 190.0, lane)
    return Speck {
      position: eddy.center + heading(angle) * mix(70.0, 190.0, lane),
      brightness: 1.0,
    }
  }

  along = (phase * ribbon_length + swept).floor_mod(ribbon_length)
  wave = 34.0 * (along / 170.0 + F64(stretch)).sin() + 7.0 * (swept / 50.0 + 40.0 * phase).sin()
  offset = at(min(along, showing_length) - upstream_length, (lane - 0.42) * ribbon_width + wave)
  Speck {
    position: reef.tall_fan(stretch).heart() + offset,
    brightness: ramp(0.0, 90.0, min(along, showing_length - along)),
  }
}

// The range of numbers that has every morsel between these two distances downstream.
pub fn numbers_between(left: F64, right: F64) -> (Size, Size) {
  first = ((left - stretch_length) / stretch_length).ceil().to_int_clamped(0, stretch_count)
  end = ((right + upstream_length) / stretch_length + 1.0).to_int_clamped(first, stretch_count)
  (first * morsels_per_stretch, end * morsels_per_stretch)
}

test "a morsel is always among the numbers for the place where it is" {
  sea = Reef(each(1, 77))
  swept = each(0.0, 450.0, 20000.0)
  for morsel in 0..morsel_count {
    x = speck(sea, morsel, swept).position.x
    (first, end) = numbers_between(x, x)
    expect first <= morsel < end
  }
}
