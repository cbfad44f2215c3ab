// Where the night's morsels drift. In each stretch of the reef, a ribbon of them streams through
// the tall fan and a ring of them circles the eddy. A sailing star keeps pace with a ribbon and
// meets little of it, but one that holds on has it all brought to its arms. Each manta has a
// cloud of them too.
import math { tau }
import ../rules/rides { manta_count }
import ./geometry { Vector, at, heading, mix, ramp, scatter }
import ./manta { Manta }
import ./reef { Reef, stretch_count, stretch_length }

pub const ribbon_size = 120
const ring_size = 20
pub const morsels_per_stretch = ribbon_size + ring_size

// Much less, and a ride isn't worth its time. Much more, and a stop at a fan isn't.
pub const cloud_size = 190

// The clouds' morsels are numbered after those of all the stretches.
const first_in_clouds = stretch_count * morsels_per_stretch
pub const morsel_count = first_in_clouds + manta_count * cloud_size

// A cloud covers this much of its manta's circuit, in radians, and reaches this far from it.
const cloud_arc = 2.6
const cloud_spread = 170.0

// A ribbon is a loop. Only part of it shows, from a little upstream of the fan, so that a star has
// to wait there to meet it all.
const ribbon_length = 1500.0
const showing_length = 840.0
const upstream_length = 360.0
const ribbon_width = 360.0

// A morsel fades out at the end of its ribbon, and comes back at the start.
pub data Speck { position: Vector, brightness: F64 }

fn is_in_ring(morsel: Size) -> Bool { morsel % morsels_per_stretch >= ribbon_size }

pub fn first_in_cloud(manta: Size) -> Size { first_in_clouds + manta * cloud_size }

// `swept` is how far the current has run since dusk.
pub fn speck(reef: Reef, morsel: Size, swept: F64) -> Speck {
  if morsel >= first_in_clouds {
    ray = reef.mantas[(morsel - first_in_clouds) / cloud_size]
    return Speck { position: place_in_cloud(ray, morsel, F64(reef.seed), swept), brightness: 1.0 }
  }

  stretch = morsel / morsels_per_stretch
  phase = scatter(morsel, F64(reef.seed))
  lane = scatter(morsel, F64(reef.seed) + 0.5)
  if is_in_ring(morsel) {
    eddy = reef.eddies[stretch]
    angle = tau * phase + eddy.turn * swept / mix(130.0, 190.0, lane)
    return Speck {
      position: eddy.center + heading(angle) * mix(70.0, 190.0, lane),
      brightness: 1.0,
    }
  }

  along = (phase * ribbon_length + swept).floor_mod(ribbon_length)
  wave = 34.0 * (along / 170.0 + F64(stretch)).sin() + 7.0 * (swept / 50.0 + 40.0 * phase).sin()
  offset = at(min(along, showing_length) - upstream_length, (lane - 0.42) * ribbon_width + wave)
  Speck {
    position: reef.tall_fan(stretch).heart() + offset,
    brightness: ramp(0.0, 90.0, min(along, showing_length - along)),
  }
}

// A cloud lies along the end of the circuit that's away from the fan, so it takes a ride to reach
// much of it. Each morsel circles slowly in its place.
fn place_in_cloud(ray: Manta, morsel: Size, seed: F64, swept: F64) -> Vector {
  along = ray.far_end + cloud_arc * (scatter(morsel, seed) - 0.5)
  bearing = tau * scatter(morsel, seed + 0.25) + swept / 900.0
  ray.circuit(along) + heading(bearing) * (cloud_spread * scatter(morsel, seed + 0.5).sqrt())
}

// Some numbers that include those of every morsel between these two distances downstream.
pub fn numbers_between(reef: Reef, left: F64, right: F64) -> List<Size> {
  first = ((left - stretch_length) / stretch_length).ceil().to_int_clamped(0, stretch_count)
  end = ((right + upstream_length) / stretch_length + 1.0).to_int_clamped(first, stretch_count)
  var numbers = List<Size>()
  for morsel in first * morsels_per_stretch..end * morsels_per_stretch { numbers.push(morsel) }
  for number, ray in reef.mantas {
    reach = ray.widest() + cloud_spread
    if ray.center.x + reach < left or right < ray.center.x - reach { continue }
    for index in 0..cloud_size { numbers.push(first_in_cloud(number) + index) }
  }

  numbers
}

test "a morsel is always among the numbers for the place where it is" {
  sea = Reef(each(1, 77))
  swept = each(0.0, 450.0, 20000.0)
  for morsel in 0..morsel_count {
    x = speck(sea, morsel, swept).position.x
    expect numbers_between(sea, x, x).count(number => number == morsel) == 1
  }
}

// A link to a reef has to go on opening the same one. This sum pins where these morsels are.
test "reef 7 keeps its layout of ribbons and rings" {
  sea = Reef(7)
  places = List.filled_by(4200, morsel => speck(sea, morsel, 450.0).position)
  expect places.sum(place => (place.x + place.y).to_int_clamped()) == 74142210
}

test "each manta swims through its own cloud, all of which is in open water" {
  sea = Reef(each(1, 7, 9999))
  swept = each(0.0, 9000.0, 24000.0)
  for number, ray in sea.mantas {
    cloud =
      List.filled_by(cloud_size, it => speck(sea, first_in_cloud(number) + it, swept).position)
    expect cloud.all(place => 20.0 < place.y < sea.floor(place.x))

    // It spends over a third of each lap among the morsels.
    lap = List.filled_by(30, step => ray.position(ray.lap_seconds * F64(step) / 30.0))
    expect lap.count(point => cloud.any(place => place.is_within(60.0, point))) > 10
  }
}
