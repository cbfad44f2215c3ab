// What the player asks of the star: which side to open, and how widely.
import math { tau }
import ../rules/arms { Wish }
import ../rules/branches {
  Branch, arm_count, branch_count, children, first_tip, place_in_ring, ring,
}
import ./geometry { Vector, angle_between, ramp }

// A pointer this close to the star curls it right up, and one this far off opens it fully.
const curling_distance = 20.0
const opening_distance = 170.0

// The open side reaches at most this far round the star in each direction, in radians.
const widest = 1.55

// `width` runs from 0, which opens nothing, to 1.
pub data Aim { direction: F64 = 0.0, width: F64 = 0.0 }

pub const curled = Aim {}

// The aim for a pointer that's at `offset` from the star.
pub fn toward(offset: Vector) -> Aim {
  Aim {
    direction: offset.angle(),
    width: ramp(curling_distance, opening_distance, offset.length()),
  }
}

// How far round the star the open side reaches in each direction, in radians.
pub fn Aim.half_angle(self) -> F64 { @width * widest }

// Which way an open branch points, for a star that hasn't turned.
pub fn bearing(branch: Branch) -> F64 {
  tau * (F64(place_in_ring(branch)) + 0.5) / F64(arm_count << ring(branch))
}

// Tips that face the aim wish to open, and so does every branch that leads to one. The rest curl.
pub fn Aim.wishes(self, star_angle: F64) -> List<Wish> {
  var wishes = List.filled(branch_count, Wish.curl)
  for branch in reverse 0..branch_count {
    is_wanted = match children(branch) {
      some((left, right)) => wishes[left] != :curl or wishes[right] != :curl
      none => angle_between(star_angle + bearing(branch), @direction) < @half_angle()
    }

    if is_wanted { wishes[branch] = :open }
  }

  wishes
}
