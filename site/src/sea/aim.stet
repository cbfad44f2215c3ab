// What the player asks of the star: which side to open, and how widely.
import math { tau }
import ../rules/arms { Wish }
import ../rules/branches {
  Branch, Tip, arm_count, branch_count, children, first_tip, place_in_ring, ring,
}
import ../rules/grips { Grips }
import ./geometry { Vector, angle_between, ramp }

// A pointer this close to the star curls it right up, and one this far off opens it fully.
const curling_distance = 20.0
const opening_distance = 170.0

// The open side reaches at most this far round the star in each direction, in radians.
const widest = 1.55

// A grip opens only for an aim that's this close to it, so that steering a swing doesn't end it.
const releasing_angle = 0.8

// `width` runs from 0, which opens nothing, to 1.
pub data Aim { direction: F64 = 0.0, width: F64 = 0.0 }

pub const curled = Aim {}

// The aim for a pointer that's at `offset` from the star.
pub fn toward(offset: Vector) -> Aim {
  Aim {
    direction: offset.angle(),
    width: ramp(curling_distance, opening_distance, offset.length()),
  }
}

// How far round the star the open side reaches in each direction, in radians.
pub fn Aim.half_angle(self) -> F64 { @width * widest }

// Whether a direction is on the open side.
pub fn Aim.faces(self, direction: F64) -> Bool {
  angle_between(direction, @direction) < @half_angle()
}

// Whether the player is pointing squarely enough at a grip to let go of it.
pub fn Aim.releases(self, grip_direction: F64) -> Bool {
  angle_between(grip_direction, @direction) < min(@half_angle(), releasing_angle)
}

// Which way an open branch points, for a star that hasn't turned.
pub fn bearing(branch: Branch) -> F64 {
  tau * (F64(place_in_ring(branch)) + 0.5) / F64(arm_count << ring(branch))
}

// Tips that are gripping hold still, and others that face the aim wish to open. So does every
// branch that leads to either kind. The rest curl.
pub fn Aim.wishes(self, star_angle: F64, grips: Grips) -> List<Wish> {
  claim result.size == branch_count
  claim every tip: Tip { (result[tip] == :hold) == grips.has(tip) }
  claim every tip: Tip {
    (result[tip] == :open) == (not grips.has(tip) and @faces(star_angle + bearing(tip)))
  }

  claim if @width == 0.0 {
    every tip: Tip { result[tip] != :open }
  }

  claim every branch in 0..first_tip { result[branch] == wish_at_fork(result, branch) }

  var wishes = List.filled(branch_count, Wish.curl)
  for tip in first_tip..branch_count {
    if grips.has(tip) {
      wishes[tip] = :hold
    } else if @faces(star_angle + bearing(tip)) {
      wishes[tip] = :open
    }
  }

  for branch in reverse 0..first_tip {
    invariant every done in branch..first_tip { wishes[done] == wish_at_fork(wishes, done) }
    invariant every waiting in 0..branch { wishes[waiting] == :curl }

    (left, right) = children(branch) else panic("only tips have no children")
    if wishes[left] != :curl or wishes[right] != :curl { wishes[branch] = :open }
  }

  wishes
}

// A branch that forks wishes to curl only if both of the branches beyond it do.
pub spec fn wish_at_fork(wishes: [Wish], branch: Branch) -> Wish {
  (left, right) = children(branch) else return wishes[branch]
  if wishes[left] == :curl and wishes[right] == :curl { :curl } else { :open }
}
