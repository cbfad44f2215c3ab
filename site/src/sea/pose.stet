// Where each of the star's branches lies, which decides both what's drawn and what it touches.
import ../rules/arms { Arms }
import ../rules/branches { Branch, branch_count, is_left, parent, place_in_ring, ring, ring_count }
import ./aim { bearing }
import ./geometry { Vector, heading, mix, scatter }

pub const disc_radius = 15.0

// No part of the star is further than this from its middle, unless a grip is stretching it.
pub const reach = 185.0

// A branch turns aside by `fork` as it leaves its parent. Along its length it bends back by
// `settle` when it's open, and round by `coil` when it's curled. The angles are in radians.
data Shape { length: F64, fork: F64, settle: F64, coil: F64 }

const shapes = [
  Shape { length: 25.0, fork: 0.0, settle: 0.0, coil: 0.7 },
  Shape { length: 36.0, fork: 0.98, settle: 0.7, coil: 1.7 },
  Shape { length: 33.0, fork: 0.72, settle: 0.6, coil: 2.1 },
  Shape { length: 29.0, fork: 0.56, settle: 0.5, coil: 2.4 },
  Shape { length: 25.0, fork: 0.44, settle: 0.2, coil: 2.6 },
]

// A branch as a Bézier curve, which runs outward. It's heading along `end_angle` when it ends.
pub data Limb { start: Vector, leaving: Vector, arriving: Vector, end: Vector, end_angle: F64 }

pub fn Limb.point(self, share: F64) -> Vector {
  rest = 1.0 - share
  @start * (rest * rest * rest)
    + @leaving * (3.0 * rest * rest * share)
    + @arriving * (3.0 * rest * share * share)
    + @end * (share * share * share)
}

// How the star is lying. `stream` is the water's velocity past it, which bows its arms.
pub data Stance { position: Vector, angle: F64, stream: Vector = Vector {}, seconds: F64 = 0.0 }

// The limb for each branch, by its number.
pub fn limbs(arms: Arms, stance: Stance) -> List<Limb> {
  var found = List<Limb>()
  for branch in 0..branch_count {
    (start, angle) = match parent(branch) {
      some(inner) => (found[inner].end, found[inner].end_angle)
      none => {
        outward = stance.angle + bearing(branch)
        (stance.position + heading(outward) * (0.8 * disc_radius), outward)
      }
    }

    found.push(limb(branch, start, angle, arms.spread(branch), stance))
  }

  found
}

fn limb(branch: Branch, start: Vector, parent_angle: F64, spread: F64, stance: Stance) -> Limb {
  shape = shapes[ring(branch)]
  side = if is_left(branch) { -1.0 } else { 1.0 }
  angle = parent_angle + side * shape.fork * mix(0.5, 1.0, spread)
  outward = heading(angle)
  quirk = scatter(branch, 0.0)
  sway = 0.13 * (1.9 * stance.seconds + 20.0 * quirk).sin()
  bow = (outward.cross(stance.stream) / 1400.0).clamp(-0.16, 0.16)
  bend = mix(coiling_side(branch) * shape.coil, -side * shape.settle, spread) + sway + bow
  length = shape.length * mix(0.88, 1.12, quirk) * mix(0.66, 1.0, spread)

  // This is close to an arc of a circle, whose chord shortens as it bends.
  end = start + heading(angle + bend / 2.0) * (length * (1.0 - bend * bend / 26.0))
  Limb {
    start,
    leaving: start + outward * (length / 3.0),
    arriving: end - heading(angle + bend) * (length / 3.0),
    end,
    end_angle: angle + bend,
  }
}

// All the branches in one half of an arm coil the same way, so that it rolls up like a fern.
fn coiling_side(branch: Branch) -> F64 {
  if ring(branch) == 0 { return 1.0 }
  half = place_in_ring(branch) >> (ring(branch) - 1)
  if half % 2 == 0 { -1.0 } else { 1.0 }
}

// Stretches the arms so that each of these branches ends at its point. The stretch is spread along
// the line back to the disc, and whatever grows from that line is carried with it.
pub fn pin(edit limbs: [Limb], pins: [(Branch, Vector)]) {
  if pins.is_empty() { return }
  var gaps = List.filled(branch_count, Vector {}), counts = List.filled(branch_count, 0.0)
  for (pinned, point) in pins {
    var line: Branch? = pinned
    while line is some(branch) {
      gaps[branch] += point - limbs[pinned].end
      counts[branch] += 1.0
      line = parent(branch)
    }
  }

  var shifts = List<Vector>()
  for branch in 0..branch_count {
    inherited = parent(branch).map(inner => shifts[inner]) else Vector {}
    share = F64(ring(branch) + 1) / F64(ring_count)
    own = if counts[branch] == 0.0 { inherited } else { gaps[branch] * (share / counts[branch]) }
    limbs[branch].shift(inherited, own)
    shifts.push(own)
  }
}

fn Limb.shift(edit self, at_start: Vector, at_end: Vector) {
  @start += at_start
  @leaving += at_start.toward(at_end, 1.0 / 3.0)
  @arriving += at_start.toward(at_end, 2.0 / 3.0)
  @end += at_end
}
