// Where the player is told to point to let go.
import math { tau }
import ./clinging
import ./geometry { Vector, heading }
import ./night { Night }

// A pointer this far from the star opens grips as widely as any aim can, with some to spare.
pub const mark_distance = 140.0

// Grips that lie within this many radians of each other all open for an aim at their middle, even
// if it's a little off. The nearest keys may be further off, and still open at least one.
const widest_bunch = 1.3

// The place, measured from the star. It's toward the middle of the largest bunch of grips, which is
// usually all of them. Once those have opened, it moves on to any that are left.
pub fn mark(now: Night) -> Vector? {
  claim (result is none) == (now.star.clinging.grips.is_empty() or not now.is_dark())

  if not now.is_dark() { return none }
  directions = now.star.clinging.grips.all.map(grip => {
    (clinging.anchor(grip, now.reef, now.seconds()) - now.star.position).angle()
  })

  edge = try directions.max_by(it => bunch_from(it, directions).size)
  var width = 0.0
  for turn in bunch_from(edge, directions) { width = max(width, turn) }
  heading(edge + width / 2.0) * mark_distance
}

// How far clockwise from `edge` each of the directions is, for those that make a bunch with it.
fn bunch_from(edge: F64, directions: [F64]) -> List<F64> {
  directions.map(it => (it - edge).floor_mod(tau)).filter(turn => turn <= widest_bunch)
}
