// A sea fan, which is a flat net of twigs that leans with the current.
import math { pi }
import random { Rng }
import ./geometry { Vector, at, heading, mix }
import ./tide

pub const fan_forks = 7

// A twig's ends are measured from the fan's root, with the fan at rest.
pub data Twig { from: Vector, to: Vector, depth: Int }

pub data Fan { root: Vector, height: F64, hue: F64, twigs: List<Twig> }

pub fn grow(edit rng: Rng, root: Vector, height: F64) -> Fan {
  var twigs = List<Twig>()
  stalk = Twig { from: Vector {}, to: at(0.0, -0.12 * height), depth: 0 }
  fork(edit rng, edit twigs, stalk, height, -pi / 2.0 - 1.05, -pi / 2.0 + 1.05)
  Fan { root, height, hue: mix(268.0, 345.0, rng.float()), twigs }
}

// Adds a twig and all that grows from it, which fills the wedge between two angles.
fn fork(edit rng: Rng, edit twigs: List<Twig>, twig: Twig, height: F64, first: F64, last: F64) {
  twigs.push(twig)
  if twig.depth == fan_forks { return }
  split = mix(first, last, mix(0.38, 0.62, rng.float()))
  for (from, to) in [(first, split), (split, last)] {
    growth = (height - twig.to.length()) / F64(fan_forks - twig.depth)
    reach = twig.to.length() + growth * mix(0.45, 1.25, rng.float())
    end = heading((from + to) / 2.0 + 0.12 * (rng.float() - 0.5)) * reach
    next = Twig { from: twig.to, to: end, depth: twig.depth + 1 }
    fork(edit rng, edit twigs, next, height, from, to)
  }
}

// The middle of the net.
pub fn Fan.heart(self) -> Vector { @root - at(0.0, 0.6 * @height) }

// How far downstream the fan is pushed, for each unit above its root.
pub fn Fan.lean(self, seconds: F64) -> F64 {
  0.03 + 0.13 * tide.surge(seconds) + 0.035 * (1.3 * seconds + @root.x).sin()
}

// Where the end of a twig is in the sea.
pub fn Fan.twig_end(self, twig: Size, seconds: F64) -> Vector {
  end = @twigs[twig].to
  @root + at(end.x - end.y * @lean(seconds), end.y)
}

// The twig whose end is nearest to a point, if any is within `reach`.
pub fn Fan.twig_near(self, point: Vector, reach: F64, seconds: F64) -> Size? {
  if not point.is_within(1.2 * @height + reach, @root) { return none }
  offset = point - @root
  at_rest = at(offset.x + offset.y * @lean(seconds), offset.y)
  var nearest: Size? = none, distance = reach
  for index, twig in @twigs {
    if at_rest.is_within(distance, twig.to) {
      nearest = index
      distance = (twig.to - at_rest).length()
    }
  }

  nearest
}
