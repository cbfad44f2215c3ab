// The record of where the star went in a night.
import ./geometry { Vector }

// A real basket star is about half a meter across, which sets the scale.
const units_per_meter = 500.0

// A star that holds both a fan and a manta is riding.
pub type Motion = drifting | swinging | riding

pub data Step { position: Vector, motion: Motion }

pub type Trail {
  pub readonly steps: List<Step>,
  // Where the star first caught each fan that it held, by the fan's number.
  pub readonly landings: Map<Size, Vector> = Map(),
  // Where each grip was torn loose.
  pub readonly tears: List<Vector> = [],
}
  claim not @steps.is_empty()

pub fn Trail.new(start: Vector) -> Trail {
  Trail { steps: [Step { position: start, motion: :drifting }] }
}

// Steps are kept a little way apart, so a star at rest adds none.
pub fn Trail.extend(edit self, step: Step) {
  if not step.position.is_within(8.0, @end()) { @steps.push(step) }
}

pub fn Trail.land(edit self, fan: Size, point: Vector) { _ = @landings.get_or_insert(fan, point) }
pub fn Trail.tear(edit self, point: Vector) { @tears.push(point) }

pub fn Trail.end(self) -> Vector { @steps[@steps.size - 1].position }

// The length of the whole trail, with all of its loops and swings.
pub fn Trail.meters(self) -> F64 {
  var length = 0.0
  for index in 1..@steps.size {
    length += (@steps[index].position - @steps[index - 1].position).length()
  }

  length / units_per_meter
}

// The least and the greatest distance downstream.
pub fn Trail.span(self) -> (F64, F64) {
  var left = @end().x, right = @end().x
  for step in @steps {
    left = min(left, step.position.x)
    right = max(right, step.position.x)
  }

  (left, right)
}
