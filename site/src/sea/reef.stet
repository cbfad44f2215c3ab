// The reef that one night is spent on, with its seabed, its sea fans and the current over them.
import random { Rng }
import ../rules/rides { MantaNumber, manta_count }
import ./fan { Fan }
import ./geometry { Vector, at, mix, ramp }
import ./manta { Manta }
import ./tide

// The reef is a row of stretches, each with a tall fan, a low one and an eddy.
pub const stretch_count = 30
pub const stretch_length = 1150.0

pub const deepest = 1320.0
pub const current_speed = 210.0
pub const eddy_radius = 300.0

// A reef's number is all that it takes to make it again.
pub type Seed = Int where 1 <= it <= 9999

// `turn` is 1 for an eddy that runs clockwise, and -1 for one that doesn't.
pub data Eddy { center: Vector, turn: F64 }

pub type Reef {
  pub readonly seed: Seed,
  pub readonly fans: List<Fan> = [],
  pub readonly eddies: List<Eddy> = [],
  pub readonly mantas: List<Manta> = [],
}

pub fn Reef.new(seed: Seed) -> Reef {
  var reef = Reef { seed }, rng = random.new(seed), depth = 860.0
  for stretch in 0..stretch_count {
    reef.add_stretch(edit rng, F64(stretch) * stretch_length, depth)
    depth = mix(depth, mix(480.0, 1200.0, rng.float()), 0.75)
  }

  // The middle stretch of every three has a manta. They draw their numbers last, so that the fans
  // and eddies don't depend on them.
  for number in 0..manta_count {
    turn = if (seed + number) % 2 == 0 { 1.0 } else { -1.0 }
    reef.mantas.push(manta.beside(edit rng, reef.tall_fan(3 * number + 1).heart(), turn))
  }

  reef
}

// The tall fan is rooted `depth` down, on a stack of rock. The eddy goes wherever that leaves more
// room, so that it doesn't spoil the current behind the fan.
fn Reef.add_stretch(edit self, edit rng: Rng, start: F64, depth: F64) {
  tall_x = start + mix(0.0, 100.0, rng.float())
  tall_root = at(tall_x, min(depth, @floor(tall_x) - 40.0))
  @fans.push(fan.grow(edit rng, tall_root, mix(270.0, 320.0, rng.float())))

  low_x = start + mix(450.0, 800.0, rng.float())
  @fans.push(fan.grow(edit rng, at(low_x, @floor(low_x) + 8.0), mix(170.0, 230.0, rng.float())))

  is_above = depth > 780.0
  center = at(start + 720.0, tall_root.y - 180.0 + (if is_above { -190.0 } else { 190.0 }))
  @eddies.push(Eddy { center, turn: if is_above { -1.0 } else { 1.0 } })
}

// A stretch's tall fan comes just before its low one in `fans`.
pub fn tall_fan_number(stretch: Size) -> Int { 2 * stretch }

pub fn Reef.tall_fan(self, stretch: Size) -> read Fan { @fans[tall_fan_number(stretch)] }

// The numbers of a fan and of its twig that's within `reach` of a point, if there is one.
pub fn Reef.twig_near(self, point: Vector, reach: F64, seconds: F64) -> (Size, Size)? {
  for index, sea_fan in @fans {
    if sea_fan.twig_near(point, reach, seconds) is some(twig) { return (index, twig) }
  }

  none
}

// The same for a manta and its spot.
pub fn Reef.spot_near(self, point: Vector, reach: F64, seconds: F64) -> (MantaNumber, Size)? {
  for number in 0..manta_count {
    if @mantas[number].spot_near(point, reach, seconds) is some(spot) { return (number, spot) }
  }

  none
}

// The depth of the seabed.
pub fn Reef.floor(self, x: F64) -> F64 {
  shift = F64(@seed)
  1200.0 + 55.0 * (x / 410.0 + shift).sin() + 20.0 * (x / 157.0 + 2.0 * shift).sin()
}

// The water's velocity. It's quickest near the surface, and turns about each eddy.
pub fn Reef.flow(self, point: Vector, seconds: F64) -> Vector {
  speed = current_speed * mix(1.2, 0.8, (point.y / deepest).clamp(0.0, 1.0))
  stream = at(speed, 22.0 * (point.x / 260.0 + 0.4 * seconds).sin())
  @eddy_near(point).stir(stream, point, seconds) * tide.strength(seconds)
}

pub fn Reef.eddy_near(self, point: Vector) -> Eddy {
  @eddies[(point.x / stretch_length).floor().to_int_clamped(0, stretch_count - 1)]
}

// From 0 to 1. Every few seconds an eddy goes slack, so that it never keeps a star for good.
pub fn Eddy.vigor(self, seconds: F64) -> F64 {
  ramp(-0.85, -0.35, (0.8 * seconds + @center.y).sin())
}

// The water spirals inward, which carries an open star round in loops.
fn Eddy.stir(self, stream: Vector, point: Vector, seconds: F64) -> Vector {
  offset = (point - @center) / eddy_radius
  swirl = offset.turned_clockwise() * (880.0 * @turn) - offset * 860.0
  stream.toward(swirl, @vigor(seconds) * ramp(1.0, 0.6, offset.length()))
}
