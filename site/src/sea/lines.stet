// Each grip is an elastic line from the disc to what it holds, which pulls but never pushes.
import ../rules/grips { Grip, Grips, Strain }
import ./clinging { Clinging, anchor }
import ./geometry { Vector }
import ./pose { Limb }
import ./reef { Reef }

// A line's tension goes by how far it's stretched, and how fast the star is moving along it.
const springiness = 12.0
const damping = 1.1

// A grip pays out this much line for each unit by which it's more strained than the average, and
// one that's less strained takes line in. That spreads the pull between them.
const give = 0.25

// This much force makes one unit of strain.
const force_per_strain = 1.9

// Strain builds and fades over about this many ticks, so that a brief jolt can be ridden out.
const easing_ticks = 20

// What the grips do to the star. `stiffness` damps its spin.
pub data Tug { force: Vector = Vector {}, torque: F64 = 0.0, stiffness: F64 = 0.0 }

// Works out how hard each grip is pulled, and how they pull back. `limbs` are the branches as
// they'd lie if they held nothing.
pub fn take_strain(
  edit held: Clinging,
  center: Vector,
  velocity: Vector,
  limbs: [Limb],
  reef: Reef,
  seconds: F64,
) -> Tug {
  // Each grip takes the strain of its own line, from its own tip to its own hold.
  claim held.grips.all.size == old held.grips.all.size
  claim every at, grip in old held.grips.all {
    arm = limbs[grip.tip].end - center
    line = anchor(grip, reef, seconds) - center
    felt = velocity_from(grip, velocity, reef, seconds)
    tension = tension_in(line, slack_length(arm, grip, old held.grips), felt)
    held.grips.all[at] == Grip { ..grip, strain: eased(grip.strain, load_of(tension)) }
  }

  claim held.numb_for == old held.numb_for

  if held.grips.is_empty() { return Tug {} }
  before = copy held.grips
  var tug = Tug { stiffness: 9.0 }
  for index, grip in before.all {
    arm = limbs[grip.tip].end - center
    line = anchor(grip, reef, seconds) - center
    felt = velocity_from(grip, velocity, reef, seconds)
    tension = tension_in(line, slack_length(arm, grip, before), felt)
    held.set_strain(index, eased(grip.strain, load_of(tension)))

    // A grip also turns the star until the arm that holds it points at its hold.
    tug.force += line.unit() * tension
    tug.torque += 70.0 * arm.unit().cross(line.unit()) / F64(before.all.size)
  }

  tug
}

// The star's velocity as one of its grips feels it. A fan sways too slowly to matter.
fn velocity_from(grip: Grip, velocity: Vector, reef: Reef, seconds: F64) -> Vector {
  :spot(manta, _) = grip.hold else return velocity
  velocity - reef.mantas[manta].velocity(seconds)
}

// How long a grip's line can get before it pulls.
fn slack_length(arm: Vector, grip: Grip, held: Grips) -> F64 {
  average = F64(held.pull()) / F64(held.all.size)
  arm.length() + give * (F64(grip.strain) - average)
}

fn tension_in(line: Vector, slack: F64, velocity: Vector) -> F64 {
  stretch = line.length() - slack
  if stretch <= 0.0 { return 0.0 }
  max(springiness * stretch - damping * velocity.dot(line.unit()), 0.0)
}

// The strain that a grip settles at under a steady tension.
fn load_of(tension: F64) -> Strain {
  (tension / force_per_strain).round().to_int_clamped(0, 1_000_000)
}

// A grip's strain after one more tick under this load.
fn eased(strain: Strain, load: Strain) -> Strain {
  // It never stalls short of its load or goes past it, so a steady pull is felt in full.
  claim min(strain, load) <= result <= max(strain, load)
  claim result != strain or strain == load

  if strain == load { return strain }
  step = max(((load - strain).abs() + easing_ticks / 2) / easing_ticks, 1)
  if load > strain { strain + step } else { strain - step }
}
