// How the star catches hold of sea fans and mantas, hangs from them and lets go.
import ../rules/branches { Tip, branch_count }
import ../rules/grips { Grip, Grips, Hold, Strain, is_snagged, most_grips, must_manta_go_first }
import ../rules/rides { MantaNumber, Rides }
import ./aim { Aim }
import ./event { Event }
import ./geometry { Vector }
import ./pose { Limb }
import ./reef { Reef }

// A curling tip catches a twig or a spot that's this close.
const catching_reach = 20.0

// Each grip is an elastic line from the disc to what it holds, which pulls but never pushes.
const springiness = 12.0
const damping = 1.1

// A grip pays out this much line for each unit by which it's more strained than the average, and
// one that's less strained takes line in. That spreads the pull between them.
const give = 0.25

// This much force makes one unit of strain.
const force_per_strain = 1.9

// Strain builds and fades over about this many ticks, so that a brief jolt can be ridden out.
const easing_ticks = 20

// For this many ticks after it loses a grip, the star catches nothing. Otherwise the next tip would
// take hold at once, and it could never get clear of a fan.
const numb_ticks = 36

// What the grips do to the star. `stiffness` damps its spin.
pub data Tug { force: Vector = Vector {}, torque: F64 = 0.0, stiffness: F64 = 0.0 }

pub type Clinging {
  pub readonly grips: Grips = Grips(),
  pub readonly rides: Rides = Rides(),
  pub readonly numb_for: Int = 0,
}
  claim 0 <= @numb_for <= numb_ticks
  // No tip ever holds a tired manta.
  claim every grip in @grips.all { not is_on_tired_manta(grip, @rides) }

pub fn Clinging.new() -> Clinging { Clinging {} }

pub fn anchor(grip: Grip, reef: Reef, seconds: F64) -> Vector {
  match grip.hold {
    :twig(fan, twig) => reef.fans[fan].twig_end(twig, seconds)
    :spot(manta, spot) => reef.mantas[manta].spot(spot, seconds)
  }
}

// The star's velocity as one of its grips feels it. A fan sways too slowly to matter.
fn velocity_from(grip: Grip, velocity: Vector, reef: Reef, seconds: F64) -> Vector {
  :spot(manta, _) = grip.hold else return velocity
  velocity - reef.mantas[manta].velocity(seconds)
}

// Lets a tick go by. Numbness wears off, a manta that's held tires, and one whose time is up
// shrugs.
pub fn Clinging.pass_tick(edit self, reef: Reef, seconds: F64) -> Event? {
  claim every manta: MantaNumber {
    @rides.carried[manta]
      == old @rides.carried[manta] + (if (old @grips).is_on(manta) { 1 } else { 0 })
  }

  // A shrug opens every grip on that manta, and no other. It numbs the star, but isn't a tear.
  claim @grips.all == (old @grips.all).filter(grip => not is_on_tired_manta(grip, @rides))
  claim if @grips.all.size < old @grips.all.size {
    result is some(:shrugged(_)) and @numb_for == numb_ticks
  } else {
    result is none and @numb_for == max(old @numb_for - 1, 0)
  }

  @numb_for = max(@numb_for - 1, 0)
  @rides.count_tick(@grips)
  newest = copy try @grips.all.last_where(grip => is_on_tired_manta(grip, @rides))
  @grips.release(grip => is_on_tired_manta(grip, @rides))
  @numb_for = numb_ticks
  :shrugged(anchor(newest, reef, seconds))
}

fn is_on_tired_manta(grip: Grip, so_far: Rides) -> Bool {
  grip.hold is :spot(manta, _) and so_far.is_tired(manta)
}

// Opens the grips that the player is pointing at.
pub fn Clinging.let_go(edit self, aim: Aim, center: Vector, reef: Reef, seconds: F64) {
  claim @grips.all
    == (old @grips.all).filter(grip => not is_pointed_at(grip, aim, center, reef, seconds))

  // That implies this, but without it the proof of `Star.advance` takes half a minute longer.
  claim every grip in @grips.all { (old @grips).has(grip.tip) }

  // Opening a grip numbs the star.
  claim @numb_for == if @grips.all.size < old @grips.all.size { numb_ticks } else { old @numb_for }

  count = @grips.all.size
  @grips.release(grip => is_pointed_at(grip, aim, center, reef, seconds))
  if @grips.all.size < count { @numb_for = numb_ticks }
}

fn is_pointed_at(grip: Grip, aim: Aim, center: Vector, reef: Reef, seconds: F64) -> Bool {
  aim.releases((anchor(grip, reef, seconds) - center).angle())
}

// Whether to show the player that curling this tip now would catch a manta, or would bring a
// drifting star to a stop.
pub fn Clinging.is_ready_to_catch(self, tip: Tip, limb: Limb, reef: Reef, seconds: F64) -> Bool {
  if @numb_for > 0 or @grips.all.size == most_grips or @grips.has(tip) { return false }
  @spot_at(limb, reef, seconds) is not none
    or @grips.is_empty() and twig_at(limb, reef, seconds) is not none
}

// Wraps the first of these tips that's touching a manta round its spot, or else the first that's
// touching a fan round its twig.
pub fn Clinging.take_hold(
  edit self,
  curling: [Tip],
  limbs: [Limb],
  reef: Reef,
  seconds: F64,
) -> Event? {
  require limbs.size == branch_count
  claim if old @numb_for > 0 { result is none }

  // Otherwise, while there's room for a grip, any free tip that's curling on a twig will do.
  claim if result is none and old @numb_for == 0 and @grips.all.size < most_grips {
    every tip in curling {
      @grips.has(tip) or twig_at(limbs[tip], reef, seconds) is none
    }
  }

  // One that's curling on a manta comes first.
  claim if old @numb_for == 0 and old @grips.all.size < most_grips {
    every tip in curling {
      (old @grips).has(tip)
        or (old self).spot_at(limbs[tip], reef, seconds) is none
        or result is some(:gripped(_, :spot(_, _)))
    }
  }

  // A player who curls a tip that's shown as ready is never let down.
  claim every tip in curling {
    if (old self).is_ready_to_catch(tip, limbs[tip], reef, seconds) { result is not none }
  }

  // Nor does a tip catch a manta without having been shown as ready.
  claim if result is some(:gripped(_, :spot(_, _))) {
    @grips.all.last() is some(newest)
      and (old self).is_ready_to_catch(newest.tip, limbs[newest.tip], reef, seconds)
  }

  claim if result is none { identical(self, old self) }
  claim if result is some(event) {
    event is :gripped(_, hold)
      and @grips.all.last() is some(newest)
      and @grips.all == old @grips.all + [newest]
      and curling.has(newest.tip)
      and newest.hold == hold
      and ((old self).spot_at(limbs[newest.tip], reef, seconds) == hold
        or twig_at(limbs[newest.tip], reef, seconds) == hold)
      and newest.strain == 0
  }

  claim @numb_for == old @numb_for

  if @numb_for > 0 { return none }
  for tip in curling {
    grip = Grip { tip, hold: @spot_at(limbs[tip], reef, seconds) else continue }
    if @grips.add(grip) { return :gripped(anchor(grip, reef, seconds), grip.hold) }
  }

  for tip in curling {
    grip = Grip { tip, hold: twig_at(limbs[tip], reef, seconds) else continue }
    if @grips.add(grip) { return :gripped(anchor(grip, reef, seconds), grip.hold) }
  }

  none
}

// The twig that a tip is touching.
fn twig_at(tip: Limb, reef: Reef, seconds: F64) -> Hold? {
  (fan, twig) = try reef.twig_near(tip.end, catching_reach, seconds)
  :twig(fan, twig)
}

// The spot that a tip is touching, on a manta that isn't tired.
fn Clinging.spot_at(self, tip: Limb, reef: Reef, seconds: F64) -> Hold? {
  (manta, spot) = try reef.spot_near(tip.end, catching_reach, seconds)
  if @rides.is_tired(manta) { none } else { :spot(manta, spot) }
}

// Works out how hard each grip is pulled, and how they pull back. `limbs` are the branches as
// they'd lie if they held nothing.
pub fn Clinging.take_strain(
  edit self,
  center: Vector,
  velocity: Vector,
  limbs: [Limb],
  reef: Reef,
  seconds: F64,
) -> Tug {
  // Each grip takes the strain of its own line, from its own tip to its own hold.
  claim @grips.all.size == old @grips.all.size
  claim every at, grip in old @grips.all {
    arm = limbs[grip.tip].end - center
    line = anchor(grip, reef, seconds) - center
    felt = velocity_from(grip, velocity, reef, seconds)
    tension = tension_in(line, slack_length(arm, grip, old @grips), felt)
    @grips.all[at] == Grip { ..grip, strain: eased(grip.strain, load_of(tension)) }
  }

  claim @numb_for == old @numb_for

  if @grips.is_empty() { return Tug {} }
  held = copy @grips
  var tug = Tug { stiffness: 9.0 }
  for index, grip in held.all {
    arm = limbs[grip.tip].end - center
    line = anchor(grip, reef, seconds) - center
    felt = velocity_from(grip, velocity, reef, seconds)
    tension = tension_in(line, slack_length(arm, grip, held), felt)
    @grips.set_strain(index, eased(grip.strain, load_of(tension)))

    // A grip also turns the star until the arm that holds it points at its hold.
    tug.force += line.unit() * tension
    tug.torque += 70.0 * arm.unit().cross(line.unit()) / F64(held.all.size)
  }

  tug
}

// How long a grip's line can get before it pulls.
fn slack_length(arm: Vector, grip: Grip, held: Grips) -> F64 {
  average = F64(held.pull()) / F64(held.all.size)
  arm.length() + give * (F64(grip.strain) - average)
}

fn tension_in(line: Vector, slack: F64, velocity: Vector) -> F64 {
  stretch = line.length() - slack
  if stretch <= 0.0 { return 0.0 }
  max(springiness * stretch - damping * velocity.dot(line.unit()), 0.0)
}

// The strain that a grip settles at under a steady tension.
fn load_of(tension: F64) -> Strain {
  (tension / force_per_strain).round().to_int_clamped(0, 1_000_000)
}

// A grip's strain after one more tick under this load.
fn eased(strain: Strain, load: Strain) -> Strain {
  // It never stalls short of its load or goes past it, so a steady pull is felt in full.
  claim min(strain, load) <= result <= max(strain, load)
  claim result != strain or strain == load

  if strain == load { return strain }
  step = max(((load - strain).abs() + easing_ticks / 2) / easing_ticks, 1)
  if load > strain { strain + step } else { strain - step }
}

// Loses whichever grips their strains call for. A slip comes first, so that a snag tears nothing.
// One that had to wait for a tear on the manta follows it.
pub fn Clinging.judge(edit self, reef: Reef, seconds: F64) -> List<Event> {
  claim every event in result { event is :slipped(_) | :torn(_) }
  claim if result.is_empty() { identical(self, old self) } else { @numb_for == numb_ticks }
  claim result.is_empty()
    == (not is_snagged(old @grips) and old @grips.pull() <= old @grips.limit())
  claim every grip in @grips.all { (old @grips).has(grip.tip) }
  claim identical(@rides, old @rides)

  // A snag ends at once, and if the manta's grips can bear their own pull, that's all that happens.
  spec on_manta = (old @grips.all).filter(grip => grip.is_on_manta())
  claim if is_snagged(old @grips) and not must_manta_go_first(old @grips) {
    result.first() is some(:slipped(_))
      and (every grip in @grips.all { grip.is_on_manta() })
      and (on_manta.sum(grip => Int(grip.strain)) > 100 * on_manta.size
        or result.size == 1 and @grips.all == on_manta)
  }

  // Nothing slips without a snag, or ahead of a grip on the manta that has to go first.
  claim if result.any(event => event is :slipped(_)) { is_snagged(old @grips) }
  claim if must_manta_go_first(old @grips) { result.first() is some(:torn(_)) }

  // The star is never left with too great a pull, or snagged, unless a grip has torn.
  claim @grips.pull() <= @grips.limit() or result.any(event => event is :torn(_))
  claim if is_snagged(@grips) {
    must_manta_go_first(@grips) and result.any(event => event is :torn(_))
  }

  // Nothing else touches the grips before, between or after the three steps.
  claim Clinging.slip.calls.size == 2 and Clinging.give_way.calls.size == 1
  claim before Clinging.slip(judged) {
    if Clinging.give_way never called {
      identical(judged, old self)
    } else {
      any Clinging.give_way(left) returned _ { identical(judged, left) }
    }
  }

  claim before Clinging.give_way(judged) {
    any Clinging.slip(left) returned _ { identical(judged, left) }
  }

  claim last Clinging.slip(left) returned _ and identical(left, self)

  // A tear is only reported for a grip that gave way, so a slip never is one.
  claim every Clinging.give_way(_) returned tear {
    result.count(event => event is :torn(_)) == if tear is none { 0 } else { 1 }
  }

  slipped = @slip(reef, seconds)
  torn = @give_way(reef, seconds)
  slipped_late = @slip(reef, seconds)
  [slipped, torn, slipped_late].filter_map(event => event)
}

// Slips off any fan that has snagged a ride.
fn Clinging.slip(edit self, reef: Reef, seconds: F64) -> Event? {
  claim (result is not none) == (is_snagged(old @grips) and not must_manta_go_first(old @grips))
  claim if result is none { identical(self, old self) }

  // A slip opens every grip on a fan, and no other. It numbs the star, but isn't a tear.
  claim if result is some(event) {
    event is :slipped(_)
      and @grips.all == (old @grips.all).filter(grip => grip.is_on_manta())
      and @numb_for == numb_ticks
  }

  claim identical(@rides, old @rides)

  grip = try @grips.slip()
  @numb_for = numb_ticks
  :slipped(anchor(grip, reef, seconds))
}

// Tears one grip loose, if the pull is too great.
fn Clinging.give_way(edit self, reef: Reef, seconds: F64) -> Event? {
  claim (result is none) == (old @grips.pull() <= old @grips.limit())
  claim if result is none { identical(self, old self) } else { @numb_for == numb_ticks }

  // The tear is shown where the most strained grip was, and no other grip is lost.
  claim if result is some(event) {
    any at, torn in old @grips.all {
      identical(event, :torn(anchor(torn, reef, seconds)))
        and @grips.all == (old @grips.all).without(at)
        and (every kept in @grips.all { kept.strain <= torn.strain })
    }
  }

  grip = try @grips.give_way()
  @numb_for = numb_ticks
  :torn(anchor(grip, reef, seconds))
}
