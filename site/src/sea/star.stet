// The basket star's body, and how the water moves it.
import ../rules/arms { Arms, Wish, fully_open, is_outermost, is_parent_open }
import ../rules/branches { Branch, Tip, branch_count, first_tip, tip_count }
import ../rules/grips { Grips }
import ../rules/rides { MantaNumber }
import ../rules/ticks { tick_seconds, ticks_per_second }
import ./aim { Aim, bearing, wish_at_fork }
import ./catching { is_ready_to_catch, take_hold }
import ./clinging { Clinging }
import ./event { Event }
import ./geometry { Vector, at, heading, mix }
import ./judging { judge }
import ./lines { Tug, take_strain }
import ./pose { Limb, Stance }
import ./reef { Reef, current_speed }

// The disc stays this far from the seabed and from the surface.
const clearance = 30.0

// The star has a mass of 1, so forces are accelerations.
const weight = 190.0
const ball_drag = 0.9
const sail_drag = 2.0
const lift = 850.0

// The share of the current's speed that a ball keeps up with, and that an open star does.
const ball_pace = 0.5
const sail_pace = 0.88

// The water round a rider goes along with the manta by this share. Without that shelter, a star
// that opened fully would be torn off in the calmest water.
const slipstream = 0.75

pub type Star {
  pub position: Vector,
  pub velocity: Vector = Vector {},
  pub angle: F64 = 0.0,
  pub spin: F64 = 0.0,
  pub readonly arms: Arms = Arms(),
  pub readonly clinging: Clinging = Clinging(),
}
  // The star never hangs from a tip that's wound up tight, so a grip's whole line is open.
  claim every grip in @clinging.grips.all { @arms.openness[grip.tip] > 0 }

// A star begins at rest, curled into a ball.
pub fn Star.new(position: Vector) -> Star { Star { position } }

// `area` is about 1 when half of the tips are open, and `side` points the way that they face.
data Sail { area: F64, side: Vector }

// Plays one tick, and returns what happened to the star's grips.
pub fn Star.advance(edit self, aim: Aim, reef: Reef, seconds: F64) -> List<Event> {
  claim every event in result {
    event is :gripped(_, _) | :torn(_) | :slipped(_) | :shrugged(_)
  }

  // The arms move one step in a tick, so a branch can't open in the same tick as its parent.
  claim every branch: Branch {
    if @arms.openness[branch] > old @arms.openness[branch] {
      @arms.openness[branch] == old @arms.openness[branch] + 1
        and is_parent_open(old @arms.openness, branch)
    }
  }

  claim if aim.width == 0.0 { is_curling_up(old self, self) }

  // The arms move once, as the aim asks of a star that's turned this way and has these grips.
  claim Arms.flex.calls.size == 1
  claim before Arms.flex(unmoved, wishes) {
    identical(unmoved, old @arms)
      and (any Clinging.let_go(kept) returned _ {
        is_asked_for(wishes, aim, old @angle, kept.grips)
      })
  }

  claim every Arms.flex(moved) returned _ { identical(moved, @arms) }

  // Each tick that begins with a manta held counts toward its twelve seconds, and no other does.
  claim every manta: MantaNumber {
    @clinging.rides.carried[manta]
      == old @clinging.rides.carried[manta]
        + (if (old @clinging.grips).is_on(manta) { 1 } else { 0 })
  }

  claim Clinging.pass_tick.calls.size == 1
  claim before Clinging.pass_tick(held) { identical(held, old @clinging) }

  // The player's own aim decides which grips open, and every tip that's curling may take hold.
  claim Clinging.let_go.calls.size == 1 and take_hold.calls.size == 1
  claim before Clinging.let_go(held, given, center) {
    (any Clinging.pass_tick(later) returned _ { identical(held, later) })
      and identical(given, aim)
      and identical(center, old @position)
  }

  claim before take_hold(_, offered) {
    any Arms.flex(moved, wishes) returned _ {
      every tip: Tip {
        offered.has(tip) == (wishes[tip] == :curl and moved.openness[tip] > 0)
      }
    }
  }

  // The grips are strained once and then judged once, on just those strains, and that's final.
  claim take_strain.calls.size == 1 and judge.calls.size == 1
  claim before judge(judged) {
    any take_strain(strained) returned _ { identical(judged, strained) }
  }

  claim every judge(left) returned _ { identical(left, @clinging) }
  claim before take_strain(_, center, velocity) {
    identical(center, old @position) and identical(velocity, old @velocity)
  }

  // The star never ends a tick bearing too great a pull with nothing torn.
  claim @clinging.grips.pull() <= @clinging.grips.limit() or result.any(event => event is :torn(_))

  // Only that judgment reports a tear.
  claim every judge(_) returned losses {
    result.count(event => event is :torn(_)) == losses.count(event => event is :torn(_))
  }

  // Losing a grip in any way starts 0.6 seconds of numbness, which takes all of that to wear off.
  claim every grip in old @clinging.grips.all {
    @clinging.grips.has(grip.tip) or 10 * @clinging.numb_for == 6 * ticks_per_second
  }

  claim @clinging.numb_for >= old @clinging.numb_for - 1
  claim if (old @clinging.grips).is_empty() and not result.any(event => event is :torn(_)) {
    @clinging.numb_for == max(old @clinging.numb_for - 1, 0)
  }

  claim if old @clinging.numb_for > 1 {
    every grip in @clinging.grips.all { (old @clinging.grips).has(grip.tip) }
  }

  shrug = @clinging.pass_tick(reef, seconds)
  @clinging.let_go(aim, @position, reef, seconds)
  curling = @move_arms(aim)

  limbs = pose.limbs(@arms, @stance(reef, seconds))
  caught = take_hold(edit @clinging, curling, limbs, reef, seconds)
  tug = take_strain(edit @clinging, @position, @velocity, limbs, reef, seconds)
  lost = judge(edit @clinging, reef, seconds)

  @move_body(tug, reef, seconds)
  [shrug, caught].filter_map(event => event) + lost
}

// Returns the tips that are curling.
fn Star.move_arms(edit self, aim: Aim) -> List<Tip> {
  claim identical(self, Star { ..old self, arms: @arms })
  claim every tip in result { @arms.openness[tip] > 0 }
  claim if aim.width == 0.0 { is_curling_up(old self, self) }

  wishes = aim.wishes(@angle, @clinging.grips)
  proof if aim.width == 0.0 { only_open_lines_resist(@arms, wishes, 0) }
  @arms.flex(wishes)
  @curling_tips(wishes)
}

fn Star.move_body(edit self, tug: Tug, reef: Reef, seconds: F64) {
  claim identical(@arms, old @arms) and identical(@clinging, old @clinging)

  @velocity += tug.force * tick_seconds
  @spin += (tug.torque - tug.stiffness * @spin) * tick_seconds
  @feel_water(@flow(reef, seconds))
  @position += @velocity * tick_seconds
  @angle += @spin * tick_seconds
  @stay_in_water(reef)
}

// A tip that's gripping holds still, one that faces the aim opens, and the rest curl. Each branch
// further in opens for as long as it leads to a tip that isn't curling.
spec fn is_asked_for(wishes: [Wish], aim: Aim, angle: F64, grips: Grips) -> Bool {
  wishes.size == branch_count
    and (every tip: Tip { (wishes[tip] == :hold) == grips.has(tip) })
    and (every tip: Tip {
      grips.has(tip) or (wishes[tip] == :open) == aim.faces(angle + bearing(tip))
    })
    and (every branch in 0..first_tip { wishes[branch] == wish_at_fork(wishes, branch) })
}

// Nothing opens, and each outermost branch curls a step unless it's a tip that's gripping.
pub spec fn is_curling_up(was: Star, now: Star) -> Bool {
  every branch: Branch {
    openness = was.arms.openness[branch]
    is_gripping = branch >= first_tip and was.clinging.grips.has(branch)
    if is_outermost(was.arms.openness, branch) and not is_gripping {
      now.arms.openness[branch] == max(openness - 1, 0)
    } else {
      now.arms.openness[branch] <= openness
    }
  }
}

// If the only tips that don't wish to curl are open already, then so is each branch that leads to
// one. This goes inward from the tips, as far as the branch `first`.
proof fn only_open_lines_resist(arms: Arms, wishes: [Wish], first: Int) {
  require wishes.size == branch_count and 0 <= first <= first_tip
  require every tip: Tip {
    wishes[tip] == :curl or wishes[tip] == :hold and arms.openness[tip] > 0
  }

  require every branch in 0..first_tip { wishes[branch] == wish_at_fork(wishes, branch) }
  decreases first_tip - first
  claim every branch in first..first_tip {
    wishes[branch] == :curl
      or arms.openness[branch] == fully_open and not is_outermost(arms.openness, branch)
  }

  if first < first_tip { only_open_lines_resist(arms, wishes, first + 1) }
}

// The velocity of the water round the star.
fn Star.flow(self, reef: Reef, seconds: F64) -> Vector {
  current = reef.flow(@position, seconds)
  manta = @clinging.grips.ridden() else return current
  current.toward(reef.mantas[manta].velocity(seconds), slipstream)
}

pub fn Star.stance(self, reef: Reef, seconds: F64) -> Stance {
  Stance { position: @position, angle: @angle, stream: @flow(reef, seconds) - @velocity, seconds }
}

// Where the branches lie, with each grip on its twig or its spot.
pub fn Star.limbs(self, reef: Reef, stance: Stance) -> List<Limb> {
  var limbs = pose.limbs(@arms, stance)
  pins =
    @clinging.grips.all.map(grip => (Branch(grip.tip), clinging.anchor(grip, reef, stance.seconds)))
  pose.pin(edit limbs, pins)
  limbs
}

// The open tips that are ready to catch. As in a tick, that goes by where they'd lie if the star
// held nothing.
pub fn Star.ready_tips(self, reef: Reef, seconds: F64) -> List<Tip> {
  limbs = pose.limbs(@arms, @stance(reef, seconds))
  List.filled_by(tip_count, index => Tip(first_tip + index)).filter(tip => {
    @arms.openness[tip] > 0 and is_ready_to_catch(@clinging, tip, limbs[tip], reef, seconds)
  })
}

// A tip is curling from when it starts to close until it's wound up tight.
fn Star.curling_tips(self, wishes: [Wish]) -> List<Tip> {
  require wishes.size == branch_count
  claim every tip: Tip {
    result.has(tip) == (wishes[tip] == :curl and @arms.openness[tip] > 0)
  }

  var tips = List<Tip>()
  for tip in first_tip..branch_count {
    if wishes[tip] == :curl and @arms.openness[tip] > 0 { tips.push(tip) }
  }

  tips
}

fn Star.sail(self) -> Sail {
  var sail = Sail { area: 0.0, side: Vector {} }
  for tip in first_tip..branch_count {
    share = @arms.spread(tip) * 2.0 / F64(tip_count)
    sail.area += share
    sail.side += heading(@angle + bearing(tip)) * share
  }

  sail
}

// Open arms are carried along by the current, and bear the star's weight. Like a kite, they also
// pull across it toward the side that's open. A sail that's off to one side spins the star.
fn Star.feel_water(edit self, flow: Vector) {
  sail = @sail()
  pace = mix(ball_pace, sail_pace, min(sail.area, 1.0))
  drag = (flow * pace - @velocity) * (ball_drag + sail_drag * sail.area)
  downstream = flow.unit()
  across = sail.side - downstream * (0.68 * sail.side.dot(downstream))
  pull = across * (lift * max(flow.length() / current_speed, 0.6))
  sinking = at(0.0, weight * mix(1.0, 0.25, min(sail.area, 1.0)))
  @velocity += (drag + pull + sinking) * tick_seconds

  torque = 5.0 * sail.side.cross(flow) / current_speed
  @spin += (torque - @spin * (0.4 + 2.0 * sail.area)) * tick_seconds
}

// The star bounces on the seabed and rolls along it.
fn Star.stay_in_water(edit self, reef: Reef) {
  if @position.y < clearance {
    @position.y = clearance
    @velocity.y = max(@velocity.y, 0.0)
  }

  bottom = reef.floor(@position.x) - clearance
  if @position.y < bottom { return }
  along = at(1.0, reef.floor(@position.x + 1.0) - reef.floor(@position.x)).unit()
  down = along.turned_clockwise()
  @position.y = bottom
  @velocity -= down * (1.35 * max(@velocity.dot(down), 0.0))
  @spin = mix(@spin, @velocity.dot(along) / (1.4 * clearance), 0.08)
}
