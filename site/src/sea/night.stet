// One night's drift, from dusk until the star has swallowed its last morsel at dawn.
import ../rules/arms { Arms, fully_open }
import ../rules/branches { Branch }
import ../rules/food { Food, Morsel, Progress, is_one_step, steps_left, ticks_per_branch }
import ../rules/ticks { tick_seconds, ticks_per_second }
import ./aim { Aim }
import ./event { Event }
import ./geometry { Vector, at, ramp }
import ./plankton
import ./pose { Limb }
import ./reef { Reef, Seed, current_speed }
import ./star { Star }
import ./tide
import ./trail { Motion, Step, Trail }

pub const night_seconds = 90
const night_ticks = night_seconds * ticks_per_second

// At sunrise the star curls up by itself. That lasts long enough for a morsel on a tip to be eaten.
const sunrise_ticks = 4 * ticks_per_second

// A morsel sticks to an open branch that's this close.
const sticking_reach = 5.0

pub type Night {
  pub readonly reef: Reef,
  pub readonly star: Star,
  pub readonly trail: Trail,
  pub readonly food: Food = Food(plankton.morsel_count),
  pub readonly ticks: Int = 0,
  // How far the current has run since dusk.
  pub readonly swept: F64 = 0.0,
  // How long the star has hung with its arms wide and caught nothing.
  pub readonly hungry_ticks: Int = 0,
}
  // Whatever is on the arms has time to reach the mouth before the night is over.
  claim every morsel in @food.morsels { @ticks + steps_left(morsel) <= night_ticks + sunrise_ticks }

// The star starts a little upstream of the first fan, and level with the top of it.
pub fn Night.new(seed: Seed) -> Night {
  sea = Reef(seed)
  position = sea.tall_fan(0).heart() + at(-1200.0, -100.0)
  Night { reef: sea, star: Star(position), trail: Trail(position) }
}

pub fn Night.seconds(self) -> F64 { F64(@ticks) * tick_seconds }
pub fn Night.is_dark(self) -> Bool { @ticks < night_ticks }
pub fn Night.is_over(self) -> Bool { @ticks >= night_ticks + sunrise_ticks }

// However a night was played, it ends with the arms empty, and the catches add up to the score.
pub proof fn all_is_counted_by_dawn(night: Night) {
  require night.is_over()
  claim night.food.morsels.all(morsel => morsel is :adrift | :eaten)
  claim night.food.catches.sum() == night.food.eaten
}

// The speed of the open current.
pub fn Night.current(self) -> F64 { current_speed * tide.strength(@seconds()) }

// The whole seconds until sunrise, rounded up.
pub fn Night.seconds_left(self) -> Int { max(night_ticks - @ticks, 0).ceil_div(ticks_per_second) }

// From 0 for most of the night, to 1 when it's over.
pub fn Night.daylight(self) -> F64 {
  since_sunrise = @seconds() - F64(night_seconds)
  0.25 * ramp(-14.0, 0.0, since_sunrise) + 0.75 * ramp(-1.0, 3.5, since_sunrise)
}

// Plays one tick, and returns what happened in it.
pub fn Night.advance(edit self, player_aim: Aim) -> List<Event> {
  // Whatever the player does after sunrise, the star curls up.
  claim if night_ticks <= old @ticks < night_ticks + sunrise_ticks {
    star.is_curling_up(old @star, @star)
  }

  // Until then it goes by the player's aim. It moves once in a tick.
  claim before Star.advance(_, chosen) {
    old @ticks >= night_ticks or identical(chosen, player_aim)
  }

  claim Star.advance.calls.size == if old @is_over() { 0 } else { 1 }

  // Nothing else in a night moves the star, so all that's claimed of its tick holds here too.
  claim before Star.advance(unmoved) { identical(unmoved, old @star) }
  claim every Star.advance(moved) returned _ { identical(moved, @star) }

  // Each tick moves each morsel on the arms just one step. One that's adrift can only be caught,
  // in the dark, by a branch that's fully open.
  claim if old @is_over() { identical(self, old self) } else { @ticks == old @ticks + 1 }
  claim @food.morsels.size == old @food.morsels.size
  claim every morsel, was in old @food.morsels {
    now = @food.morsels[morsel]
    old @is_over()
      or is_one_step(was, now)
      or old @ticks < night_ticks and is_snared(was, now, @star.arms)
  }

  // What the player sees and hears being caught is what each branch is credited with.
  claim every branch: Branch {
    @food.catches[branch] == old @food.catches[branch] + snared_by(result, branch)
  }

  // Dawn's count of torn grips goes up for the star's tears, and for nothing else.
  claim every Star.advance(_) returned happened {
    @trail.tears.size == old @trail.tears.size + tears_in(happened)
  }

  if @is_over() { return [] }
  var events = @star.advance(if @is_dark() { player_aim } else { aim.curled }, @reef, @seconds())

  eaten_before = @food.eaten
  @food.carry_inward()
  if @food.eaten > eaten_before { events.push(:swallowed) }
  if @is_dark() { events.append(@snare_morsels()) }

  @track_hunger(events, player_aim)
  @extend_trail(events)
  @swept += @current() * tick_seconds
  @ticks += 1
  events
}

spec fn is_snared(was: Morsel, now: Morsel, arms: Arms) -> Bool {
  was is :adrift and now is :carried(branch, _) and arms.openness[branch] == fully_open
}

spec fn snared_by(events: [Event], branch: Branch) -> Int {
  events.count(event => event is :snared(_, catcher) and catcher == branch)
}

spec fn tears_in(events: [Event]) -> Int { events.count(event => event is :torn(_)) }

fn Night.track_hunger(edit self, events: [Event], player_aim: Aim) {
  is_fed = events.any(event => event is :snared(_, _))
  if is_fed or @star.clinging.grips.is_empty() {
    @hungry_ticks = 0
  } else if player_aim.width > 0.6 {
    @hungry_ticks += 1
  }
}

fn Night.extend_trail(edit self, events: [Event]) {
  claim identical(self, Night { ..old self, trail: @trail })
  claim @trail.tears.size == old @trail.tears.size + tears_in(events)

  @trail.extend(Step { position: @star.position, motion: @motion() })
  for event in events {
    if event is :gripped(point, :twig(fan, _)) { @trail.land(fan, point) }
    if event is :torn(point) { @trail.tear(point) }
  }
}

fn Night.motion(self) -> Motion {
  held = @star.clinging.grips
  if held.is_empty() { :drifting } else if held.ridden() is none { :swinging } else { :riding }
}

fn Night.snare_morsels(edit self) -> List<Event> {
  proved require @ticks < night_ticks
  claim identical(self, Night { ..old self, food: @food })
  claim tears_in(result) == 0
  claim @food.morsels.size == old @food.morsels.size
  claim every morsel, was in old @food.morsels {
    @food.morsels[morsel] == was or is_snared(was, @food.morsels[morsel], @star.arms)
  }

  claim every branch: Branch {
    @food.catches[branch] == old @food.catches[branch] + snared_by(result, branch)
  }

  var events = List<Event>()
  center = @star.position
  limbs = @star.limbs(@reef, @star.stance(@reef, @seconds()))

  // A grip can stretch an arm well beyond its usual length, so this measures the arms as they lie.
  var furthest = 0.0
  for limb in limbs { furthest = max(furthest, (limb.end - center).length()) }
  reach = furthest + sticking_reach

  for morsel in plankton.numbers_between(@reef, center.x - reach, center.x + reach) {
    if not @food.is_adrift(morsel) { continue }
    speck = plankton.speck(@reef, morsel, @swept)
    if speck.brightness < 0.3 or not speck.position.is_within(reach, center) { continue }
    (branch, progress) = open_branch_at(speck.position, @star.arms, limbs) else continue
    @food.catch_on(morsel, branch, progress)
    events.push(:snared(speck.position, branch))
  }

  events
}

// The open branch that touches a point, and how far in from that branch's outer end it touches.
fn open_branch_at(point: Vector, spread: Arms, limbs: [Limb]) -> (Branch, Progress)? {
  claim if result is some((branch, _)) { spread.openness[branch] == fully_open }

  for branch, limb in limbs {
    if spread.openness[branch] < fully_open { continue }
    inward = limb.start - limb.end
    share = ((point - limb.end).dot(inward) / inward.dot(inward)).clamp(0.0, 1.0)
    if point.is_within(sticking_reach, limb.end + inward * share) {
      return (branch, (share * F64(ticks_per_branch)).to_int_clamped(0, ticks_per_branch - 1))
    }
  }

  none
}
