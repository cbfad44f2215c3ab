import ../rules/branches { branch_count }
import ../rules/grips { Grip }
import ./aims { open_toward, right_held }
import ./autopilot
import ./clinging { Clinging }
import ./reef { stretch_count, stretch_length }

fn played(seed: Seed, choose: fn(Night) -> Aim) -> Night {
  var night = Night(seed)
  while not night.is_over() { _ = night.advance(choose(night)) }
  night
}

fn are_arms_empty(night: Night) -> Bool {
  not night.food.morsels.any(morsel => morsel is :carried(_, _))
}

test "by dawn every morsel that a branch caught has been eaten, once" {
  set_time_limit(120s)
  var night = Night(1), snared = List.filled(branch_count, 0)
  while not night.is_over() {
    for event in night.advance(autopilot.choose_aim(night)) {
      :snared(_, branch) = event else continue
      expect night.star.arms.openness[branch] == 6
      snared[branch] += 1
    }
  }

  expect night.ticks == 94 * 60 and are_arms_empty(night)
  expect night.food.catches == snared and night.food.eaten == snared.sum() and snared.sum() > 300
}

test "a star that stays curled eats nothing" {
  set_time_limit(120s)
  expect played(2, _ => aim.curled).food.eaten == 0
}

test "stopping at the fans feeds a star far better than sailing past them" {
  set_time_limit(120s)
  sailing = played(3, _ => open_toward(-0.3))
  expect played(3, autopilot.choose_aim).food.eaten > 2 * sailing.food.eaten
}

test "the quickest water can't carry a star off the end of the reef" {
  set_time_limit(120s)
  night = played(4, it => open_toward(if it.star.position.y > 35.0 { -1.0 } else { -0.1 }))
  expect night.star.position.x < F64(stretch_count - 2) * stretch_length
}

// The player holds an aim for up to a second. Its direction is in 256ths of a turn.
data Gesture { direction: u8, width: u8, ticks: u8 }

test "whatever the player does near a fan, the star stays whole and in the water" (
  gestures: [Gesture; 6],
) {
  set_time_limit(120s)
  var night = Night(1)
  night.star.position = night.reef.tall_fan(0).heart() + at(-150.0, -100.0)
  for gesture in gestures {
    held = Aim { direction: F64(gesture.direction) / 40.7, width: F64(gesture.width) / 255.0 }
    for _ in 0..gesture.ticks / 4 { _ = night.advance(held) }
    star = night.star
    expect 0.0 < star.position.y < night.reef.floor(star.position.x)
    expect star.velocity.length() < 900.0 and star.spin.abs() < 20.0
    expect star.clinging.grips.all.all(grip => star.arms.openness[grip.tip] > 0)
  }
}

test "a night that's over stays as it ended" {
  var night = Night { ..Night(1), ticks: 94 * 60 }
  position = night.star.position
  expect night.advance(aim.curled).is_empty() and night.star.position == position
  expect night.seconds_left() == 0 and night.daylight() == 1.0
}

test "at sunrise the star curls up in half a second, though the player holds it open" {
  var night = Night { ..Night(1), ticks: 89 * 60 }
  for _ in 0..60 { _ = night.advance(right_held) }
  expect night.star.arms.openness[75..].count(openness => openness == 6) > 30
  for _ in 0..30 { _ = night.advance(right_held) }
  while not night.is_over() {
    expect night.star.arms.openness.all(openness => openness == 0)
    _ = night.advance(right_held)
  }
}

test "in a night, a morsel takes 24 ticks to pass along each branch" {
  var night = Night(1)
  night.food.catch_on(0, 154, 0)
  for branch in [74, 34, 14, 4] {
    for _ in 0..24 { _ = night.advance(aim.curled) }
    expect night.food.morsels[0] == :carried(branch, 0)
  }

  for _ in 0..23 { expect night.advance(aim.curled).is_empty() }
  expect night.advance(aim.curled) == [:swallowed] and night.food.eaten == 1
}

// A star that's held wide open in the first ribbon, so that it's still catching food at sunrise.
test "food that's caught in the last of the dark is eaten, and none is caught after it" {
  var night = Night { ..Night(1), ticks: 89 * 60 }, last_catch = 0
  while not night.is_over() {
    night.star.position = night.reef.tall_fan(0).heart()
    if night.ticks == 90 * 60 - 1 { night.food.catch_on(plankton.morsel_count - 1, 154, 0) }
    events = night.advance(right_held)
    if events.any(event => event is :snared(_, _)) { last_catch = night.ticks }
  }

  expect 90 * 60 - 10 < last_catch <= 90 * 60
  expect are_arms_empty(night) and night.food.eaten == night.food.catches.sum()
}

// How far a point is from the straight line between a limb's ends.
fn gap_to(limb: Limb, point: Vector) -> F64 {
  along = limb.end - limb.start
  if (point - limb.start).dot(along) < 0.0 { return (point - limb.start).length() }
  if (point - limb.end).dot(along) > 0.0 { return (point - limb.end).length() }
  (point - limb.start).cross(along).abs() / along.length()
}

// Plays a tick, and compares each morsel near the first two fans, and the first manta, with a plain
// search.
fn advance_and_check_catches(edit night: Night) {
  (seconds, swept, before) = (night.seconds(), night.swept, night.food.morsels)
  _ = night.advance(autopilot.choose_aim(night))
  limbs = night.star.limbs(night.reef, night.star.stance(night.reef, seconds))
  open = List.filled_by(155, branch => branch).filter(it => night.star.arms.openness[it] == 6)
  ribbons = List.filled_by(2 * plankton.morsels_per_stretch, morsel => morsel)
  cloud = List.filled_by(plankton.cloud_size, index => plankton.first_in_cloud(0) + index)
  for morsel in ribbons + cloud {
    if before[morsel] is not :adrift { continue }
    speck = plankton.speck(night.reef, morsel, swept)
    is_touched = speck.brightness >= 0.3
      and speck.position.is_within(500.0, night.star.position)
      and open.any(branch => gap_to(limbs[branch], speck.position) <= 5.0)
    expect is_touched == (night.food.morsels[morsel] is :carried(_, _))

    // It sets off inward from where it touched, give or take a step.
    :carried(branch, progress) = night.food.morsels[morsel] else continue
    place = limbs[branch].end.toward(limbs[branch].start, F64(progress) / 24.0)
    expect place.is_within(7.0, speck.position)
  }
}

// On reef 2, a grip stretches an arm through the ribbon, further than a free arm can reach.
test "a morsel is caught just when it shows and touches an open branch, and just where" {
  set_time_limit(120s)
  var night = Night(each(1, 2))
  while night.seconds() < 20.0 { advance_and_check_catches(edit night) }
  expect night.food.catches.sum() > 80
  expect night.food.morsels[plankton.first_in_cloud(0)..].any(morsel => morsel is not :adrift)
}

test "the trail records where each fan was first caught, and where each grip tore" {
  var night = Night(5), landings = Map<Size, Vector>(), tears = List<Vector>()
  while night.seconds() < 40.0 {
    for event in night.advance(right_held) {
      if event is :gripped(point, :twig(fan, _)) and not landings.has(fan) { landings[fan] = point }
      if event is :torn(point) { tears.push(point) }
    }
  }

  expect landings.size > 1 and night.trail.landings == landings
  expect tears.size > 1 and night.trail.tears == tears
}

// Replaces the star's grips, and its record of rides.
pub fn set_clinging(edit night: Night, held: Clinging) { star.set_clinging(edit night.star, held) }

// Opens the star, and then moves it to where it can curl its tips round something.
fn curl_at(edit night: Night, place: fn(Night) -> Vector) {
  for _ in 0..30 {
    night.star.position = at(-3000.0, 600.0)
    _ = night.advance(right_held)
  }

  night.star.position = place(night) - at(150.0, 0.0)
  for _ in 0..6 { _ = night.advance(aim.curled) }
}

pub fn curl_into_fan(edit night: Night, stretch: Size) {
  curl_at(edit night, it => it.reef.tall_fan(stretch).heart() + at(120.0, 0.0))
}

fn curl_onto_manta(edit night: Night) {
  curl_at(edit night, it => it.reef.mantas[0].position(it.seconds()))
}

test "on reef 7, a star that never opens drifts 19.2 meters, and catches no food, fan or manta" {
  set_time_limit(120s)
  night = played(7, _ => aim.curled)
  rides = night.star.clinging.rides
  expect night.food.eaten == 0 and night.trail.meters().to_fixed(1) == "19.2"
  expect night.trail.landings.size == 0 and rides.mantas_ridden() == 0 and rides.seconds() == 0
}

test "however a night is played, its mantas are in the same places thirty seconds in" {
  set_time_limit(120s)
  var idle = Night(7), busy = Night(7)
  for _ in 0..30 * 60 {
    _ = idle.advance(aim.curled)
    _ = busy.advance(autopilot.choose_aim(busy))
  }

  expect busy.star.clinging.rides.mantas_ridden() > 0
  expect idle.reef.mantas.map(ray => ray.position(idle.seconds()))
    == busy.reef.mantas.map(ray => ray.position(busy.seconds()))
}

test "two rides on one manta count it once, with twelve seconds, no fan and no tear" {
  set_time_limit(120s)
  var night = Night(3)
  curl_onto_manta(edit night)
  while night.star.clinging.rides.carried[0] < 5 * 60 - 1 { _ = night.advance(aim.curled) }
  line = clinging.anchor(night.star.clinging.grips.all[0], night.reef, night.seconds())
    - night.star.position
  _ = night.advance(open_toward(line.angle()))
  expect night.star.clinging.grips.is_empty() and night.star.clinging.rides.seconds() == 5

  for _ in 0..10 { _ = night.advance(aim.curled) }
  curl_onto_manta(edit night)
  for _ in 0..8 * 60 { _ = night.advance(aim.curled) }
  rides = copy night.star.clinging.rides
  expect rides.mantas_ridden() == 1 and rides.seconds() == 12 and rides.is_tired(0)
  expect night.trail.landings.size == 0 and night.trail.tears.is_empty()

  // It can't be caught again, but its cloud can still be eaten.
  curl_onto_manta(edit night)
  expect night.star.clinging.grips.ridden() is none
  first = plankton.first_in_cloud(0)
  left = night.food.morsels[first..].count(morsel => morsel is :adrift)
  for _ in 0..90 {
    night.star.position = night.reef.mantas[0].circuit(night.reef.mantas[0].far_end)
    _ = night.advance(right_held)
  }

  expect night.food.morsels[first..].count(morsel => morsel is :adrift) < left
}

test "a ride that begins three seconds before sunrise counts seven, and its food is eaten" {
  var night = Night { ..Night(2), ticks: 87 * 60 - 31 }
  curl_onto_manta(edit night)
  caught_at = night.trail.steps.size
  while not night.is_over() {
    if night.ticks == 90 * 60 - 1 { night.food.catch_on(plankton.morsel_count - 1, 154, 0) }
    _ = night.advance(aim.curled)
  }

  expect night.star.clinging.rides.carried[0] == 7 * 60 and night.star.clinging.rides.seconds() == 7
  expect night.trail.steps[caught_at..].all(step => step.motion == :riding)
  expect are_arms_empty(night) and night.food.eaten == night.food.catches.sum() > 0
}

// On reef 2, the star catches the fan beside the first manta two seconds before this tick. From
// then on, it hangs there until the manta is over the fan.
fn under_manta(ticks: Int) -> Night {
  var night = Night { ..Night(2), ticks: ticks - 120 }
  curl_into_fan(edit night, 1)
  while night.ticks < ticks or twig_under_manta(night) is none { _ = night.advance(aim.curled) }
  night
}

fn twig_under_manta(night: Night) -> (Size, Size)? {
  night.reef.twig_near(night.reef.mantas[0].position(night.seconds()), 40.0, night.seconds())
}

// Moves the star's grips so that the next tick leaves them with these strains, and leaves the ride
// with eight seconds. Every line is slack, so that tick takes a twentieth off each strain.
fn snag(edit night: Night, on_fan: [Int], on_manta: [Int]) {
  (fan, twig) = twig_under_manta(night) else panic("the manta isn't over a fan")
  night.star.position = night.reef.mantas[0].position(night.seconds())
  night.star.velocity = night.reef.mantas[0].velocity(night.seconds())
  (manta, spot) = night.reef.spot_near(night.star.position, 20.0, night.seconds())
    else panic("a manta has a spot at its middle")
  var held = List<Grip>()
  for index, strain in on_fan.list() + on_manta.list() {
    held.push(Grip {
      tip: night.star.clinging.grips.all[index].tip,
      hold: if index < on_fan.size { :twig(fan, twig) } else { :spot(manta, spot) },
      strain: strain + (strain + 10) / 19,
    })
  }

  set_clinging(edit night, clinging.with_grips(held, 4 * 60 - 1))
}

// Plays a tick, and says how grips were lost in it, and what strains are left.
fn losses(edit night: Night) -> (Text, List<Int>) {
  var ways = List<Text>()
  for event in night.advance(aim.curled) {
    if event is :slipped(_) { ways.push("slip") }
    if event is :torn(_) { ways.push("tear") }
    if event is :shrugged(_) { ways.push("shrug") }
  }

  (ways.join(", "), night.star.clinging.grips.all.map(grip => Int(grip.strain)))
}

fn expect_losses(night: Night, on_fan: [Int], on_manta: [Int], ways: Str, left: [Int]) {
  var snagged = copy night
  snag(edit snagged, on_fan, on_manta)
  expect losses(edit snagged) == (ways, left.list())
  expect snagged.trail.tears.size == if ways.contains("tear") { 1 } else { 0 }
}

test "a rider slips off a fan on the tick that the meter passes 70%, in the dark or after sunrise" {
  ticks = each(2 * 60, 91 * 60)
  night = under_manta(ticks)
  expect if night.is_dark() { night.seconds() < 12.0 } else { night.ticks == 91 * 60 }
  expect_losses(night, [80, 90], [60, 70], "slip", [60, 70])
  expect_losses(night, [90, 70], [60, 60], "", [90, 70, 60, 60])
  expect_losses(night, [94, 70], [60, 60], "slip", [60, 60])
  expect_losses(night, [60], [75, 81], "slip", [75, 81])
  expect_losses(night, [90, 90, 90], [], "", [90, 90, 90])
  expect_losses(night, [], [90, 90, 90], "", [90, 90, 90])
}

test "under too great a pull, a rider's most strained grip still lets go first" {
  night = under_manta(2 * 60)

  // On a fan, it slips with the others, and nothing tears.
  expect_losses(night, [300, 90], [60, 70], "slip", [60, 70])

  // On the manta it tears, and then the rest slip if they're still a snag.
  expect_losses(night, [140, 140], [150, 20], "tear, slip", [20])
  expect_losses(night, [60], [250, 20], "tear", [60, 20])
  expect_losses(night, [90], [150], "tear", [90])

  // A slip can leave the manta's grips with more than they can bear.
  expect_losses(night, [10, 20], [130, 140], "slip, tear", [130])
}

test "after a slip the ride runs its time, and dawn has its fan, its manta and no tear" {
  set_time_limit(120s)
  var night = under_manta(2 * 60)
  snag(edit night, [80, 90], [60, 70])
  expect losses(edit night).0 == "slip" and night.star.clinging.rides.ticks_left(0) == 8 * 60

  // Two grips can't bear being towed round a whole circuit, so the star is kept on the manta's
  // back.
  for _ in 1..8 * 60 {
    night.star.position = night.reef.mantas[0].position(night.seconds())
    night.star.velocity = night.reef.mantas[0].velocity(night.seconds())
    expect losses(edit night).0 == "" and night.star.clinging.grips.all.size == 2
  }

  expect losses(edit night) == ("shrug", [])
  while not night.is_over() { _ = night.advance(aim.curled) }
  rides = night.star.clinging.rides
  expect night.trail.landings.size == 1 and rides.mantas_ridden() == 1 and rides.seconds() == 12
  expect night.trail.tears.is_empty()
}
