// Tests of clinging.stet, and of catching.stet, lines.stet and judging.stet, which share its rigs.
import math { pi }
import ../rules/arms { Arms, Wish }
import ../rules/branches { Tip }
import ./aims { open_toward, right_held }
import ./catching { is_ready_to_catch, take_hold, twig_at }
import ./geometry { at, mix }
import ./lines { take_strain }
import ./loops { tallest_loop }
import ./manta
import ./pose { Limb, Stance }
import ./star { Star }

const calm = 0.0
const surge = 15.0

// A star on the first reef, with what has happened to it so far.
data Trial { reef: Reef, star: Star, events: List<Event> = [] }

fn Trial.play(edit self, ticks: Int, aim: Aim, seconds: F64) {
  for _ in 0..ticks { @events.append(@star.advance(aim, @reef, seconds)) }
}

fn Trial.grip_count(self) -> Int { @star.clinging.grips.all.size }
fn Trial.tears(self) -> Int { @events.count(event => event is :torn(_)) }
fn Trial.pull(self) -> Int { @star.clinging.grips.pull() }

fn over_first_fan() -> Trial {
  reef = Reef(1)
  Trial { reef, star: Star(reef.tall_fan(0).heart() + at(-90.0, -170.0)) }
}

// The star reaches down into the fan, curls, and is left to settle.
fn hanging() -> Trial {
  var trial = over_first_fan()
  trial.play(40, open_toward(pi / 2.0), calm)
  trial.play(480, Aim {}, calm)
  trial
}

test "a ball falls through a fan without catching" {
  var trial = over_first_fan()
  trial.play(180, Aim {}, calm)
  expect trial.events.is_empty() and trial.star.position.y > trial.reef.tall_fan(0).root.y
}

test "tips that curl in a fan catch it, and the star swings round to hang downstream" {
  trial = hanging()
  expect trial.grip_count() == 5 and trial.star.velocity.length() < 15.0
  expect trial.star.clinging.grips.all.any(grip => {
    anchor(grip, trial.reef, calm).x < trial.star.position.x - 50.0
  })
}

test "open arms pull much harder on the grips, which bear it in calm water" {
  var trial = hanging()
  curled_pull = trial.pull()
  trial.play(400, right_held, calm)
  expect trial.pull() > 2 * curled_pull
  expect trial.tears() == 0
}

test "a surge tears an open star off one grip at a time, and leaves a curled one" {
  var open = hanging(), curled = hanging()
  open.play(200, right_held, calm)
  open.play(120, right_held, surge)
  expect open.grip_count() == 0 and open.tears() == 6

  curled.play(180, Aim {}, surge)
  expect curled.grip_count() == 5 and curled.tears() == 0
}

test "pointing back at the grips lets go without tearing" {
  var trial = hanging()
  trial.play(200, right_held, calm)
  trial.play(90, open_toward(pi), calm)
  expect trial.grip_count() == 0 and trial.tears() == 0
}

test "the grips share the pull, so that none of them is slack" {
  var trial = hanging()
  trial.play(400, right_held, calm)
  expect trial.star.clinging.grips.all.all(grip => 10 < grip.strain < 150)
}

// A star that's kept still beside the first fan. Each of its grips has a tip and a twig of its own,
// and a line that's longer than its arm by one of `stretches`.
data Rig { reef: Reef, center: Vector, limbs: List<Limb>, clinging: Clinging }

fn rigged(stretches: [F64]) -> Rig {
  reef = Reef(1)
  center = reef.tall_fan(0).heart() + at(500.0, 0.0)
  limbs = pose.limbs(Arms(), Stance { position: center, angle: 0.0 })
  var rig = Rig { reef, center, limbs, clinging: Clinging() }
  for index, stretch in stretches {
    grip = Grip { tip: 80 + 10 * index, hold: :twig(0, 30 + 60 * index) }
    twig = anchor(grip, rig.reef, calm)
    rig.limbs[grip.tip].end = twig + (center - twig).unit() * stretch
    expect rig.clinging.grips.add(grip)
  }

  rig
}

fn Rig.strain(edit self, ticks: Int) {
  for _ in 0..ticks {
    _ = take_strain(edit @clinging, @center, Vector {}, @limbs, @reef, calm)
  }
}

fn Rig.strains(self) -> List<Int> { @clinging.grips.all.map(grip => Int(grip.strain)) }

// A stretch of 19 makes a force of 228 and a strain of 120, and a tick brings a twentieth of that.
test "each grip is strained by the stretch in its own line, and a slack one not at all" {
  var rig = rigged([19.0, 95.0, -10.0, 38.0])
  rig.strain(1)
  expect rig.strains() == [6, 30, 0, 12]
}

test "the grip that's pulled hardest is the one that tears, whatever its age" {
  hardest = each(0..4)
  var rig = rigged(List.filled_by(4, index => if index == hardest { 90.0 } else { 30.0 }))
  doomed = copy rig.clinging.grips.all[hardest]
  rig.strain(30)
  expect rig.clinging.give_way(rig.reef, calm) == :torn(anchor(doomed, rig.reef, calm))
  expect rig.clinging.grips.all.size == 3 and not rig.clinging.grips.has(doomed.tip)
}

test "half as much again as a grip can bear is ridden out for a third of a second" {
  var rig = rigged([23.75])
  rig.strain(20)
  expect rig.clinging.give_way(rig.reef, calm) is none
  rig.strain(3)
  expect rig.clinging.give_way(rig.reef, calm) is some(:torn(_))
}

// A stretch of 17.1 makes a strain of 108.
test "a steady pull that's only a little too great tears the grip" {
  var rig = rigged([17.1])
  rig.strain(120)
  expect rig.clinging.give_way(rig.reef, calm) is some(:torn(_))
}

// Offers the star a curling tip that's touching a twig on each tick, until it takes hold.
fn Rig.ticks_until_catch(edit self) -> Int {
  @limbs[154].end = @reef.tall_fan(0).twig_end(100, calm)
  for tick in 0..100 {
    if take_hold(edit @clinging, [154], @limbs, @reef, calm) is not none { return tick }
    _ = @clinging.pass_tick(@reef, calm)
  }

  100
}

test "after a grip is opened or torn, no fan is caught for 0.6 seconds" {
  var kept = rigged([90.0]), opened = rigged([90.0]), torn = rigged([90.0])
  kept.clinging.let_go(right_held, kept.center, kept.reef, calm)
  expect kept.clinging.grips.all.size == 1 and kept.ticks_until_catch() == 0

  opened.clinging.let_go(open_toward(pi), opened.center, opened.reef, calm)
  expect opened.clinging.grips.is_empty() and opened.ticks_until_catch() == 36

  torn.strain(30)
  expect torn.clinging.give_way(torn.reef, calm) is not none and torn.ticks_until_catch() == 36
}

test "a tip on a twig doesn't light up until the numbness after a tear has worn off" {
  var rig = rigged([90.0])
  rig.strain(30)
  expect rig.clinging.give_way(rig.reef, calm) is not none
  rig.limbs[154].end = rig.reef.tall_fan(0).twig_end(100, calm)
  for _ in 0..36 {
    expect not is_ready_to_catch(rig.clinging, 154, rig.limbs[154], rig.reef, calm)
    _ = rig.clinging.pass_tick(rig.reef, calm)
  }

  expect is_ready_to_catch(rig.clinging, 154, rig.limbs[154], rig.reef, calm)
}

test "only the grip that's pointed at opens" {
  var rig = rigged([10.0, 10.0, 10.0])
  [first, second, third] = copy rig.clinging.grips.all else panic("there are three grips")
  direction = (anchor(second, rig.reef, calm) - rig.center).angle()
  rig.clinging.let_go(Aim { direction, width: 0.01 }, rig.center, rig.reef, calm)
  expect rig.clinging.grips.all == [first, third]
}

test "a grip tears on the very tick that the pull becomes too great" {
  var trial = hanging()
  trial.play(200, right_held, calm)
  while trial.tears() == 0 {
    expect trial.pull() <= 100 * trial.grip_count()
    trial.play(1, right_held, surge)
  }

  expect trial.grip_count() == 5
}

test "a star that's left in a fan catches it again 0.6 seconds after it lets go" {
  var trial = hanging()
  place = trial.reef.tall_fan(0).heart()
  while trial.grip_count() > 0 { trial.play(1, open_toward(pi), calm) }

  // It's put back in the fan, and its tips begin to curl a few ticks too soon.
  var ticks = 0
  while trial.grip_count() == 0 and ticks < 100 {
    trial.star.position = place
    trial.play(1, if ticks < 32 { open_toward(pi) } else { Aim {} }, calm)
    ticks += 1
  }

  expect ticks == 36
}

test "any tip catches a twig from 19 away, and none does from 21" {
  rig = rigged([])
  fan = rig.reef.tall_fan(0)
  top = List.filled_by(fan.twigs.size, twig => fan.twig_end(twig, calm)).min_by(end => end.y)
    else panic("a fan has twigs")
  tips = List.filled_by(80, index => Tip(75 + index))
  for tip in tips {
    var clinging = Clinging(), limbs = copy rig.limbs
    limbs[tip].end = top - at(0.0, 21.0)
    expect take_hold(edit clinging, tips, limbs, rig.reef, calm) is none
    limbs[tip].end = top - at(0.0, 19.0)
    expect take_hold(edit clinging, tips, limbs, rig.reef, calm) is some(:gripped(_, :twig(0, _)))
    expect clinging.grips.has(tip)
  }
}

// Gives the star a grip on the first fan, or on the first manta, for each of these strains.
fn holding(on_fan: [Int], on_manta: [Int]) -> Rig {
  var rig = rigged([])
  for index, strain in on_fan {
    expect rig.clinging.grips.add(Grip { tip: 80 + index, hold: :twig(0, 30 * index), strain })
  }

  for index, strain in on_manta {
    expect rig.clinging.grips.add(Grip { tip: 100 + index, hold: :spot(0, 9 * index), strain })
  }

  rig
}

test "the most strained grip tears, whether it holds a fan or a manta" {
  (on_fan, on_manta, left) = each(
    ([60, 90], 160, [60, 90].list()),
    ([160, 90], 60, [90, 60].list()),
    ([60, 90], 150, [60, 90, 150].list()),
  )

  var rig = holding(on_fan, [on_manta])
  expect (rig.clinging.give_way(rig.reef, calm) is none) == (left.size == 3)
  expect rig.strains() == left
}

test "a slip isn't reported as a tear, and no fan is caught for 0.6 seconds after it" {
  var kept = holding([90, 70], [60, 60]), rig = holding([80, 90], [60, 70])
  expect kept.clinging.slip(kept.reef, calm) is none and kept.ticks_until_catch() == 0

  place = anchor(rig.clinging.grips.all[1], rig.reef, calm)
  expect rig.clinging.slip(rig.reef, calm) == :slipped(place) and rig.strains() == [60, 70]
  expect rig.clinging.give_way(rig.reef, calm) is none and rig.ticks_until_catch() == 36
}

// Lays a tip on the first manta's back, and says whether it lights up.
fn Rig.brush_manta(edit self, tip: Tip) -> Bool {
  @limbs[tip].end = @reef.mantas[0].position(calm)
  is_ready_to_catch(@clinging, tip, @limbs[tip], @reef, calm)
}

fn Rig.curl(edit self, tips: [Tip]) -> Event? {
  take_hold(edit @clinging, tips, @limbs, @reef, calm)
}

test "a tip lights up on a manta and catches it while a fan is held, unless there are six grips" {
  count = each(0..=6)
  var rig = holding(List.filled(count, 0), [])
  expect rig.brush_manta(154) == (count < 6)
  expect (rig.curl([154]) is some(:gripped(_, :spot(0, _)))) == (count < 6)
  expect rig.clinging.grips.all.size == min(count + 1, 6) and not rig.brush_manta(154)
}

test "a tip grips a manta where it touches it, anywhere on the body, and not from further off" (
  x: i8,
  y: i8,
) {
  var rig = rigged([])
  posture = rig.reef.mantas[0].posture(calm)
  outward = F64(y).abs() / 128.0
  along = mix(manta.trailing_edge(outward), manta.leading_edge(outward), F64(x).abs() / 128.0)
  for clear in [at(135.0, 0.0), at(-100.0, 70.0), at(60.0, 130.0), at(-34.0, -175.0)] {
    rig.limbs[154].end =
      posture.position + posture.forward * clear.x + posture.forward.turned_clockwise() * clear.y
    expect rig.curl([154]) is not some(:gripped(_, :spot(_, _)))
    rig.clinging = Clinging()
  }

  rig.limbs[154].end = posture.place(at(along, 150.0 * F64(y) / 128.0))
  expect rig.curl([154]) is some(:gripped(point, :spot(0, _)))
    and point.is_within(20.0, rig.limbs[154].end)
}

test "a tip that touches both a fan and a manta takes the manta, before any tip takes the fan" {
  var rig = rigged([])
  rig.limbs[75].end = rig.reef.tall_fan(0).twig_end(100, calm)
  var seconds = 0.0
  while seconds < 12.0 {
    rig.limbs[154].end = rig.reef.mantas[0].position(seconds)
    if twig_at(rig.limbs[154], rig.reef, seconds) is not none { break }
    seconds += 0.05
  }

  expect seconds < 12.0 and twig_at(rig.limbs[75], rig.reef, seconds) is not none
  expect take_hold(edit rig.clinging, [75, 154], rig.limbs, rig.reef, seconds)
    is some(:gripped(_, :spot(0, _)))
}

// The star opens in clear water, and then curls as it comes up behind the first manta.
fn riding() -> Trial {
  var trial = Trial { reef: Reef(1), star: Star(at(-3000.0, 600.0)) }
  trial.play(30, right_held, calm)
  trial.star.position = trial.reef.mantas[0].position(0.0) - at(150.0, 0.0)
  trial.ride(0, 90, _ => Aim {})
  trial
}

// The aim is chosen by the direction in which the manta lies.
fn Trial.ride(edit self, from: Int, to: Int, choose: fn(F64) -> Aim) {
  for tick in from..to {
    seconds = F64(tick) / 60.0
    @play(1, choose((@reef.mantas[0].position(seconds) - @star.position).angle()), seconds)
  }
}

test "a manta tows the star, whose open arms pull harder, and pointing at the grips lets go" {
  var curled = riding(), open = riding(), curled_pull = 0, open_pull = 0
  for tick in 90..190 {
    curled.ride(tick, tick + 1, _ => Aim {})
    open.ride(tick, tick + 1, toward => open_toward(toward + pi))
    if tick < 120 { continue }  // The arms take half a second to open.
    curled_pull += curled.pull()
    open_pull += open.pull()
  }

  expect curled.star.position.is_within(320.0, curled.reef.mantas[0].position(190.0 / 60.0))
  expect curled.tears() == 0 and open.tears() == 0 and 5 * open_pull > 6 * curled_pull > 0

  // Left open, it's soon torn off. The other points at each of its grips in turn.
  open.ride(190, 400, toward => open_toward(toward + pi))
  expect open.tears() > 0
  for tick in 190..195 {
    grip = curled.star.clinging.grips.all.first() else break
    line = anchor(grip, curled.reef, F64(tick) / 60.0) - curled.star.position
    curled.ride(tick, tick + 1, _ => open_toward(line.angle()))
  }

  expect curled.grip_count() == 0 and curled.tears() == 0
}

test "a manta that swims right through the star doesn't push it" {
  sea = Reef(1)
  place = sea.mantas[0].position(0.0)
  var ball = Star(place)
  _ = ball.advance(Aim {}, sea, 0.0)

  // It feels only the current's drag and its own weight.
  expect ball.velocity.is_within(1e-9, (sea.flow(place, 0.0) * 0.45 + at(0.0, 190.0)) / 60.0)
}

// Lets some ticks go by, and returns how many shrugs there were.
fn Rig.pass(edit self, ticks: Int) -> Int {
  var shrugs = 0
  for _ in 0..ticks {
    if @clinging.pass_tick(@reef, calm) is some(:shrugged(_)) { shrugs += 1 }
  }

  shrugs
}

test "a manta's twelve seconds are shared between rides, and then it can't be caught" {
  var rig = holding([], [0, 0, 0])
  expect rig.pass(5 * 60) == 0
  toward = (rig.reef.mantas[0].position(calm) - rig.center).angle()
  rig.clinging.let_go(open_toward(toward), rig.center, rig.reef, calm)
  expect rig.clinging.grips.is_empty() and rig.pass(20 * 60) == 0

  expect rig.brush_manta(154) and rig.curl([154]) is not none
  expect rig.clinging.rides.ticks_left(0) == 7 * 60
  expect rig.pass(5 * 60 - 1) == 0 and not rig.clinging.rides.is_tiring(0)
  expect rig.pass(1) == 0 and rig.clinging.rides.is_tiring(0)
  expect rig.pass(2 * 60 - 1) == 0 and rig.pass(1) == 1 and rig.clinging.grips.is_empty()

  expect rig.pass(20 * 60) == 0 and not rig.brush_manta(154)
  expect rig.curl([154]) is not some(:gripped(_, :spot(_, _)))
  expect rig.clinging.rides.carried == [720, 0, 0, 0, 0, 0, 0, 0, 0, 0]
}

test "a shrug leaves the grips on a fan, tears nothing, and numbs the star for 0.6 seconds" {
  var rig = holding([100, 100], [20, 100])
  on_fan = rig.clinging.grips.all[..2].list()
  expect rig.pass(720) == 1 and rig.clinging.grips.all == on_fan
  expect rig.clinging.give_way(rig.reef, calm) is none and rig.ticks_until_catch() == 36
}

test "a star that hangs on is carried for just twelve seconds, and then shrugged off" {
  var trial = riding()
  trial.ride(90, 720, _ => Aim {})
  expect trial.star.clinging.grips.ridden() == 0
  trial.ride(720, 721, _ => Aim {})
  expect trial.grip_count() == 0
    and trial.tears() == 0
    and trial.events.last() is some(:shrugged(_))
}

// A star that holds nothing, and that every manta has already carried for twelve seconds.
pub fn with_tired_mantas() -> Clinging {
  var clinging = Clinging()
  for number in 0..rides.manta_count {
    var held = Grips()
    expect held.add(Grip { tip: 75, hold: :spot(number, 0) })
    for _ in 0..12 * 60 { clinging.rides.count_tick(held) }
  }

  clinging
}

// A star with these grips, whose manta has already carried it for some ticks.
pub fn with_grips(held: [Grip], ticks: Int) -> Clinging {
  var clinging = Clinging()
  for grip in held { expect clinging.grips.add(grip) }
  for _ in 0..ticks { clinging.rides.count_tick(clinging.grips) }
  clinging
}

// From the highest tip to the lowest, with every branch open.
fn open_height() -> F64 {
  var open = Arms()
  for _ in 0..30 { open.flex(List.filled(155, Wish.open)) }
  var top = 0.0, bottom = 0.0
  for limb in pose.limbs(open, Stance { position: Vector {}, angle: 0.0 }) {
    top = min(top, limb.end.y)
    bottom = max(bottom, limb.end.y)
  }

  bottom - top
}

// The star comes from upstream, and sails on after the shrug. Not every ride lasts that long.
test "a full ride draws a loop that's taller than the open star, however the star is held" {
  set_time_limit(5m)
  width = each(0.0, 0.5, 1.0)
  star_height = open_height()
  var full_rides = 0
  for seed in 1..=20 {
    for number in 0..3 {
      var trial = Trial { reef: Reef(seed), star: Star(at(-3000.0, 600.0)) }
      ray = copy trial.reef.mantas[number]
      trial.play(30, right_held, calm)
      trial.star.position = ray.position(0.0) - at(150.0, 0.0)
      var path: List<Vector> = [trial.star.position - at(900.0, 0.0)]
      for tick in 0..15 * 60 {
        seconds = F64(tick) / 60.0
        if tick == 721 and not trial.star.clinging.rides.is_tired(number) { break }
        away = Aim { direction: (trial.star.position - ray.position(seconds)).angle(), width }
        trial.play(
          1,
          if tick < 90 { Aim {} } else if tick <= 720 { away } else { right_held },
          seconds,
        )
        if tick % 5 == 0 { path.push(trial.star.position) }
      }

      if not trial.star.clinging.rides.is_tired(number) { continue }
      full_rides += 1
      expect (seed, number, tallest_loop(path) > star_height) == (seed, number, true)
    }
  }

  expect full_rides >= 30
}
