import math { pi }
import ./hint { Hint }
import ./reef { Seed }
import ./trail { Step }

// Each of these players does as the hint on show says, except for what its name leaves out. The one
// who never rides finds every manta tired, but still has their clouds to feed from.
type Habit = obedient | never_rides | never_stops

fn choose(habit: Habit, shown: Advice, now: Night) -> Aim {
  grips = now.star.clinging.grips
  if habit == :never_stops and grips.ridden() is none {
    if not grips.is_empty() { return let_go(now) }
    if shown is not (:chase | :hop | :ride) { return Aim { direction: -0.2, width: 1.0 } }
  }

  if shown == :brace { aim.curled } else { follow(shown, now) }
}

// The keys have eight directions, and open a side fully.
fn by_keys(wanted: Aim) -> Aim {
  if wanted.width == 0.0 { return wanted }
  Aim { direction: (wanted.direction * 4.0 / pi).round() * pi / 4.0, width: 1.0 }
}

fn played(seed: Seed, habit: Habit, has_keys: Bool) -> Night {
  var now = Night(seed), shown = Hint()
  if habit == :never_rides { night.tire_mantas(edit now) }
  while not now.is_over() {
    wanted = choose(habit, shown.advice, now)
    _ = now.advance(if has_keys { by_keys(wanted) } else { wanted })
    shown.update(advice.for_night(now), now.ticks)
  }

  now
}

fn do_cross(a: Vector, b: Vector, c: Vector, d: Vector) -> Bool {
  (b - a).cross(c - a) * (b - a).cross(d - a) < 0.0
    and (d - c).cross(a - c) * (d - c).cross(b - c) < 0.0
}

// The height of each loop in a trail. A loop is cut out where it closes, so none counts twice.
fn loop_heights(steps: [Step]) -> List<F64> {
  var path = List<Vector>(), heights = List<F64>()
  for step in steps {
    for start in reverse 1..max(path.size - 1, 1) {
      if not do_cross(path[start - 1], path[start], path[path.size - 1], step.position) { continue }
      var top = path[start].y, bottom = path[start].y
      for point in path[start..] {
        top = min(top, point.y)
        bottom = max(bottom, point.y)
      }

      heights.push(bottom - top)
      path.truncate(start)
      break
    }

    path.push(step.position)
  }

  heights
}

fn median(figures: [Int]) -> F64 {
  sorted = figures.sorted()
  F64(sorted[9] + sorted[10]) / 2.0
}

fn twenty_nights(habit: Habit, has_keys: Bool) -> List<Night> {
  List.filled_by(20, index => played(index + 1, habit, has_keys))
}

fn median_food(nights: [Night]) -> F64 { median(nights.map(it => it.food.eaten)) }

// A loop has to be as tall as a curled star to count.
test "on reefs 1 to 20, following the hints brings mantas, loops and food, and fans still pay" {
  set_time_limit(10m)
  has_keys = each(false, true)
  nights = twenty_nights(:obedient, has_keys)
  expect median(nights.map(it => it.star.clinging.rides.mantas_ridden())) >= 2.0
  expect median(nights.map(it => loop_heights(it.trail.steps).count(tall => tall > 100.0))) >= 4.0
  expect median_food(nights) >= 1.1 * median_food(twenty_nights(:never_rides, has_keys))
  expect median_food(nights) > median_food(twenty_nights(:never_stops, has_keys))
}

test "a trail that crosses itself once has one loop, as tall as the part that it closes" {
  points = [at(0.0, 0.0), at(200.0, 0.0), at(200.0, 150.0), at(100.0, 150.0), at(100.0, -900.0)]
  steps = points.map(position => Step { position, motion: :drifting })
  expect loop_heights(steps[..4]) == [] and loop_heights(steps) == [150.0]
}
