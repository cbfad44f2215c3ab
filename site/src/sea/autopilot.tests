import ./aims { by_keys, open_toward }
import ./hint { Hint }
import ./loops { loop_heights }
import ./reef { Seed }

// Each of these players does as the hint on show says, except for what its name leaves out. The one
// who never rides finds every manta tired, but still has their clouds to feed from.
type Habit = obedient | never_rides | never_stops

fn choose(habit: Habit, shown: Advice, now: Night) -> Aim {
  grips = now.star.clinging.grips
  if habit == :never_stops and grips.ridden() is none {
    if not grips.is_empty() { return let_go(now) }
    if shown is not (:chase | :hop | :ride) { return open_toward(-0.2) }
  }

  if shown == :brace { aim.curled } else { follow(shown, now) }
}

fn played(seed: Seed, habit: Habit, has_keys: Bool) -> Night {
  var now = Night(seed), shown = Hint()
  if habit == :never_rides { night.set_clinging(edit now, clinging.with_tired_mantas()) }
  while not now.is_over() {
    wanted = choose(habit, shown.advice, now)
    _ = now.advance(if has_keys { by_keys(wanted) } else { wanted })
    shown.update(advice.for_night(now), now.ticks)
  }

  now
}

fn median(figures: [Int]) -> F64 {
  sorted = figures.sorted()
  F64(sorted[9] + sorted[10]) / 2.0
}

fn twenty_nights(habit: Habit, has_keys: Bool) -> List<Night> {
  List.filled_by(20, index => played(index + 1, habit, has_keys))
}

fn median_food(nights: [Night]) -> F64 { median(nights.map(it => it.food.eaten)) }

// A loop has to be as tall as a curled star to count.
test "on reefs 1 to 20, following the hints brings mantas, loops and food, and fans still pay" {
  set_time_limit(10m)
  has_keys = each(false, true)
  nights = twenty_nights(:obedient, has_keys)
  expect median(nights.map(it => it.star.clinging.rides.mantas_ridden())) >= 2.0
  expect median(nights.map(it => loop_heights(it.trail.steps).count(tall => tall > 100.0))) >= 4.0
  expect median_food(nights) >= 1.1 * median_food(twenty_nights(:never_rides, has_keys))
  expect median_food(nights) > median_food(twenty_nights(:never_stops, has_keys))
}
