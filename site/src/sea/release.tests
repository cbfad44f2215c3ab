import math { tau }
import random
import ./aim { Aim }
import ./aims { by_keys, right_held }
import ./autopilot
import ./reef { Seed }

// A sloppy pointer lands a fifth of the way to the star, or as far off in any other direction.
type Steering = pointer | sloppy_pointer | keys

fn aim_at(place: Vector, steering: Steering, ticks: Int) -> Aim {
  match steering {
    :pointer => aim.toward(place)
    :sloppy_pointer => aim.toward(place + heading(F64(ticks)) * (place.length() / 5.0))
    :keys => by_keys(aim.toward(place))
  }
}

// The player looks at the mark once in every `reaction` ticks.
fn is_freed_in_a_second(start: Night, steering: Steering, reaction: Int) -> Bool {
  var now = copy start
  for _ in 0..60 / reaction {
    chosen = aim_at(mark(now) else return false, steering, now.ticks)
    for _ in 0..reaction {
      _ = now.advance(chosen)
      if now.star.clinging.grips.is_empty() { return true }
    }
  }

  false
}

// Plays a night, on a third of reefs by the hints, on a third with Right held, and on the rest at
// random.
fn each_third_of_a_second(seed: Seed, look: fn(Night)) {
  var now = Night(seed), rng = random.new(seed), held = right_held
  while now.seconds_left() > 1 {
    if seed % 3 == 2 and now.ticks % 40 == 0 {
      held = Aim { direction: tau * rng.float(), width: F64(rng.below(3)) / 2.0 }
    }

    _ = now.advance(if seed % 3 == 0 { autopilot.choose_aim(now) } else { held })
    if now.ticks % 20 == 0 { look(now) }
  }
}

test "wherever the star has caught hold, pointing at the mark frees it within a second" {
  set_time_limit(5m)
  var on_fan = 0, on_manta = 0, on_both = 0, stuck = List<Text>()
  for seed in 1..=18 {
    each_third_of_a_second(seed, now => {
      held = now.star.clinging.grips
      expect (mark(now) is none) == held.is_empty()
      if held.is_empty() { return }
      spots = held.all.count(grip => grip.is_on_manta())
      if spots == 0 {
        on_fan += 1
      } else if spots == held.all.size {
        on_manta += 1
      } else {
        on_both += 1
      }

      for steering in Steering.all {
        for reaction in [1, 15] {
          if is_freed_in_a_second(now, steering, reaction) { continue }
          stuck.push("reef {seed} at tick {now.ticks}, by {steering.name} every {reaction} ticks")
        }
      }
    })
  }

  expect stuck == []
  expect on_fan > 500 and on_manta > 200 and on_both > 50
}

fn hold(edit now: Night, ticks: Int, held: Aim) {
  for _ in 0..ticks { _ = now.advance(held) }
}

// The aim stays where it was once the mark has gone.
fn keep_on_mark_for_a_second(edit now: Night, steering: Steering) {
  var held = aim.curled
  for _ in 0..60 {
    if mark(now) is some(place) { held = aim_at(place, steering, now.ticks) }
    _ = now.advance(held)
  }
}

test "from the upstream edge of reef 31's first fan, the mark frees the star with nothing torn" {
  var now = Night(31)
  hold(edit now, 4 * 60, right_held)
  hold(edit now, 2 * 60, aim.curled)
  expect mark(now) is not none and now.star.position.x < now.reef.tall_fan(0).heart().x
  steering = each(Steering.pointer, :keys)
  keep_on_mark_for_a_second(edit now, steering)
  expect now.star.clinging.grips.is_empty() and now.trail.tears.is_empty() and mark(now) is none

  // It drifts through the fan with its arms open, and lets go of whatever they catch on the way.
  for _ in 0..5 { keep_on_mark_for_a_second(edit now, steering) }
  expect now.star.position.x > now.reef.tall_fan(0).heart().x + 300.0
}

test "on reef 38, the mark ends a ride that has six seconds left, and the manta isn't tired" {
  var now = Night(38)
  while now.star.clinging.rides.ticks_left(0) > 6 * 60 { hold(edit now, 1, right_held) }

  keep_on_mark_for_a_second(edit now, :pointer)
  expect now.star.clinging.grips.is_empty() and now.star.clinging.rides.ticks_left(0) > 5 * 60
}

test "the mark goes at sunrise, though the star hangs on" {
  var now = Night(31)
  hold(edit now, 4 * 60, right_held)
  hold(edit now, 86 * 60 - 1, aim.curled)
  expect mark(now) is not none
  hold(edit now, 1, aim.curled)
  expect mark(now) is none and not now.star.clinging.grips.is_empty()
}
