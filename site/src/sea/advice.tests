import ./aim { Aim }
import ./autopilot

test "a player is led to a fan, told to feed there, and then told to move on" {
  var now = Night(1), given: List<Advice> = []
  while now.seconds() < 30.0 and given.last() != :move_on {
    _ = now.advance(autopilot.choose_aim(now))
    if not given.has(for_night(now)) { given.push(for_night(now)) }
  }

  expect given[..4] == [:unfurl, :sail, :curl, :feed]
  expect given.last() == :move_on and next_stop(now) == 1
}

test "a star that has sunk is told to climb" {
  var now = Night(1)
  for _ in 0..360 { _ = now.advance(aim.curled) }
  expect for_night(now) == :climb
}

test "a star that's holding on is warned before the surge arrives" {
  var now = Night(1)
  while now.star.clinging.grips.all.size < 4 { _ = now.advance(autopilot.choose_aim(now)) }
  while now.seconds() < 12.0 { _ = now.advance(aim.curled) }
  expect for_night(now) == :brace and tide.strength(now.seconds()) == 1.0
}

test "a star that can't reach what's left of the ribbon isn't told to go on feeding" {
  var now = Night(1)
  while now.seconds() < 8.0 { _ = now.advance(autopilot.choose_aim(now)) }
  while now.seconds() < 29.0 {
    is_calm = tide.mood(now.seconds()) == :calm
    _ = now.advance(if is_calm { Aim { direction: 1.2, width: 0.65 } } else { aim.curled })
  }

  expect not now.star.clinging.grips.is_empty() and next_stop(now) == 0
  expect for_night(now) == :move_on
}
