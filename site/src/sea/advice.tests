import ./aim { Aim }
import ./aims { open_toward }
import ./autopilot
import ./geometry { ramp }

test "a player is led to a fan, told to feed there, and then told to move on" {
  var now = Night(1), given: List<Advice> = []
  while now.seconds() < 30.0 and given.last() != :move_on {
    _ = now.advance(autopilot.choose_aim(now))
    if not given.has(for_night(now)) { given.push(for_night(now)) }
  }

  expect given[..3] == [:unfurl, :curl, :feed]
  expect given.last() == :move_on and next_stop(now) == 1
  while not now.star.clinging.grips.is_empty() { _ = now.advance(autopilot.choose_aim(now)) }
  expect for_night(now) == :sail
}

test "a star that has sunk is told to climb" {
  var now = Night(1)
  for _ in 0..360 { _ = now.advance(aim.curled) }
  expect for_night(now) == :climb
}

fn hanging_until(seconds: F64, held: Aim) -> Night {
  var now = Night(1)
  while now.seconds() < 8.0 { _ = now.advance(autopilot.choose_aim(now)) }
  while now.seconds() < seconds { _ = now.advance(held) }
  now
}

test "a star that's pulling hard is warned before the surge arrives" {
  var now = hanging_until(10.5, aim.curled)
  while now.seconds() < 11.5 { _ = now.advance(open_toward(-1.0)) }
  expect for_night(now) == :feed

  // A wide swing takes the meter past 70%.
  while now.star.clinging.grips.percent() <= 70 { _ = now.advance(open_toward(1.0)) }

  expect for_night(now) == :brace and tide.strength(now.seconds()) == 1.0
}

test "in a surge, a star is told to curl just when the meter is above 70%" {
  var now = hanging_until(13.0, aim.curled), percents = Set<Int>()
  while not now.star.clinging.grips.is_empty() {
    percent = now.star.clinging.grips.percent()
    expect tide.mood(now.seconds()) != :calm and (for_night(now) == :brace) == (percent > 70)
    percents.add(percent)
    _ = now.advance(Aim { direction: 0.0, width: ramp(13.0, 17.0, now.seconds()) })
  }

  expect percents.has(70) and percents.has(71)
}

test "a star that can't reach what's left of the ribbon isn't told to go on feeding" {
  var now = Night(1)
  while now.seconds() < 8.0 { _ = now.advance(autopilot.choose_aim(now)) }
  while now.seconds() < 29.0 {
    is_calm = tide.mood(now.seconds()) == :calm
    _ = now.advance(if is_calm { Aim { direction: 1.2, width: 0.65 } } else { aim.curled })
  }

  expect not now.star.clinging.grips.is_empty() and next_stop(now) == 0
  expect for_night(now) == :move_on
}

test "a player is led to a manta, told to feed from it, and not sent after a tired one" {
  var now = Night(2), given: List<Advice> = []
  while not now.star.clinging.rides.is_tired(0) and now.is_dark() {
    _ = now.advance(autopilot.choose_aim(now))
    given.push(for_night(now))
    if now.star.clinging.grips.ridden() is none { continue }
    expect for_night(now) == if now.star.clinging.grips.percent() > 70 { :brace } else { :ride }
  }

  expect (given.find(:chase) else 9999) < (given.find(:ride) else 0)
  expect now.is_dark() and manta_ahead(now) is none and for_night(now) != :chase
}

test "a star that hangs from the fan beside a manta is told to let go as the manta comes round" {
  var now = Night(2)
  night.curl_into_fan(edit now, 1)
  while for_night(now) != :hop and now.is_dark() { _ = now.advance(aim.curled) }
  expect not now.star.clinging.grips.is_empty() and now.star.clinging.grips.ridden() is none
  expect now.reef.mantas[0].position(now.seconds() + 2.0).is_within(360.0, now.star.position)
}
