import ./grips { Grip }

// Counts some ticks in which a tip holds each of these mantas, and another tip holds a fan.
fn ride(edit so_far: Rides, mantas: [MantaNumber], ticks: Int) {
  var held = Grips()
  expect held.add(Grip { tip: 154, hold: :twig(0, 0) })
  for at, manta in mantas {
    expect held.add(Grip { tip: 75 + at, hold: :spot(manta, at) })
  }

  for _ in 0..ticks { so_far.count_tick(held) }
}

test "a tick counts once for each manta that's held, by however many tips, and not for a fan" {
  var so_far = Rides()
  ride(edit so_far, [], 5)
  expect so_far.mantas_ridden() == 0
  ride(edit so_far, [2, 2, 2], 10)
  ride(edit so_far, [2, 9], 1)
  expect so_far.carried == [0, 0, 11, 0, 0, 0, 0, 0, 0, 1] and so_far.mantas_ridden() == 2
}

test "a manta is tiring after ten seconds and tired after twelve, and the others are still fresh" {
  (ticks, is_tiring, is_tired) =
    each((599, false, false), (600, true, false), (719, true, false), (720, true, true))

  var so_far = Rides()
  ride(edit so_far, [3], ticks)
  expect so_far.is_tiring(3) == is_tiring and so_far.is_tired(3) == is_tired
  expect so_far.ticks_left(3) == 720 - ticks and so_far.ticks_left(4) == 720
}

test "the night's riding is added up first, and then rounded to the nearest second" {
  (first, second, seconds) = each((0, 0, 0), (15, 14, 0), (15, 15, 1), (45, 44, 1), (720, 720, 24))
  var so_far = Rides()
  ride(edit so_far, [0], first)
  ride(edit so_far, [1], second)
  expect so_far.seconds() == seconds
}
