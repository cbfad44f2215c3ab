import ./geometry { at }

test "a trail that doubles back is as long as all of its legs" {
  var trail = Trail(at(0.0, 0.0))
  for position in [at(300.0, 400.0), at(301.0, 400.0), at(-700.0, 400.0)] {
    trail.extend(Step { position, motion: :drifting })
  }

  expect trail.steps.size == 3 and trail.meters() == 3.0 and trail.span() == (-700.0, 300.0)
}

test "a fan counts once, however many tips catch it" {
  var trail = Trail(at(0.0, 0.0))
  trail.land(4, at(1.0, 1.0))
  trail.land(4, at(2.0, 2.0))
  trail.land(6, at(3.0, 3.0))
  expect trail.landings.values() == [at(1.0, 1.0), at(3.0, 3.0)]
}
