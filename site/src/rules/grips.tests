fn strained(strains: [Int]) -> Grips {
  var grips = Grips()
  for at, strain in strains {
    expect grips.add(Grip { tip: 75 + at, hold: :twig(0, at), strain })
  }

  grips
}

fn tips(grips: Grips) -> List<Int> { grips.all.map(grip => Int(grip.tip)) }

test "grips let go from the most strained down, until the rest can bear the pull" {
  var grips = strained([150, 400, 20, 250])
  expect grips.give_way()?.tip == 76
  expect grips.give_way()?.tip == 78
  expect grips.give_way() is none
  expect tips(grips) == [75, 77]
}

test "a pull that's just at the limit is borne" {
  var grips = strained([199, 1])
  expect grips.give_way() is none
  grips.set_strain(1, 2)
  expect grips.give_way()?.tip == 75
}

test "of two grips that are strained alike, the older lets go" {
  var grips = strained([10, 300, 300])
  expect grips.give_way()?.tip == 76
}

test "a star that holds nothing has nothing to lose" {
  var grips = Grips()
  expect grips.give_way() is none
}

test "a tip takes one grip, and the star takes six" {
  var grips = strained([0, 0, 0, 0, 0])
  expect not grips.add(Grip { tip: 75, hold: :twig(1, 9) })
  expect grips.add(Grip { tip: 100, hold: :twig(1, 9) })
  expect not grips.add(Grip { tip: 101, hold: :twig(1, 9) })
}

test "opening one tip leaves the other grips" {
  var grips = strained([1, 2, 3])
  grips.release(grip => grip.tip == 76)
  grips.release(grip => grip.tip == 100)
  expect tips(grips) == [75, 77]
}

// The grips on the fan have tips from 75 up, and those on the manta from 100 up.
fn snagged(on_fan: [Int], on_manta: [Int]) -> Grips {
  var grips = strained(on_fan)
  for at, strain in on_manta {
    expect grips.add(Grip { tip: 100 + at, hold: :spot(0, at), strain })
  }

  grips
}

test "at 75%, both of the fan's grips slip together, and leave 65% on two grips" {
  var grips = snagged([80, 90], [60, 70])
  expect grips.percent() == 75 and grips.slip()?.tip == 76
  expect tips(grips) == [100, 101] and grips.percent() == 65
}

test "a fan and a manta are both held while the meter reads 70%, and not at 71%" {
  (strain, percent, left) = each((90, 70, 4), (93, 70, 4), (94, 71, 2))
  var grips = snagged([strain, 70], [60, 60])
  expect grips.percent() == percent and (grips.slip() is none) == (left == 4)
  expect grips.all.size == left and grips.has(100) and grips.has(101)
}

test "a fan's grip slips though it's the least strained, and leaves the meter higher" {
  var grips = snagged([60], [75, 81])
  expect grips.percent() == 72 and grips.slip()?.tip == 75
  expect tips(grips) == [100, 101] and grips.percent() == 78
}

test "a star that holds only a fan, or only a manta, or nothing, never slips" {
  three = List.filled(3, each(90, 300))
  for held in [snagged(three, []), snagged([], three), Grips()] {
    var grips = copy held
    expect grips.slip() is none and grips == held
  }
}

test "every fan is slipped, whether it was caught before the manta or after" {
  var grips = snagged([80], [80])
  expect grips.add(Grip { tip: 76, hold: :twig(1, 0), strain: 80 })
  expect grips.add(Grip { tip: 101, hold: :spot(0, 1), strain: 80 })
  expect grips.slip() is not none and tips(grips) == [100, 101]
}

test "under too great a pull, nothing slips ahead of a more strained grip on the manta" {
  (on_fan, on_manta, slips) =
    each((151, 150, true), (150, 150, true), (149, 150, false), (50, 150, true), (51, 150, false))

  var grips = snagged([on_fan], [on_manta])
  expect (grips.slip() is not none) == slips and grips.has(75) == not slips and grips.has(100)
}
