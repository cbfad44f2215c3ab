fn strained(strains: [Int]) -> Grips {
  var grips = Grips()
  for at, strain in strains {
    expect grips.add(Grip { tip: 75 + at, hold: :twig(0, at), strain })
  }

  grips
}

fn tips(grips: Grips) -> List<Int> { grips.all.map(grip => Int(grip.tip)) }

test "grips let go from the most strained down, until the rest can bear the pull" {
  var grips = strained([150, 400, 20, 250])
  expect grips.give_way()?.tip == 76
  expect grips.give_way()?.tip == 78
  expect grips.give_way() is none
  expect tips(grips) == [75, 77]
}

test "a pull that's just at the limit is borne" {
  var grips = strained([199, 1])
  expect grips.give_way() is none
  grips.set_strain(1, 2)
  expect grips.give_way()?.tip == 75
}

test "of two grips that are strained alike, the older lets go" {
  var grips = strained([10, 300, 300])
  expect grips.give_way()?.tip == 76
}

test "a star that holds nothing has nothing to lose" {
  var grips = Grips()
  expect grips.give_way() is none
}

test "a tip takes one grip, and the star takes six" {
  var grips = strained([0, 0, 0, 0, 0])
  expect not grips.add(Grip { tip: 75, hold: :twig(1, 9) })
  expect grips.add(Grip { tip: 100, hold: :twig(1, 9) })
  expect not grips.add(Grip { tip: 101, hold: :twig(1, 9) })
}

test "opening one tip leaves the other grips" {
  var grips = strained([1, 2, 3])
  grips.release(76)
  grips.release(100)
  expect tips(grips) == [75, 77]
}
