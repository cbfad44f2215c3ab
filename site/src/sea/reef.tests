test "a reef's number makes the same reef again, and another number makes another" {
  expect Reef(7).fans == Reef(7).fans
  expect Reef(7).fans != Reef(8).fans
}

test "every fan is under water, and every eddy turns within its own stretch" {
  reef = Reef(each(1, 2, 500, 9999))
  for sea_fan in reef.fans {
    expect sea_fan.twigs.all(twig => sea_fan.root.y + twig.to.y > 0.0)
  }

  for stretch, eddy in reef.eddies {
    along = eddy.center.x - F64(stretch) * stretch_length
    expect eddy_radius <= along <= stretch_length - eddy_radius
  }
}

test "the current runs downstream, except on the far side of an eddy" {
  reef = Reef(3)
  expect reef.flow(at(100.0, 600.0), 0.0).x > 150.0

  eddy = reef.eddies[0]
  expect reef.flow(eddy.center + at(0.0, 150.0 * eddy.turn), 0.0).x < -150.0
  expect reef.flow(eddy.center - at(0.0, 150.0 * eddy.turn), 0.0).x > 150.0
}

test "a twig is found where it's leaning, and open water has none" {
  reef = Reef(3)
  sea_fan = reef.tall_fan(0)
  seconds = each(0.0, 15.0)
  expect sea_fan.twig_near(sea_fan.twig_end(100, seconds), 1.0, seconds) == 100
  expect sea_fan.twig_near(sea_fan.root + at(0.0, 60.0), 20.0, seconds) is none
}

// A link to a reef has to go on opening the same one. These sums pin where its fans and eddies are.
test "reefs 1, 7 and 9999 keep their layout of fans and eddies" {
  (seed, fans, eddies) = each((1, 1089627, -1926), (7, 1087984, 3516), (9999, 1089437, -4529))
  reef = Reef(seed)
  expect reef.fans.sum(it => (it.root.x + it.root.y + it.twigs[200].to.x).to_int_clamped()) == fans
  expect reef.eddies.sum(eddy => (eddy.turn * eddy.center.y).to_int_clamped()) == eddies
}
