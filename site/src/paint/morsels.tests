import ../rules/arms { Arms, Wish }
import ../sea/pose { Stance }

test "a morsel is drawn sliding from its tip to the disc, with no jump at any fork" {
  var open = Arms(), meal = Food(1)
  for _ in 0..30 { open.flex(List.filled(155, Wish.open)) }
  limbs = pose.limbs(open, Stance { position: Vector {}, angle: 0.0 })
  meal.catch_on(0, 100, 0)

  var last_seen = limbs[100].end
  while carried_points(meal, limbs) is [point] {
    expect point.is_within(3.0, last_seen)
    last_seen = point
    meal.carry_inward()
  }

  expect meal.eaten == 1 and last_seen.length() < pose.disc_radius
}
