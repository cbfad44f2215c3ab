import math { pi }
import ./aims { open_toward, right_held }

// Lets go of a star in clear water, well upstream of the first eddy.
fn after(seconds: Int, aim: Aim) -> Star {
  reef = Reef(1)
  var star = Star(at(-3000.0, 600.0))
  for _ in 0..seconds * 60 { _ = star.advance(aim, reef, 0.0) }
  star
}

test "a curled star drops" {
  star = after(3, Aim {})
  expect star.position.y > 900.0 and star.spin == 0.0
}

test "a star that opens downstream sails twice as fast as a ball, and hardly sinks" {
  star = after(3, right_held)
  expect star.velocity.x > 2.0 * after(3, Aim {}).velocity.x
  expect star.velocity.y.abs() < 50.0
}

test "opening upward climbs and spins clockwise, and opening downward does the opposite" {
  rising = after(3, open_toward(-pi / 2.0))
  expect rising.position.y < 500.0 and rising.spin > 0.8

  diving = after(3, open_toward(pi / 2.0))
  expect diving.position.y > 900.0 and diving.spin < -0.8
}

test "opening upstream slows the star, but can't hold it still" {
  expect 50.0 < after(3, open_toward(pi)).velocity.x < 130.0
}

test "a ball rolls along the seabed, and the surface stops a climb" {
  ball = after(15, Aim {})
  expect (Reef(1).floor(ball.position.x) - ball.position.y).is_near(30.0, 2.0)
  expect ball.velocity.x > 20.0 and ball.spin > 0.5
  expect after(12, open_toward(-pi / 2.0)).position.y == 30.0
}

// The third eddy is the first that no manta swims past, for the spinning tips to catch.
test "an eddy carries an open star right round, and then lets it go" {
  sea = Reef(each(1, 2, 3))
  eddy = sea.eddies[2]
  var star = Star(eddy.center - at(150.0, 0.0)), turned = 0.0
  for tick in 0..12 * 60 {
    was_at = star.position - eddy.center
    aim = if tick < 6 * 60 { open_toward((-was_at).angle()) } else { right_held }
    _ = star.advance(aim, sea, F64(tick) / 60.0)
    now_at = star.position - eddy.center
    turned += was_at.cross(now_at).atan2(was_at.dot(now_at))
  }

  expect turned * eddy.turn > 2.0 * pi and star.position.x > eddy.center.x + 200.0
}

// Replaces what the star holds, and winds up every tip that's left free. Only a module's own tests
// may write its fields, so night.tests does that through here.
pub fn set_clinging(edit body: Star, held: Clinging) {
  body.clinging = held
  for _ in 0..30 { _ = body.move_arms(aim.curled) }
}
