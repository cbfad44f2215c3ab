import ./reef { Reef, Seed }

// The corners of a manta: its wingtips, its horns and the end of its tail.
const corners = [
  at(-34.0, -150.0), at(-34.0, 150.0), at(104.0, -30.0), at(104.0, 30.0), at(-176.0, 0.0),
]

fn lap(ray: Manta) -> List<Vector> {
  List.filled_by(100, step => ray.position(ray.lap_seconds * F64(step) / 100.0))
}

// Whether each manta's middle passes within a wing's length of its fan's twigs.
fn do_all_pass_their_fans(sea: Reef) -> Bool {
  List.filled_by(10, number => number).all(number => {
    sea_fan = sea.tall_fan(3 * number + 1)
    lap(sea.mantas[number]).any(point => sea_fan.twig_near(point, 150.0, 0.0) is not none)
  })
}

// One of this reef's circuits is wide and round, with the fan in the very middle.
expect do_all_pass_their_fans(Reef(4727))

test "a reef has a manta by every third tall fan, and the first is before the third fan" (
  seed: Seed,
) {
  sea = Reef(seed)
  expect sea.mantas.size == 10 and do_all_pass_their_fans(sea)

  expect lap(sea.mantas[0]).all(point => point.x + reach < sea.tall_fan(2).root.x)
}

test "no part of a manta ever leaves the water or enters the seabed" (seed: Seed, number: u8) {
  sea = Reef(seed)
  for tenth in 0..=940 {
    posture = sea.mantas[number % 10].posture(F64(tenth) / 10.0)
    for corner in corners {
      point = posture.place(corner)
      expect point.is_within(reach, posture.position) and 20.0 < point.y < sea.floor(point.x)
    }
  }
}

test "a manta swims head first, without a jump, and comes round to where it was" (seed: Seed) {
  for ray in Reef(seed).mantas {
    for tenth in 0..120 {
      seconds = F64(tenth) / 10.0
      move = ray.position(seconds + 0.01) - ray.position(seconds)
      expect 0.5 < move.length() < 3.5 and move.unit().dot(ray.posture(seconds).forward) > 0.98
      expect ray.position(seconds + ray.lap_seconds).is_within(0.001, ray.position(seconds))
    }
  }
}

test "circuits vary in size, shape and direction" {
  rays = Reef(each(1..=20)).mantas
  expect rays.any(ray => ray.turn > 0.0) and rays.any(ray => ray.turn < 0.0)
  expect rays.any(ray => rays.any(other => ray.radius.y > other.radius.y + 20.0))
  expect rays.any(ray => rays.any(other => ray.lean > other.lean + 0.15))
}
