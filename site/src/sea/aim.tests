import math { pi }
import ../rules/arms { Arms }
import ../rules/branches { is_left }
import ./geometry { at }
import ./pose { Stance }

fn numbers(from: Int, to: Int) -> List<Int> { List.filled_by(to - from, i => from + i) }

fn open_tips(wishes: [Wish]) -> List<Int> { numbers(75, 155).filter(tip => wishes[tip] == :open) }

test "the half that faces a far pointer opens, however the star has turned" {
  below = toward(at(0.0, 400.0))
  expect open_tips(below.wishes(0.0, Grips())) == numbers(75, 115)
  expect open_tips(below.wishes(pi, Grips())) == numbers(115, 155)
  expect below.wishes(0.0, Grips())[..5] == [:open, :open, :open, :curl, :curl]
}

test "a nearer pointer opens less, and one on the star opens nothing" {
  expect open_tips(toward(at(0.0, 95.0)).wishes(0.0, Grips())) == numbers(85, 105)
  expect toward(at(0.0, 10.0)).wishes(0.0, Grips()).all(wish => wish == :curl)
  expect toward(at(0.0, 0.0)).wishes(0.0, Grips()).all(wish => wish == :curl)
}

// The turn is in 256ths of a circle.
test "the tips that open really lie toward the pointer, and in their order round the star" (
  x: i8,
  y: i8,
  turn: u8,
) {
  pointer = at(F64(x), F64(y) + 0.5).unit() * 400.0
  stance = Stance { position: at(0.0, 0.0), angle: F64(turn) * pi / 128.0 }
  wishes = toward(pointer).wishes(stance.angle, Grips())
  var arms = Arms()
  for _ in 0..30 { arms.flex(wishes) }

  // Arms sway by up to 20 degrees, which cancels out between two moments half a sway apart.
  limbs = pose.limbs(arms, stance)
  swayed = pose.limbs(arms, Stance { ..stance, seconds: pi / 1.9 })

  opened = numbers(75, 155).filter(tip => arms.openness[tip] == 6)
  expect 39 <= opened.size <= 40
  for tip in opened {
    // Branches differ in length, so a tip at the edge of the open half can be 6 degrees beyond it.
    expect (limbs[tip].end + swayed[tip].end).unit().dot(pointer.unit()) > -0.1
    if is_left(tip) and opened.has(tip + 1) {
      expect limbs[tip].end.cross(limbs[tip + 1].end) > 0.0
    }
  }
}
