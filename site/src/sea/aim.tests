import math { pi }
import ./geometry { at }

fn numbers(from: Int, to: Int) -> List<Int> { List.filled_by(to - from, i => from + i) }

fn open_tips(wishes: [Wish]) -> List<Int> { numbers(75, 155).filter(tip => wishes[tip] == :open) }

test "the half that faces a far pointer opens, however the star has turned" {
  below = toward(at(0.0, 400.0))
  expect open_tips(below.wishes(0.0, Grips())) == numbers(75, 115)
  expect open_tips(below.wishes(pi, Grips())) == numbers(115, 155)
  expect below.wishes(0.0, Grips())[..5] == [:open, :open, :open, :curl, :curl]
}

test "a nearer pointer opens less, and one on the star opens nothing" {
  expect open_tips(toward(at(0.0, 95.0)).wishes(0.0, Grips())) == numbers(85, 105)
  expect toward(at(0.0, 10.0)).wishes(0.0, Grips()).all(wish => wish == :curl)
  expect toward(at(0.0, 0.0)).wishes(0.0, Grips()).all(wish => wish == :curl)
}
