import ../rules/arms { Wish }
import ./geometry { at }

fn opened(ticks: Int) -> Arms {
  var arms = Arms()
  for _ in 0..ticks { arms.flex(List.filled(branch_count, Wish.open)) }
  arms
}

test "every branch starts where its parent ends, and stays within the star's reach" {
  stance = Stance { position: at(50.0, 70.0), angle: 2.0, stream: at(300.0, 0.0), seconds: 4.0 }
  found = limbs(opened(each(0, 9, 20, 30)), stance)
  for branch, it in found {
    expect it.end.is_within(reach, stance.position)
    if parent(branch) is some(inner) { expect it.start == found[inner].end }
  }
}

test "open tips reach over twice as far as a curled star does" {
  stance = Stance { position: Vector {}, angle: 0.0 }
  expect limbs(opened(0), stance).all(it => it.end.length() < 55.0)
  expect limbs(opened(30), stance)[75..].all(it => it.end.length() > 110.0)
}
