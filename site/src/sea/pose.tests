import ../rules/arms { Wish }
import ./geometry { at }

fn opened(ticks: Int) -> Arms {
  var arms = Arms()
  for _ in 0..ticks { arms.flex(List.filled(branch_count, Wish.open)) }
  arms
}

test "every branch starts where its parent ends, and stays within the star's reach" {
  stance = Stance { position: at(50.0, 70.0), angle: 2.0, stream: at(300.0, 0.0), seconds: 4.0 }
  found = limbs(opened(each(0, 9, 20, 30)), stance)
  for branch, it in found {
    expect it.end.is_within(reach, stance.position)
    if parent(branch) is some(inner) { expect it.start == found[inner].end }
  }
}

test "open tips reach over twice as far as a curled star does" {
  stance = Stance { position: Vector {}, angle: 0.0 }
  expect limbs(opened(0), stance).all(it => it.end.length() < 55.0)
  expect limbs(opened(30), stance)[75..].all(it => it.end.length() > 110.0)
}

test "pinned tips land on their points, with every branch still joined and other arms unmoved" {
  free = limbs(opened(30), Stance { position: Vector {}, angle: 0.0 })
  var pinned = copy free
  pin(edit pinned, [(75, at(170.0, 0.0)), (78, at(120.0, 60.0))])
  expect pinned[75].end.is_within(1e-9, at(170.0, 0.0))
  expect pinned[78].end.is_within(1e-9, at(120.0, 60.0))
  expect pinned[154] == free[154]
  for branch, it in pinned {
    if parent(branch) is some(inner) { expect it.start == pinned[inner].end }
  }
}
