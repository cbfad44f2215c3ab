// One branch from each ring, from the first arm's trunk to its first tip.
const path: List<Branch> = [0, 5, 15, 35, 75]

fn flex_all(edit arms: Arms, wish: Wish, ticks: Int) {
  for _ in 0..ticks { arms.flex(List.filled(branch_count, wish)) }
}

fn along_path(arms: Arms) -> List<Int> { path.map(branch => Int(arms.openness[branch])) }

test "an arm opens from its trunk outward, and curls from its tips inward" {
  var arms = Arms()
  flex_all(edit arms, :open, 6)
  expect along_path(arms) == [6, 0, 0, 0, 0]
  flex_all(edit arms, :open, 8)
  expect along_path(arms) == [6, 6, 2, 0, 0]
  flex_all(edit arms, :open, 16)
  expect along_path(arms) == [6, 6, 6, 6, 6]
  flex_all(edit arms, :curl, 8)
  expect along_path(arms) == [6, 6, 6, 4, 0]
  flex_all(edit arms, :curl, 22)
  expect along_path(arms) == [0, 0, 0, 0, 0]
}

test "a tip can't open while its trunk stays curled" {
  var arms = Arms(), wishes = List.filled(branch_count, Wish.open)
  wishes[0] = :curl
  for _ in 0..60 { arms.flex(wishes) }
  expect along_path(arms) == [0, 0, 0, 0, 0]
  expect arms.openness[154] == 6
}

test "a tip that holds keeps its own line open, and lets every other branch curl" {
  var arms = Arms(), wishes = List.filled(branch_count, Wish.curl)
  flex_all(edit arms, :open, 30)
  wishes[75] = :hold
  for _ in 0..60 { arms.flex(wishes) }
  expect along_path(arms) == [6, 6, 6, 6, 6]
  expect arms.openness.count(it => it > 0) == 5
}
