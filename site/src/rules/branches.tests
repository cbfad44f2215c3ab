test "each arm has one trunk, and twice as many branches in each ring after it" {
  arm = each(0..5)
  var sizes = [0; 5]
  for branch in 0..branch_count {
    if arm_of(branch) == arm { sizes[ring(branch)] += 1 }
  }

  expect sizes == [1, 2, 4, 8, 16]
}

test "a fork's two branches are on their parent's arm, one to each side" {
  for branch in 0..first_tip {
    (left, right) = children(branch) else panic("only tips have no children")
    expect arm_of(left) == arm_of(branch) and arm_of(right) == arm_of(branch)
    expect is_left(left) and not is_left(right)
  }
}

expect parent(4) is none
expect parent(5) == 0
expect parent(154) == 74

expect [0, 4, 5, 8, 17, 75, 154].map(branch => name_of(branch))
  == ["A", "E", "A-L", "B-R", "A-RL", "A-LLLL", "E-RRRR"]
