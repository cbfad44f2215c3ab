fn carry(edit food: Food, ticks: Int) {
  for _ in 0..ticks { food.carry_inward() }
}

test "a morsel caught at a tip visits each fork on its way to the mouth" {
  var food = Food(1)
  food.catch_on(0, 154, 0)
  for branch in [74, 34, 14, 4] {
    carry(edit food, 24)
    expect food.morsels == [:carried(branch, 0)] and food.eaten == 0
  }

  carry(edit food, 24)
  expect food.morsels == [:eaten] and food.eaten == 1
}

test "a morsel that's been caught can't be caught again, before or after it's eaten" {
  var food = Food(2)
  food.catch_on(1, 3, 20)
  food.catch_on(1, 80, 0)
  carry(edit food, 100)
  food.catch_on(1, 90, 0)
  carry(edit food, 200)
  expect food.morsels == [:adrift, :eaten] and food.eaten == 1
  expect food.catches[3] == 1 and food.catches.sum() == 1
}

type FewMorsels = Int where 0 <= it < 4
type Step = touch(morsel: FewMorsels, branch: Branch) | wait(ticks: u8)

test "each morsel is eaten on time, and credited to the first branch that it touched" (
  steps: List<Step>,
) {
  var food = Food(4), now = 0, due = Map<Int, Int>(), catches = List.filled(155, 0)
  for step in steps {
    match step {
      :touch(morsel, branch) => {
        food.catch_on(morsel, branch, 0)
        if due.has(morsel) { continue }
        due[morsel] = now + 24 * (ring(branch) + 1)
        catches[branch] += 1
      }
      :wait(ticks) => {
        carry(edit food, ticks)
        now += ticks
      }
    }

    expect food.eaten == due.count((_, tick) => tick <= now)
    expect food.catches == catches
  }
}
