// Adds up a night's catch along the arms.
import ./branches { Branch, arm_count, branch_count, children, first_tip }

// For each branch, the morsels that passed along it: its own catch, and all that was caught beyond.
pub fn carried_along(catches: [Int]) -> List<Int> {
  require catches.size == branch_count
  claim result.size == branch_count
  claim every branch: Branch {
    result[branch] == catches[branch] + from_beyond(result, branch)
  }

  // The five trunks carry the whole catch between them, with nothing counted twice.
  claim result[..arm_count].sum() == catches.sum()

  var carried = catches.list(), gathered: Int = first_tip
  while gathered > 0 {
    invariant every branch: Branch {
      carried[branch]
        == catches[branch] + (if branch < gathered { 0 } else { from_beyond(carried, branch) })
    }

    // The whole catch is on the branches whose parents haven't yet gathered from them.
    invariant carried[..arm_count + 2 * gathered].sum() == catches.sum()

    gathered -= 1
    (left, right) = children(gathered) else panic("only tips have no children")
    carried[gathered] += carried[left] + carried[right]
  }

  carried
}

spec fn from_beyond(carried: [Int], branch: Branch) -> Int {
  (left, right) = children(branch) else return 0
  carried[left] + carried[right]
}

test "a morsel is carried by each branch between where it was caught and the mouth" {
  var catches = List.filled(155, 0)
  catches[75] = 1
  catches[76] = 10
  catches[16] = 100
  catches[4] = 1000
  carried = carried_along(catches)
  expect [75, 35, 15, 5, 0].map(branch => carried[branch]) == [1, 11, 11, 111, 111]
  expect carried[..5] == [111, 0, 0, 0, 1000]
}
