// How the star's branches are joined. Each of five arms forks four times, and the branches are
// numbered in rings from the disc outward, clockwise within each ring.

pub const arm_count = 5
pub const ring_count = 5
pub const branch_count = 155

// The outermost ring holds the tips, which are the only branches that don't fork.
pub const first_tip = 75
pub const tip_count = branch_count - first_tip

pub type Branch = Int where 0 <= it < branch_count
pub type Tip = Int where first_tip <= it < branch_count

// The branch that this one forks from, or none if it grows from the disc.
pub fn parent(branch: Branch) -> Branch? {
  claim (result is none) == (branch < arm_count)
  claim if result is some(inner) { ring(inner) == ring(branch) - 1 }

  if branch < arm_count { none } else { (branch - arm_count) / 2 }
}

// The two branches that this one forks into, counterclockwise first, or none if it's a tip.
pub fn children(branch: Branch) -> (Branch, Branch)? {
  claim (result is none) == (branch >= first_tip)
  claim if result is some((left, right)) {
    every other: Branch {
      (parent(other) == branch) == (other == left or other == right)
    }
  }

  if branch >= first_tip { return none }
  (arm_count + 2 * branch, arm_count + 2 * branch + 1)
}

// How many forks lie between this branch and the disc.
pub table ring(branch: Branch) -> Int {
  0..=4   => 0
  5..=14  => 1
  15..=34 => 2
  35..=74 => 3
  else    => 4
}

// The branch's position in its ring, counting clockwise from 0.
pub fn place_in_ring(branch: Branch) -> Int { branch - arm_count * ((1 << ring(branch)) - 1) }

// Which arm the branch is part of, from 0 to 4.
pub fn arm_of(branch: Branch) -> Int { place_in_ring(branch) >> ring(branch) }

// Whether the branch is the counterclockwise one of its fork.
pub fn is_left(branch: Branch) -> Bool { branch >= arm_count and place_in_ring(branch) % 2 == 0 }

// The arm's letter, and then the turn at each fork on the way out, as in "B-LRL".
pub fn name_of(branch: Branch) -> Text {
  inner = parent(branch) else return ["A", "B", "C", "D", "E"][branch]
  name_of(inner)
    + (if ring(branch) == 1 { "-" } else { "" })
    + (if is_left(branch) { "L" } else { "R" })
}
