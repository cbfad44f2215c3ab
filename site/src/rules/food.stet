// Where each of the night's morsels is. This keeps the third rule: food moves inward one fork at a
// time, and each morsel is counted exactly once.
import ./branches { Branch, branch_count, parent, ring }

// A morsel takes this many ticks to travel the length of a branch.
pub const ticks_per_branch = 24

pub type Progress = Int where 0 <= it < ticks_per_branch

pub type Morsel = adrift | carried(branch: Branch, progress: Progress) | eaten

pub type Food {
  // A morsel's number is its position here, so it can't be in two places.
  pub readonly morsels: List<Morsel>,
  // How many morsels each branch has taken from the water.
  pub readonly catches: List<Int>,
  pub readonly eaten: Int = 0,
}
  claim @catches.size == branch_count
  claim @eaten == @morsels.count(morsel => morsel is :eaten)
  // Every morsel that was caught is either still on an arm, or eaten.
  claim @catches.sum() == @morsels.count(morsel => morsel is :carried(_, _)) + @eaten

pub fn Food.new(count: Size) -> Food {
  claim result.morsels.size == count and result.morsels.all(morsel => morsel is :adrift)
  claim result.catches.all(caught => caught == 0)

  Food { morsels: List.filled(count, Morsel.adrift), catches: List.filled(branch_count, 0) }
}

pub fn Food.is_adrift(self, morsel: Size) -> Bool { @morsels[morsel] is :adrift }

// Sticks a morsel to a branch, and credits that branch with it. A morsel can only be caught once.
pub fn Food.catch_on(edit self, morsel: Size, branch: Branch, progress: Progress) {
  require morsel < @morsels.size
  spec was_adrift = old @morsels[morsel] is :adrift
  claim if not was_adrift { identical(self, old self) }
  claim if was_adrift { @morsels[morsel] == :carried(branch, progress) }
  claim @morsels.size == old @morsels.size
  claim every other in 0..@morsels.size {
    other == morsel or @morsels[other] == old @morsels[other]
  }

  claim every other: Branch {
    @catches[other] == old @catches[other] + (if was_adrift and other == branch { 1 } else { 0 })
  }

  if not @is_adrift(morsel) { return }
  @morsels[morsel] = :carried(branch, progress)
  @catches[branch] += 1
}

// Moves every morsel on the arms one tick closer to the mouth.
pub fn Food.carry_inward(edit self) {
  claim @morsels.size == old @morsels.size
  claim every at in 0..@morsels.size { is_one_step(old @morsels[at], @morsels[at]) }
  claim every at in 0..@morsels.size {
    steps_left(@morsels[at]) == max(steps_left(old @morsels[at]) - 1, 0)
  }

  claim @catches == old @catches

  for at in 0..@morsels.size {
    :carried(branch, progress) = @morsels[at] else continue
    if progress + 1 < ticks_per_branch {
      @morsels[at] = :carried(branch, progress + 1)
    } else if parent(branch) is some(inner) {
      @morsels[at] = :carried(inner, 0)
    } else {
      @morsels[at] = :eaten
      @eaten += 1
    }
  }
}

// A morsel on an arm never stalls, turns back or skips a fork, and is only eaten from a trunk.
pub spec fn is_one_step(was: Morsel, now: Morsel) -> Bool {
  :carried(branch, progress) = was else return now == was
  is_at_fork = progress == ticks_per_branch - 1
  match now {
    :adrift => false
    :carried(next, along) if is_at_fork => parent(branch) == next and along == 0
    :carried(next, along) => next == branch and along == progress + 1
    :eaten => is_at_fork and parent(branch) is none
  }
}

// How many more steps a morsel has to be carried before it's eaten.
pub spec fn steps_left(morsel: Morsel) -> Int {
  :carried(branch, progress) = morsel else return 0
  (ring(branch) + 1) * ticks_per_branch - progress
}
