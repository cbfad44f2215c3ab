// How far each branch has unfurled. This keeps the first rule: a branch opens only after its parent
// has opened.
import ./branches { Branch, branch_count, children, parent }

// A branch takes this many ticks to open, or to curl.
pub const fully_open = 6

pub type Openness = Int where 0 <= it <= fully_open

// What a branch is trying to do. A tip that's gripping a sea fan or a manta holds still.
pub type Wish = open | curl | hold

pub type Arms { pub readonly openness: List<Openness> }
  claim @openness.size == branch_count
  // Nothing is ever open, even a little, beyond a branch that isn't fully open.
  claim every branch: Branch { @openness[branch] == 0 or is_parent_open(@openness, branch) }

// A star begins curled into a ball.
pub fn Arms.new() -> Arms { Arms { openness: List.filled(branch_count, 0) } }

// How open a branch is, from 0 to 1.
pub fn Arms.spread(self, branch: Branch) -> F64 { F64(@openness[branch]) / F64(fully_open) }

// Moves each branch one tick toward its wish. Opening runs outward from the disc, and curling runs
// inward from the tips.
pub fn Arms.flex(edit self, wishes: [Wish]) {
  require wishes.size == branch_count

  // A branch opens further only if its parent was already fully open, and stays so.
  claim every branch: Branch {
    if @openness[branch] > old @openness[branch] {
      is_parent_open(old @openness, branch) and is_parent_open(@openness, branch)
    }
  }

  // A branch that wishes to open does, unless its parent isn't open or wishes to curl.
  claim every branch: Branch {
    is_free = is_parent_open(old @openness, branch)
      and (if parent(branch) is some(inner) { wishes[inner] != :curl })
    if wishes[branch] == :open and is_free {
      @openness[branch] == min(old @openness[branch] + 1, fully_open)
    }
  }

  // A branch that wishes to curl does, once the branches that it forks into are wound up tight.
  claim every branch: Branch {
    if wishes[branch] == :curl and is_outermost(old @openness, branch) {
      @openness[branch] == max(old @openness[branch] - 1, 0)
    }
  }

  // Nothing curls out of turn, or moves against its wish.
  claim every branch: Branch {
    if @openness[branch] < old @openness[branch] {
      wishes[branch] == :curl and is_outermost(old @openness, branch)
    }
  }

  claim every branch: Branch {
    if @openness[branch] > old @openness[branch] {
      wishes[branch] == :open and @openness[branch] == old @openness[branch] + 1
    }
  }

  @openness = List.filled_by(branch_count, branch => flexed(@openness, wishes, branch))
}

fn flexed(openness: [Openness], wishes: [Wish], branch: Branch) -> Openness {
  now = openness[branch]
  match wishes[branch] {
    :open if now < fully_open and is_parent_ready(openness, wishes, branch) => now + 1
    :curl if now > 0 and are_children_curled(openness, branch) => now - 1
    else => now
  }
}

// A parent that's about to curl is no place to open from.
fn is_parent_ready(openness: [Openness], wishes: [Wish], branch: Branch) -> Bool {
  inner = parent(branch) else return true
  openness[inner] == fully_open and wishes[inner] != :curl
}

// The disc counts as an open parent.
pub spec fn is_parent_open(openness: [Openness], branch: Branch) -> Bool {
  inner = parent(branch) else return true
  openness[inner] == fully_open
}

// Whether nothing that forks from this branch is open at all.
pub spec fn is_outermost(openness: [Openness], branch: Branch) -> Bool {
  every outer: Branch { parent(outer) != branch or openness[outer] == 0 }
}

fn are_children_curled(openness: [Openness], branch: Branch) -> Bool {
  (left, right) = children(branch) else return true
  openness[left] == 0 and openness[right] == 0
}
