// The things that happen in a night which the player should see or hear.
import ../rules/branches { Branch }
import ../rules/grips { Hold }
import ./geometry { Vector }

pub type Event =
  | gripped(at: Vector, hold: Hold)
  | torn(at: Vector)
  | slipped(at: Vector)
  | shrugged(at: Vector)
  | snared(at: Vector, branch: Branch)
  | swallowed
