// The things that happen in a night which the player should see or hear.
import ../rules/branches { Branch }
import ./geometry { Vector }

pub type Event =
  | gripped(at: Vector, fan: Size)
  | torn(at: Vector)
  | snared(at: Vector, branch: Branch)
  | swallowed
