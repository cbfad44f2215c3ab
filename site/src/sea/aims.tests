// The aims that tests steer with.
import math { pi }
import ./aim { Aim }

pub fn open_toward(direction: F64) -> Aim { Aim { direction, width: 1.0 } }

// What holding the Right key asks for.
pub const right_held = open_toward(0.0)

// The nearest that the keys can come to an aim. They have eight directions, and open a side fully.
pub fn by_keys(wanted: Aim) -> Aim {
  if wanted.width == 0.0 { return wanted }
  open_toward((wanted.direction * 4.0 / pi).round() * pi / 4.0)
}
