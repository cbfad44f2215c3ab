// Plays a fair night by itself, behind the title and in tests. It does as the player is advised to.
import ./advice
import ./aim { Aim }
import ./clinging
import ./geometry { at }
import ./night { Night }

pub fn choose_aim(now: Night) -> Aim {
  match advice.for_night(now) {
    :feed => swing(now, 1.0)
    :brace => swing(now, 0.4)
    :move_on => let_go(now)
    else => sail(now)
  }
}

fn swing(now: Night, width: F64) -> Aim {
  Aim { direction: 1.1 * (1.1 * now.seconds()).sin() - 0.2, width }
}

fn let_go(now: Night) -> Aim {
  twig = clinging.anchor(now.star.clinging.grips.all[0], now.reef, now.seconds())
  Aim { direction: (twig - now.star.position).angle(), width: 0.7 }
}

// It curls late, so as to hang from the downstream edge of the fan.
fn sail(now: Night) -> Aim {
  gap = now.reef.tall_fan(advice.next_stop(now)).heart() + at(90.0, -20.0) - now.star.position
  if gap.length() < 110.0 { return aim.curled }
  Aim { direction: (gap.y - 20.0).atan2(max(gap.x / 4.0, 100.0)), width: 1.0 }
}
