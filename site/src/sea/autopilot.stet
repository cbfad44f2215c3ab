// Plays a fair night by itself, behind the title and in tests. It does as the player is advised to.
import ./advice { Advice }
import ./aim { Aim }
import ./clinging
import ./geometry { Vector, at }
import ./night { Night }
import ./release

pub fn choose_aim(now: Night) -> Aim { follow(advice.for_night(now), now) }

// Advice that stays on show can outlast what it was about, so this also looks at what the star is
// holding.
pub fn follow(advised: Advice, now: Night) -> Aim {
  grips = now.star.clinging.grips
  if grips.is_empty() {
    return if advised is :chase | :hop | :ride { chase(now) } else { sail(now) }
  }

  is_riding = grips.ridden() is not none
  if advised is :move_on | :hop and not is_riding { return let_go(now) }

  // It goes on curling until it has a good hold, and has caught up with any manta.
  if advised is :curl | :chase and grips.all.size < 5 { return aim.curled }
  if grips.ridden() is some(manta) {
    pace = now.reef.mantas[manta].velocity(now.seconds())
    if not now.star.velocity.is_within(170.0, pace) { return aim.curled }
  }

  width = if advised == :brace { 0.4 } else { 1.0 }
  if is_riding { open_away(now, width) } else { swing(now, width) }
}

fn swing(now: Night, width: F64) -> Aim {
  Aim { direction: 1.1 * (1.1 * now.seconds()).sin() - 0.2, width }
}

fn let_go(now: Night) -> Aim { release.mark(now).map(aim.toward) else aim.curled }

fn open_away(now: Night, width: F64) -> Aim {
  Aim { direction: (-toward_grip(now)).angle(), width }
}

fn toward_grip(now: Night) -> Vector {
  clinging.anchor(now.star.clinging.grips.all[0], now.reef, now.seconds()) - now.star.position
}

// It opens toward the manta, and curls when a good many tips are over it.
fn chase(now: Night) -> Aim {
  number = advice.manta_ahead(now) else return sail(now)
  ray = now.reef.mantas[number]
  gap = ray.position(now.seconds()) - now.star.position
  if gap.length() < 250.0 and now.star.ready_tips(now.reef, now.seconds()).size >= 5 {
    return aim.curled
  }

  lead = min(gap.length() / 400.0, 1.5)
  Aim { direction: (ray.position(now.seconds() + lead) - now.star.position).angle(), width: 1.0 }
}

// It curls late, so as to hang from the downstream edge of the fan.
fn sail(now: Night) -> Aim {
  gap = now.reef.tall_fan(advice.next_stop(now)).heart() + at(90.0, -20.0) - now.star.position
  if gap.length() < 110.0 { return aim.curled }
  Aim { direction: (gap.y - 20.0).atan2(max(gap.x / 4.0, 100.0)), width: 1.0 }
}
