// Plays a fair night by itself, behind the title and in tests. It sails to each tall fan, catches
// hold, feeds until the ribbon is thin, and moves on.
import ../rules/grips { Grip }
import ./aim { Aim }
import ./clinging
import ./geometry { at }
import ./night { Night }
import ./plankton { morsels_per_stretch, ribbon_size }
import ./reef { stretch_count }
import ./tide

pub fn choose_aim(now: Night) -> Aim {
  if now.star.clinging.grips.all.first() is some(grip) { feed(now, grip) } else { sail(now) }
}

fn feed(now: Night, grip: Grip) -> Aim {
  seconds = now.seconds()
  twig = clinging.anchor(grip, now.reef, seconds)
  stretch = next_stretch(now)
  is_at_ribbon = twig.is_within(250.0, now.reef.tall_fan(stretch).heart())
  if not is_at_ribbon {
    return Aim { direction: (twig - now.star.position).angle(), width: 0.7 }
  }

  width = if tide.mood(seconds) == :surging { 0.35 } else { 1.0 }
  Aim { direction: 1.1 * (1.1 * seconds).sin() - 0.2, width }
}

fn sail(now: Night) -> Aim {
  gap = now.reef.tall_fan(next_stretch(now)).heart() + at(90.0, -20.0) - now.star.position
  if gap.length() < 110.0 { return aim.curled }
  Aim { direction: (gap.y - 20.0).atan2(max(gap.x / 4.0, 100.0)), width: 1.0 }
}

// The first stretch whose fan the star hasn't left behind, and whose ribbon is still worth a stop.
fn next_stretch(now: Night) -> Size {
  for stretch in 0..stretch_count {
    is_passed = now.star.position.x > now.reef.tall_fan(stretch).root.x + 420.0
    if is_passed { continue }
    ribbon = now.food.morsels[stretch * morsels_per_stretch..][..ribbon_size]
    if ribbon.count(morsel => morsel is :adrift) > ribbon_size / 4 { return stretch }
  }

  stretch_count - 1
}
