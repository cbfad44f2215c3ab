// What the star's tips touch, and which of them takes hold.
import ../rules/branches { Tip, branch_count }
import ../rules/grips { Grip, Hold, most_grips }
import ./clinging { Clinging, anchor }
import ./event { Event }
import ./pose { Limb }
import ./reef { Reef }

// A curling tip catches a twig or a spot that's this close.
const catching_reach = 20.0

// Whether to show the player that curling this tip now would catch a manta, or would bring a
// drifting star to a stop.
pub fn is_ready_to_catch(held: Clinging, tip: Tip, limb: Limb, reef: Reef, seconds: F64) -> Bool {
  if held.numb_for > 0 or held.grips.all.size == most_grips or held.grips.has(tip) { return false }
  spot_at(held, limb, reef, seconds) is not none
    or held.grips.is_empty() and twig_at(limb, reef, seconds) is not none
}

// Wraps the first of these tips that's touching a manta round its spot, or else the first that's
// touching a fan round its twig.
pub fn take_hold(
  edit held: Clinging,
  curling: [Tip],
  limbs: [Limb],
  reef: Reef,
  seconds: F64,
) -> Event? {
  require limbs.size == branch_count
  claim if old held.numb_for > 0 { result is none }

  // Otherwise, while there's room for a grip, any free tip that's curling on a twig will do.
  claim if result is none and old held.numb_for == 0 and held.grips.all.size < most_grips {
    every tip in curling {
      held.grips.has(tip) or twig_at(limbs[tip], reef, seconds) is none
    }
  }

  // One that's curling on a manta comes first.
  claim if old held.numb_for == 0 and old held.grips.all.size < most_grips {
    every tip in curling {
      (old held.grips).has(tip)
        or spot_at(old held, limbs[tip], reef, seconds) is none
        or result is some(:gripped(_, :spot(_, _)))
    }
  }

  // A player who curls a tip that's shown as ready is never let down.
  claim every tip in curling {
    if is_ready_to_catch(old held, tip, limbs[tip], reef, seconds) { result is not none }
  }

  // Nor does a tip catch a manta without having been shown as ready.
  claim if result is some(:gripped(_, :spot(_, _))) {
    held.grips.all.last() is some(newest)
      and is_ready_to_catch(old held, newest.tip, limbs[newest.tip], reef, seconds)
  }

  claim if result is none { identical(held, old held) }
  claim if result is some(event) {
    event is :gripped(_, hold)
      and held.grips.all.last() is some(newest)
      and held.grips.all == old held.grips.all + [newest]
      and curling.has(newest.tip)
      and newest.hold == hold
      and (spot_at(old held, limbs[newest.tip], reef, seconds) == hold
        or twig_at(limbs[newest.tip], reef, seconds) == hold)
      and newest.strain == 0
  }

  claim held.numb_for == old held.numb_for

  if held.numb_for > 0 { return none }
  for tip in curling {
    grip = Grip { tip, hold: spot_at(held, limbs[tip], reef, seconds) else continue }
    if held.add(grip) { return :gripped(anchor(grip, reef, seconds), grip.hold) }
  }

  for tip in curling {
    grip = Grip { tip, hold: twig_at(limbs[tip], reef, seconds) else continue }
    if held.add(grip) { return :gripped(anchor(grip, reef, seconds), grip.hold) }
  }

  none
}

// The twig that a tip is touching.
pub fn twig_at(tip: Limb, reef: Reef, seconds: F64) -> Hold? {
  (fan, twig) = try reef.twig_near(tip.end, catching_reach, seconds)
  :twig(fan, twig)
}

// The spot that a tip is touching, on a manta that isn't tired.
fn spot_at(held: Clinging, tip: Limb, reef: Reef, seconds: F64) -> Hold? {
  (manta, spot) = try reef.spot_near(tip.end, catching_reach, seconds)
  if held.rides.is_tired(manta) { none } else { :spot(manta, spot) }
}
