// Where the player is told to point to let go.
import ./geometry { Vector }
import ./night { Night }

// The place, measured from the star. It's the middle of the fan or the manta that's held.
pub fn mark(now: Night) -> Vector? {
  claim (result is none) == (now.star.clinging.grips.is_empty() or not now.is_dark())

  if not now.is_dark() { return none }
  grip = try now.star.clinging.grips.all.first()
  middle = match grip.hold {
    :twig(fan, _) => now.reef.fans[fan].heart()
    :spot(manta, _) => now.reef.mantas[manta].position(now.seconds())
  }

  middle - now.star.position
}
