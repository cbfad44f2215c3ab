// What a player would do well to do next.
import ../rules/rides { MantaNumber, manta_count }
import ../rules/ticks { ticks_per_second }
import ./geometry { at }
import ./night { Night }
import ./plankton { morsels_per_stretch, ribbon_size }
import ./reef { stretch_count }
import ./tide

// Curling costs food, so it's only worth it when the pull meter is above this.
const worrying_percent = 70

pub type Advice =
  | unfurl
  | climb
  | sail
  | whirl
  | curl
  | feed
  | brace
  | move_on
  | chase
  | ride
  | hop
  | rest

pub fn for_night(now: Night) -> Advice {
  spec held = now.star.clinging.grips
  claim if result == :brace { 100 * held.pull() > 70 * held.limit() }
  claim (result == :rest) == not now.is_dark()

  if not now.is_dark() { return :rest }
  position = now.star.position
  stop = next_stop(now)
  is_strained = now.star.clinging.grips.percent() > worrying_percent
  if now.star.clinging.grips.ridden() is not none {
    return if is_strained { :brace } else { :ride }
  }

  if now.star.clinging.grips.all.first() is some(grip) {
    if is_manta_coming(now) { return :hop }
    is_hungry = now.hungry_ticks > 3 * ticks_per_second
    is_at_stop = grip.hold is :twig(fan, _) and fan == reef.tall_fan_number(stop)
    if is_hungry or not is_at_stop { return :move_on }
    return if is_strained and tide.mood(now.seconds()) != :calm { :brace } else { :feed }
  }

  if manta_ahead(now) is not none { return :chase }
  if now.reef.eddy_near(position).center.is_within(220.0, position) { return :whirl }
  heart = now.reef.tall_fan(stop).heart()
  if position.is_within(380.0, heart) { return :curl }
  if position.y > now.reef.floor(position.x) - 70.0 { return :climb }
  if now.seconds() < 4.0 { return :unfurl }

  // Any other hint that began this close to the fan would still be on show when the star got there.
  if position.is_within(700.0, heart) { :curl } else { :sail }
}

// A manta that's worth a ride, and whose circuit the star is nearing or hasn't yet left behind.
pub fn manta_ahead(now: Night) -> MantaNumber? {
  for number in 0..manta_count {
    past = now.star.position.x - now.reef.mantas[number].center.x
    if -800.0 < past < 450.0 and not now.star.clinging.rides.is_tiring(number) { return number }
  }

  none
}

// Whether a star that let go soon would be in the way of that manta, once it could catch again.
fn is_manta_coming(now: Night) -> Bool {
  number = manta_ahead(now) else return false
  later = now.reef.mantas[number].position(now.seconds() + 2.0)
  later.is_within(240.0, now.star.position + at(120.0, 0.0))
}

// The first stretch whose fan the star hasn't left behind, and whose ribbon is still worth a stop.
pub fn next_stop(now: Night) -> Size {
  for stretch in 0..stretch_count {
    is_passed = now.star.position.x > now.reef.tall_fan(stretch).root.x + 420.0
    if is_passed { continue }
    ribbon = now.food.morsels[stretch * morsels_per_stretch..][..ribbon_size]
    if ribbon.count(morsel => morsel is :adrift) > ribbon_size / 2 { return stretch }
  }

  stretch_count - 1
}
