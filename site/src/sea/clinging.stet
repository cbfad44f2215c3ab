// What the star is holding, and the four ways to lose a grip. Every change to its grips goes
// through here, so that each loss numbs the star and no tip holds a tired manta. catching.stet
// finds new grips, lines.stet strains them, and judging.stet puts slips and tears in order.
import ../rules/grips { Grip, Grips, Strain, is_snagged, must_manta_go_first }
import ../rules/rides { MantaNumber, Rides }
import ./aim { Aim }
import ./event { Event }
import ./geometry { Vector }
import ./reef { Reef }

// For this many ticks after it loses a grip, the star catches nothing. Otherwise the next tip would
// take hold at once, and it could never get clear of a fan.
pub const numb_ticks = 36

pub type Clinging {
  pub readonly grips: Grips = Grips(),
  pub readonly rides: Rides = Rides(),
  pub readonly numb_for: Int = 0,
}
  claim 0 <= @numb_for <= numb_ticks
  // No tip ever holds a tired manta.
  claim every grip in @grips.all { not is_on_tired_manta(grip, @rides) }

pub fn Clinging.new() -> Clinging { Clinging {} }

pub fn anchor(grip: Grip, reef: Reef, seconds: F64) -> Vector {
  match grip.hold {
    :twig(fan, twig) => reef.fans[fan].twig_end(twig, seconds)
    :spot(manta, spot) => reef.mantas[manta].spot(spot, seconds)
  }
}

// Returns false if the tip is already holding something, or there's no room for another grip.
pub fn Clinging.add(edit self, grip: Grip) -> Bool {
  proved require not is_on_tired_manta(grip, @rides)

  @grips.add(grip)
}

pub fn Clinging.set_strain(edit self, at: Size, strain: Strain) { @grips.set_strain(at, strain) }

// Lets a tick go by. Numbness wears off, a manta that's held tires, and one whose time is up
// shrugs.
pub fn Clinging.pass_tick(edit self, reef: Reef, seconds: F64) -> Event? {
  claim every manta: MantaNumber {
    @rides.carried[manta]
      == old @rides.carried[manta] + (if (old @grips).is_on(manta) { 1 } else { 0 })
  }

  // A shrug opens every grip on that manta, and no other. It numbs the star, but isn't a tear.
  claim @grips.all == (old @grips.all).filter(grip => not is_on_tired_manta(grip, @rides))
  claim if @grips.all.size < old @grips.all.size {
    result is some(:shrugged(_)) and @numb_for == numb_ticks
  } else {
    result is none and @numb_for == max(old @numb_for - 1, 0)
  }

  @numb_for = max(@numb_for - 1, 0)
  @rides.count_tick(@grips)
  newest = copy try @grips.all.last_where(grip => is_on_tired_manta(grip, @rides))
  @grips.release(grip => is_on_tired_manta(grip, @rides))
  @numb_for = numb_ticks
  :shrugged(anchor(newest, reef, seconds))
}

fn is_on_tired_manta(grip: Grip, so_far: Rides) -> Bool {
  grip.hold is :spot(manta, _) and so_far.is_tired(manta)
}

// Opens the grips that the player is pointing at.
pub fn Clinging.let_go(edit self, aim: Aim, center: Vector, reef: Reef, seconds: F64) {
  claim @grips.all
    == (old @grips.all).filter(grip => not is_pointed_at(grip, aim, center, reef, seconds))

  // That implies this, but without it the proof of `Star.advance` takes half a minute longer.
  claim every grip in @grips.all { (old @grips).has(grip.tip) }

  // Opening a grip numbs the star.
  claim @numb_for == if @grips.all.size < old @grips.all.size { numb_ticks } else { old @numb_for }

  count = @grips.all.size
  @grips.release(grip => is_pointed_at(grip, aim, center, reef, seconds))
  if @grips.all.size < count { @numb_for = numb_ticks }
}

fn is_pointed_at(grip: Grip, aim: Aim, center: Vector, reef: Reef, seconds: F64) -> Bool {
  aim.releases((anchor(grip, reef, seconds) - center).angle())
}

// Slips off any fan that has snagged a ride.
pub fn Clinging.slip(edit self, reef: Reef, seconds: F64) -> Event? {
  claim (result is not none) == (is_snagged(old @grips) and not must_manta_go_first(old @grips))
  claim if result is none { identical(self, old self) }

  // A slip opens every grip on a fan, and no other. It numbs the star, but isn't a tear.
  claim if result is some(event) {
    event is :slipped(_)
      and @grips.all == (old @grips.all).filter(grip => grip.is_on_manta())
      and @numb_for == numb_ticks
  }

  claim identical(@rides, old @rides)

  grip = try @grips.slip()
  @numb_for = numb_ticks
  :slipped(anchor(grip, reef, seconds))
}

// Tears one grip loose, if the pull is too great.
pub fn Clinging.give_way(edit self, reef: Reef, seconds: F64) -> Event? {
  claim (result is none) == (old @grips.pull() <= old @grips.limit())
  claim if result is none { identical(self, old self) } else { @numb_for == numb_ticks }

  // The tear is shown where the most strained grip was, and no other grip is lost.
  claim if result is some(event) {
    any at, torn in old @grips.all {
      identical(event, :torn(anchor(torn, reef, seconds)))
        and @grips.all == (old @grips.all).without(at)
        and (every kept in @grips.all { kept.strain <= torn.strain })
    }
  }

  grip = try @grips.give_way()
  @numb_for = numb_ticks
  :torn(anchor(grip, reef, seconds))
}
