// The tips that are holding on to sea fans and mantas. This keeps the second rule: when the pull is
// too great, the most strained grip lets go first.
import ./branches { Tip }
import ./rides { MantaNumber }

pub const most_grips = 6

// The pull that one grip adds to what the star can bear.
pub const grip_strength = 100

// A rider slips off a fan when the pull meter is above this.
const slipping_percent = 70

// Strains are whole numbers so that any two can be compared, which isn't so of floats.
pub type Strain = Int where 0 <= it <= 1_000_000

// What a tip is wrapped round, by the numbers of a fan and its twig, or of a manta and its spot.
pub type Hold = twig(fan: Size, twig: Size) | spot(manta: MantaNumber, spot: Size)

pub data Grip { tip: Tip, hold: Hold, strain: Strain = 0 }

pub fn Grip.is_on_fan(self) -> Bool { @hold is :twig(_, _) }

pub fn Grip.is_on_manta(self) -> Bool {
  // This checks `is_on_fan` too, so other claims can rely on both.
  claim result == (@hold is :spot(_, _))

  not @is_on_fan()
}

// The grips are kept from oldest to newest.
pub type Grips { pub readonly all: List<Grip> = [] }
  claim @all.size <= most_grips
  // No tip holds two things at once.
  claim every later in 0..@all.size {
    every earlier in 0..later { @all[earlier].tip != @all[later].tip }
  }

pub fn Grips.new() -> Grips { Grips {} }

pub fn Grips.is_empty(self) -> Bool { @all.is_empty() }

pub fn Grips.has(self, tip: Tip) -> Bool {
  claim result == (any at in 0..@all.size { @all[at].tip == tip })

  @all.any(grip => grip.tip == tip)
}

pub fn Grips.is_on(self, manta: MantaNumber) -> Bool {
  claim result == (any at in 0..@all.size { @all[at].hold is :spot(held, _) and held == manta })

  @all.any(grip => grip.hold is :spot(held, _) and held == manta)
}

// The number of a manta that's being held, if any is.
pub fn Grips.ridden(self) -> MantaNumber? {
  claim if result is some(manta) { @is_on(manta) }
  claim if result is none {
    every manta: MantaNumber { not @is_on(manta) }
  }

  for grip in @all {
    if grip.hold is :spot(manta, _) { return manta }
  }

  none
}

// The pull on all of the grips together.
pub fn Grips.pull(self) -> Int { @all.sum(grip => Int(grip.strain)) }

// The most pull that the grips can bear together.
pub fn Grips.limit(self) -> Int { @all.size * grip_strength }

// The pull as a share of that limit, which is what the player's meter shows.
pub fn Grips.percent(self) -> Int {
  if @is_empty() { 0 } else { 100 * @pull() / @limit() }
}

// Returns false if the tip is already holding something, or the star has all the grips it can keep.
pub fn Grips.add(edit self, grip: Grip) -> Bool {
  claim result == (old @all.size < most_grips and not old @has(grip.tip))
  claim @all == if result { old @all + [grip] } else { old @all }

  if @all.size >= most_grips or @has(grip.tip) { return false }
  @all.push(grip)
  true
}

pub fn Grips.set_strain(edit self, at: Size, strain: Strain) {
  require at < @all.size
  claim @all.size == old @all.size and @all[at] == Grip { ..old @all[at], strain }
  claim every other in 0..@all.size { other == at or @all[other] == old @all[other] }

  @all[at].strain = strain
}

// Opens the grips that are chosen.
pub fn Grips.release(edit self, is_chosen: fn(Grip) -> Bool) {
  // No grip is added or changed, and the rest stay in order of age.
  claim @all == (old @all).filter(grip => not is_chosen(grip))

  @all.retain(grip => not is_chosen(grip))
}

// If a fan has snagged a ride, this slips every grip on a fan, and returns the most strained one.
pub fn Grips.slip(edit self) -> Grip? {
  claim (result is not none) == (is_snagged(old self) and not must_manta_go_first(old self))
  claim if result is none { identical(self, old self) }
  claim if result is some(worst) {
    @all == (old @all).filter(grip => grip.is_on_manta())
      and (old @all).has(worst)
      and worst.is_on_fan()
  }

  // Whatever the rule above becomes, a slip must never open a grip on a manta or leave the star
  // adrift. No proof needs these two, which are here to catch a change that would spoil a ride.
  claim every grip in old @all { grip.is_on_fan() or @all.has(grip) }
  claim @is_empty() == old @is_empty()

  // When the pull is too great, no grip that stays was more strained than all of those that slip.
  claim if result is some(worst) and old @pull() > old @limit() {
    every grip in old @all { grip.strain <= worst.strain }
  }

  if @ridden() is none or @percent() <= slipping_percent { return none }
  worst = copy try @all.filter(grip => grip.is_on_fan()).max_by(grip => grip.strain)

  // Under too great a pull the most strained grip has to go first, even if it's on the manta.
  if @pull() > @limit() and @all.any(grip => grip.strain > worst.strain) { return none }
  @release(grip => grip.is_on_fan())
  worst
}

// These two check `slip`, so they use none of its helpers or constants.
//
// The star holds both a fan and a manta, and the meter reads 71% or more.
pub spec fn is_snagged(held: Grips) -> Bool {
  held.all.any(grip => grip.hold is :twig(_, _))
    and held.all.any(grip => grip.hold is :spot(_, _))
    and held.all.sum(grip => Int(grip.strain)) >= 71 * held.all.size
}

// The pull is too great, and one of the manta's grips is more strained than any on a fan.
pub spec fn must_manta_go_first(held: Grips) -> Bool {
  held.all.sum(grip => Int(grip.strain)) > 100 * held.all.size
    and (any worst in held.all {
      every grip in held.all { grip.hold is :spot(_, _) or grip.strain < worst.strain }
    })
}

// If the pull is too great, this tears the most strained grip loose and returns it. Of grips that
// are strained alike, the oldest goes.
pub fn Grips.give_way(edit self) -> Grip? {
  claim (result is none)
    == (old @all.sum(grip => Int(grip.strain)) <= old @all.size * grip_strength)
  claim if result is none { identical(self, old self) }
  claim if result is some(torn) {
    every grip in old @all { grip.strain <= torn.strain }
  }

  // That grip is the only one that's lost, and every older grip was less strained.
  claim if result is some(torn) {
    any at in 0..old @all.size {
      old @all[at] == torn
        and @all == (old @all).without(at)
        and (every older in 0..at { old @all[older].strain < torn.strain })
    }
  }

  // A player never loses a grip that was within its own strength.
  claim if result is some(torn) { torn.strain > grip_strength }

  if @pull() <= @limit() { return none }
  var worst = 0
  for at, grip in @all {
    if grip.strain > @all[worst].strain { worst = at }
  }

  @all.remove(worst)
}
