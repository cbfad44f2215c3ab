// How long each manta has carried the star tonight. None does so for more than twelve seconds.
import ./grips { Grips }
import ./ticks { ticks_per_second }

pub const manta_count = 10

// The claims below spell this out for themselves, so that they'd notice a change in it.
pub const ride_seconds = 12
const ride_ticks = ride_seconds * ticks_per_second

// A manta is tiring for the last of that time.
const warning_ticks = 2 * ticks_per_second

pub type MantaNumber = Int where 0 <= it < manta_count

// `carried` is in ticks, by the manta's number.
pub type Rides { pub readonly carried: List<Int> = List.filled(manta_count, 0) }
  claim @carried.size == manta_count
  claim every manta: MantaNumber { 0 <= @carried[manta] <= 12 * 60 }

pub fn Rides.new() -> Rides {
  claim result.carried.all(ticks => ticks == 0)

  Rides {}
}

pub fn Rides.ticks_left(self, manta: MantaNumber) -> Int { ride_ticks - @carried[manta] }
pub fn Rides.is_tiring(self, manta: MantaNumber) -> Bool { @ticks_left(manta) <= warning_ticks }

pub fn Rides.is_tired(self, manta: MantaNumber) -> Bool {
  claim result == (@carried[manta] == 12 * 60)

  @ticks_left(manta) == 0
}

pub fn Rides.mantas_ridden(self) -> Int { @carried.count(ticks => ticks > 0) }

// All of the night's riding, to the nearest second.
pub fn Rides.seconds(self) -> Int { (@carried.sum() + ticks_per_second / 2) / ticks_per_second }

// Counts one tick for each manta that's held, by however many tips.
pub fn Rides.count_tick(edit self, held: Grips) {
  proved require every manta: MantaNumber { not (held.is_on(manta) and @is_tired(manta)) }
  claim every manta: MantaNumber {
    @carried[manta] == old @carried[manta] + (if held.is_on(manta) { 1 } else { 0 })
  }

  for manta in 0..manta_count {
    if held.is_on(manta) { @carried[manta] += 1 }
  }
}
