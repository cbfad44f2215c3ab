// How hard the current runs as the night goes on. It's steady but for a surge every so often.
import ./geometry { ramp }

const seconds_between_surges = 18.0

// These are seconds into each of those periods.
const warning_at = 11.5
const rises_at = 13.5
const falls_at = 16.8

pub type Mood = calm | gathering | surging

pub fn mood(seconds: F64) -> Mood {
  moment = seconds.floor_mod(seconds_between_surges)
  if moment < warning_at { :calm } else if moment < rises_at { :gathering } else { :surging }
}

// How much of a surge there is, from 0 to 1.
pub fn surge(seconds: F64) -> F64 {
  moment = seconds.floor_mod(seconds_between_surges)
  ramp(rises_at, rises_at + 1.0, moment) - ramp(falls_at, seconds_between_surges, moment)
}

// What the current's usual speed is multiplied by.
pub fn strength(seconds: F64) -> F64 { 1.0 + 1.1 * surge(seconds) }

test "every surge comes after two seconds' warning" {
  for tenth in 20..1000 {
    seconds = F64(tenth) / 10.0
    if mood(seconds) != :surging { expect strength(seconds) == 1.0 }
    if mood(seconds) == :surging { expect mood(seconds - 1.99) != :calm }
  }

  expect strength(15.0) == 2.1
}
