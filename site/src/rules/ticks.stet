// A night runs in ticks of a fixed length, so it plays the same on a screen of any rate.

pub const ticks_per_second = 60
pub const tick_seconds = 1.0 / F64(ticks_per_second)
