// The advice that's on show, which stays for long enough to be read.
import ../rules/ticks { ticks_per_second }
import ./advice { Advice }

const reading_ticks = 3 * ticks_per_second / 2

// `since` is the night's tick at which it appeared.
pub type Hint { pub readonly advice: Advice = :unfurl, pub readonly since: Int = 0 }

// Every night begins with this one.
pub fn Hint.new() -> Hint { Hint {} }

// Shows the latest advice, if it's time to.
pub fn Hint.update(edit self, latest: Advice, ticks: Int) {
  // Only sunrise cuts a hint short. The clock has to pass a second and a half, and not just reach
  // it, since a hint can appear partway through a tick.
  spec is_read = 2 * (ticks - old @since) > 3 * ticks_per_second
  claim @advice == if is_read or latest == :rest { latest } else { old @advice }
  claim @since == if @advice == old @advice { old @since } else { ticks }

  is_due = ticks - @since > reading_ticks or latest == :rest
  if is_due and latest != @advice { self = Hint { advice: latest, since: ticks } }
}

test "a hint stays for a second and a half, and then gives way to the latest advice" {
  var hint = Hint()
  hint.update(:sail, 200)
  hint.update(:whirl, 210)
  hint.update(:curl, 290)
  expect hint.advice == :sail
  hint.update(:curl, 291)
  expect hint.advice == :curl
  hint.update(:rest, 292)
  expect hint.advice == :rest
}
