// Which night is being played, and how far the player has got with it.
import router
import ./controls
import ./rules/ticks { tick_seconds, ticks_per_second }
import ./saved
import ./sea/advice
import ./sea/aim { Aim }
import ./sea/autopilot
import ./sea/event { Event }
import ./sea/hint { Hint }
import ./sea/night { Night }
import ./sea/reef { Seed }
import ./sound

pub type Phase = title | playing | paused | dawn

pub var phase = Phase.title

// Behind the title, this is a night that plays itself.
pub var tonight = demonstration()

// It only changes between frames, so that it's timed from when the player could first see it.
pub var shown_hint = Hint()

// Whether the night that has just ended beat every one before it.
pub var is_best_night = false

// Time that has passed but doesn't yet make up a tick.
pub var spare_seconds = 0.0

// It opens a few seconds in, with the star already feeding from a fan.
fn demonstration() -> Night {
  var shown = Night(1)
  for _ in 0..8 * ticks_per_second { _ = shown.advance(autopilot.choose_aim(shown)) }
  shown
}

// Like any night, it's replaced between frames, where the stage can see that its clock went back.
task replay_demonstration {
  run while @phase == :title and @tonight.seconds_left() < 15

  @tonight = demonstration()
}

// The reef that the address names, or else any reef.
pub fn first_reef() -> Seed {
  named = router.query("reef")?.to_int() else return any_reef()
  Seed.of(named) else any_reef()
}

pub fn any_reef() -> Seed { 1 + Random.below(9999) }

pub fn begin(seed: Seed) {
  sound.wake()
  @tonight = Night(seed)
  @shown_hint = Hint()
  @spare_seconds = 0.0
  @phase = :playing
}

pub fn pause() {
  if @phase != :playing { return }
  @phase = :paused
  controls.release_all()
}

pub fn resume() {
  if @phase != :paused { return }
  sound.wake()
  @phase = :playing
}

// Leaving the window pauses a night. On any screen it also releases whatever is held, since a key
// or a button that's let go in another window is never reported.
task stop_when_left {
  loop {
    await Window.wait_for(["blur", "visibilitychange"])
    pause()
    controls.release_all()
  }
}

// Plays as many ticks as fit in the time that has passed, and returns what happened in them.
pub fn advance(seconds: F64, aim: Aim) -> List<Event> {
  var events = List<Event>()
  @spare_seconds += seconds
  while @spare_seconds >= tick_seconds {
    @spare_seconds -= tick_seconds
    events.append(@tonight.advance(aim))
  }

  if @phase == :playing {
    @shown_hint.update(advice.for_night(@tonight), @tonight.ticks)
    for event in events { sound.play(event) }
    if @tonight.is_over() { finish() }
  }

  events
}

fn finish() {
  @is_best_night = saved.record_night(@tonight.food.eaten)
  @phase = :dawn
}
