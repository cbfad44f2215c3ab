// Keeps a press that was meant for the sea from clicking a screen that has only just appeared.
import browser

// A press is early if it begins before the screen has been on show for this long.
const settling_time = 1s

var is_settled = false

// The pointers that have been pressed since then.
var late_pointers = Set<Int>()

// A browser clicks whatever is under a pointer as it lifts, even a finger that went down elsewhere.
var was_last_lift_early = false

// Run this as the screen appears. It leaves the keyboard's clicks alone, whose `detail` is 0.
pub fn ignore(screen: HTMLElement) {
  @is_settled = false
  @late_pointers = Set<Int>()
  document.on_pointerdown(note_press, capture: true)
  document.on_pointerup(note_lift, capture: true)
  screen.on_click(stop_if_early, capture: true)

  // A slow phone can take a while to draw the screen, so the time runs from the frame after.
  _ = await Window.next_frame()
  await sleep(settling_time)
  @is_settled = true
}

fn note_press(press: browser.PointerEvent) {
  if @is_settled { @late_pointers.add(press.pointer_id) }
}

fn note_lift(lift: browser.PointerEvent) {
  @was_last_lift_early = not @late_pointers.has(lift.pointer_id)
}

fn stop_if_early(click: browser.PointerEvent) {
  if click.detail > 0 and (@was_last_lift_early or not @is_settled) { click.stop_propagation() }
}
