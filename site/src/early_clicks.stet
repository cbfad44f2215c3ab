// Keeps a press that was meant for the sea from clicking a screen that has only just appeared.
//
// The rule is that a click is ignored if its press began before the screen had settled. A click
// doesn't say when its press began, but it comes straight after its pointer lifts. So this notes
// which pointers are pressed on the settled screen, and takes the lift of any other as early.
import browser

// A screen has settled once it has been on show for this long.
const settling_time = 1s

// The pointers that have been pressed since the screen settled, or none if it hasn't yet.
var timely_pointers: Set<Int>? = none

var was_last_lift_early = false

// Run this as the screen appears. Its listeners last for as long as the screen does.
pub fn ignore(screen: HTMLElement) {
  @timely_pointers = none
  document.on_pointerdown(note_press, capture: true)
  document.on_pointerup(note_lift, capture: true)
  screen.on_click(stop_if_early, capture: true)

  // A slow phone can take a while to draw the screen, so the time runs from the frame after.
  _ = await Window.next_frame()
  await sleep(settling_time)
  @timely_pointers = Set<Int>()
}

fn note_press(press: browser.PointerEvent) {
  if edit @timely_pointers is some(timely) { timely.add(press.pointer_id) }
}

// A browser clicks whatever is under a pointer as it lifts, even a finger that went down elsewhere.
fn note_lift(lift: browser.PointerEvent) {
  is_timely = @timely_pointers is some(timely) and timely.has(lift.pointer_id)
  @was_last_lift_early = not is_timely
}

fn stop_if_early(click: browser.PointerEvent) {
  is_by_keyboard = click.detail == 0
  if is_by_keyboard { return }

  // Until the screen settles every press is early, even one that lifted just before it appeared.
  if @timely_pointers is none or @was_last_lift_early { click.stop_propagation() }
}
