// Pause and the sound button, and their shortcuts.
import test_tabs { BrowserTab, css, wait }
import ./tools { begin_night }

with test_tabs

// Whether the night is paused, and whether the sound is off.
fn switches(tab: BrowserTab) -> (Bool, Bool) {
  (tab.is_visible("Slack water"), tab.count(css(`[aria-label="Turn sound on"]`)) == 1)
}

test "each shortcut does its job once, however long it's held, in a night and in a pause" {
  set_time_limit(120s)
  tab = begin_night(1, :small)
  for (key, expected) in [
    ("m", (false, true)),
    ("p", (true, true)),
    ("m", (true, false)),
    ("p", (true, false)),
    ("escape", (false, false)),
    ("escape", (true, false)),
  ] {
    tab.key_down(key)
    for _ in 0..3 {
      expect (key, switches(tab)) == (key, expected)
      tab.key_repeat(key)
    }

    tab.key_up(key)
  }
}

test "the sound stays off after a reload, until M turns it on" {
  set_time_limit(120s)
  tab = begin_night(1, :small)
  tab.click("Turn sound off")
  tab.reload()
  tab.click("Begin the night")
  expect tab.is_visible("Turn sound on")
  tab.press("m")
  expect tab.is_visible("Turn sound off")
}

// A finger holds the star open downstream, where it catches the first of the food.
fn steer_by_finger() -> BrowserTab {
  tab = begin_night(31, :phone)
  tab.finger_down(css(".sea"), 380.0, 330.0)
  wait(1s)
  tab
}

fn tap_with_second_finger(tab: BrowserTab, button: Str) {
  tab.finger_down(button, 20.0, 20.0, finger: 2)
  wait(250ms)
  tab.finger_up(finger: 2)
}

test "a second finger switches the sound and pauses, and the first goes on steering" {
  set_time_limit(120s)
  undisturbed = steer_by_finger()
  wait(6250ms)
  eaten = undisturbed.texts(css(".eaten"))
  expect eaten != ["0 eaten"]
  undisturbed.close()

  tab = steer_by_finger()
  tap_with_second_finger(tab, "Turn sound off")
  expect tab.is_visible("Turn sound on")
  wait(6s)
  expect tab.texts(css(".eaten")) == eaten
  tap_with_second_finger(tab, "Pause")
  tab.finger_up()
  wait(1s)
  expect tab.is_visible("Slack water")

  tab.tap("Drift on")
  tab.tap("Turn sound on")
  wait(1s)
  expect tab.is_visible("Turn sound off")
}

type Press = tap | wobbly_tap | tap_as_another_lands | click | enter | slide_off | slide_on

fn press(tab: BrowserTab, way: Press, button: Str) {
  match way {
    :click => return tab.click(button)
    :enter => return tab.press_in(button, "enter")
    :slide_on => tab.finger_down(css(".sea"), 200.0, 200.0, finger: 5)
    else => tab.finger_down(button, 20.0, 20.0, finger: 5)
  }

  match way {
    :wobbly_tap | :slide_on => tab.finger_move(button, 24.0, 26.0, finger: 5)
    :slide_off => tab.finger_move(button, 20.0, 200.0, finger: 5)
    :tap_as_another_lands => tab.finger_down(css(".sea"), 200.0, 200.0, finger: 6)
    else => {}
  }

  tab.finger_up(finger: 5)
  if way == :tap_as_another_lands { tab.finger_up(finger: 6) }
}

test "each button acts just once for a press that's on it, however many fingers are down" {
  set_time_limit(120s)
  tab = begin_night(38, :phone)
  others = each(0, 1, 2)
  for way in Press.all {
    acts = way is not (:slide_off | :slide_on)
    for finger in 1..=others {
      tab.finger_down(css(".sea"), 100.0 * F64(finger), 300.0, finger: finger)
    }

    sound = css(".tools button:first-child")
    was_named = tab.name_of(sound)
    press(tab, way, sound)
    wait(500ms)
    expect (way, tab.name_of(sound) != was_named) == (way, acts)

    press(tab, way, "Pause")
    for finger in 1..=others { tab.finger_up(finger: finger) }
    wait(500ms)
    expect (way, tab.is_visible("Slack water")) == (way, acts)
    if acts { tab.tap("Drift on") }
  }
}
