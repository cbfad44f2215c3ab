// Steering by the mouse, fingers and the keys. For mixes of buttons, see test/mouse_buttons.mjs.
import test_tabs { css, wait }
import ./tools {
  begin_night, curl_into_first_fan, hint, hurry_to_dawn, keep_on_mark, open_title, point_downstream,
  pull_percent, time_left, wait_for_hint,
}

with test_tabs

test "with a mouse, a player who follows the hints catches a fan, feeds and lets go" {
  set_time_limit(120s)
  tab = begin_night(1, :small)
  curl_into_first_fan(tab)
  wait(1s)
  tab.pointer_up()
  wait(3s)
  expect tab.texts(css(".pull")) == ["Pull on 6 grips"] and hint(tab).starts_with("Open downstream")
  expect tab.texts(css(".eaten")) != ["0 eaten"]

  // The meter rises with the arms open, and falls with them curled.
  expect 50 < pull_percent(tab) < 100
  tab.pointer_down()
  wait(1500ms)
  expect 0 < pull_percent(tab) < 40
  tab.pointer_up()

  keep_on_mark(tab)
  expect tab.count(css(".pull")) == 0
}

test "with a finger, lifting it catches the fan, and so does an interrupted touch" {
  set_time_limit(120s)
  tab = begin_night(1, :small)
  point_downstream(tab)  // The finger has to take over from a resting mouse.
  tab.finger_down(css(".sea"), 620.0, 170.0)
  wait_for_hint(tab, "When your tips light up, lift your finger")
  wait(1500ms)
  if each(true, false) { tab.finger_up() } else { tab.cancel_touch() }
  wait(3s)
  expect tab.texts(css(".pull")) == ["Pull on 6 grips"]
}

test "a finger goes on steering after a second one has brushed the screen" {
  set_time_limit(120s)
  tab = begin_night(1, :small)
  tab.finger_down(css(".sea"), 300.0, 70.0)
  tab.finger_down(css(".sea"), 500.0, 200.0, finger: 2)
  tab.finger_up(finger: 2)
  wait(7s)
  expect hint(tab).starts_with("When your tips light up")
}

test "with keys, a star sinks while none is held, and climbs while Up is" {
  set_time_limit(120s)
  tab = begin_night(1, :small)
  point_downstream(tab)  // The keys have to take over from a resting mouse.
  tab.press("left")
  expect hint(tab) == "Hold an arrow key, and that side opens."
  wait_for_hint(tab, "Open upward to climb")
  tab.key_down("up")
  wait(1600ms)
  expect hint(tab).starts_with("Sail for the next")
}

test "a key that's let go during a pause doesn't stay held" {
  set_time_limit(120s)
  tab = begin_night(1, :small)
  tab.key_down("up")
  tab.hide()
  tab.show()
  tab.press("enter")
  wait_for_hint(tab, "Open upward to climb")
}

test "a key that's let go in another window at dawn doesn't steer the next night" {
  set_time_limit(5m)
  tab = begin_night(1, :small)
  tab.key_down("down")
  hurry_to_dawn(tab)
  tab.hide()
  tab.show()
  tab.resize(640, 400)
  tab.press_in("Same reef again", "enter")
  point_downstream(tab)
  expect hint(tab) == "Point where you want to go, and that side opens."
}

test "whatever is held when the window is left is let go, on any screen" {
  set_time_limit(5m)
  tab = open_title("/?reef=1", :small)
  tab.set_frame_rate(4)
  screen = each("title", "night", "pause", "dawn")
  if screen != "title" {
    tab.press("enter")
    tab.finger_down(css(".sea"), 300.0, 300.0)
  }

  tab.point_at(css(if screen == "title" { ".title" } else { ".sea" }), 600.0, 200.0)
  tab.pointer_down()
  tab.key_down("down")
  if screen == "pause" { tab.press("p") }
  if screen == "dawn" { hurry_to_dawn(tab) }
  tab.hide()
  tab.show()
  tab.resize(640, 400)
  tab.press_in(css("button.primary"), "enter")

  // Any one of the three would sink the star, if it were still held.
  tab.point_at(css(".sea"), 300.0, 10.0)
  wait(7s)
  expect not hint(tab).starts_with("Open upward") and time_left(tab) == "1:23"
}
