// Lets go as a player would, by looking for the mark on the screen.
import test_tabs { BrowserTab, becomes_true, css, wait }
import ../hands { Device }
import ../sea/geometry { at }
import ./tools {
  begin_with_right_held, find_mark, hint, is_holding, keep_on_mark, open_title, steer,
}

with test_tabs

// The star hangs from the upstream edge of the first fan.
fn hang_on_reef_31() -> BrowserTab {
  tab = begin_with_right_held(31, :small)
  wait(4s)
  tab.key_up("right")
  wait(2s)
  expect is_holding(tab)
  tab
}

test "on reef 31, the mouse, a finger or the keys on the mark free the star within a second" {
  set_time_limit(120s)
  tab = hang_on_reef_31()
  steer(tab, each(Device.mouse, :touch, :keys), find_mark(tab) else panic("there's no mark"))
  expect becomes_true(1s, () => not is_holding(tab)) and find_mark(tab) is none
}

test "on reef 31, a quarter of a second of Left and Up frees the star, and it drops clear" {
  set_time_limit(120s)
  tab = hang_on_reef_31()
  expect tab.texts(css(".pull")) == ["Pull on 5 grips"]
  tab.set_frame_rate(20)
  for key in ["left", "up"] { tab.key_down(key) }
  wait(250ms)
  for key in ["left", "up"] { tab.key_up(key) }
  expect not is_holding(tab)
  expect not becomes_true(10s, () => is_holding(tab))
}

test "a star that's pointed at its fan feeds and hangs on, until the hint sends it to the mark" {
  set_time_limit(120s)
  tab = hang_on_reef_31()
  eaten = tab.texts(css(".eaten"))
  steer(tab, :mouse, at(330.0, 170.0))
  expect becomes_true(20s, () => hint(tab).starts_with("The food is thinning"))
  expect hint(tab) == "The food is thinning here. To let go, point at the yellow mark."
  expect is_holding(tab) and tab.texts(css(".eaten")) != eaten
  keep_on_mark(tab)
  expect not is_holding(tab)
}

test "on reef 38, keeping the mouse on the mark ends a ride within a second" {
  set_time_limit(120s)
  tab = begin_with_right_held(38, :small)
  expect becomes_true(40s, () => tab.texts(css(".ride")) == ["Riding: 6 s left"])
  tab.key_up("right")
  keep_on_mark(tab)
  expect tab.count(css(".ride")) == 0 and not is_holding(tab)
}

test "the title, the pause and a ride's hint say how to let go, in terms of the player's device" {
  set_time_limit(120s)
  tab = open_title("/?reef=38", :tiny)
  by_mouse = "To let go, point at the yellow mark, or hold the keys that point to it."
  by_keys = "To let go, hold the keys that point to the yellow mark."
  expect tab.has_text(css(".how"), by_mouse)
  tab.press("enter")
  tab.key_down("right")
  expect becomes_true(40s, () => hint(tab).starts_with("Open away from the manta"))
  expect hint(tab).ends_with(by_keys)
  tab.press("p")
  expect tab.has_text(css(".how"), by_keys)
  tab.press("enter")
  tab.finger_down(css(".sea"), 10.0, 100.0)
  expect hint(tab).ends_with("To let go, hold a finger on the yellow mark.")
}
