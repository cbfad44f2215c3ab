// Lets go as a player would, by looking for the mark on the screen.
import math { pi }
import test_tabs { BrowserTab, becomes_true, css, open_tab, wait }
import ./hands { Device }
import ./sea/geometry { Vector, at }

with test_tabs

// A place on the mark, which is the only thing in the sea that's bright yellow. In this window the
// star stays near (245, 185).
fn find_mark(tab: BrowserTab) -> Vector? {
  for y in 80..310 by 8 {
    for x in 130..360 by 8 {
      color = tab.color_at(css(".sea"), F64(x), F64(y))
      if color.r > 240 and color.g > 210 and color.b < 80 { return at(F64(x), F64(y)) }
    }
  }

  none
}

fn is_holding(tab: BrowserTab) -> Bool { tab.count(css(".pull")) == 1 }

fn begin_with_right_held(reef: Int) -> BrowserTab {
  tab = open_tab("/?reef={reef}")
  tab.resize(640, 400)
  tab.set_frame_rate(10)
  tab.press("enter")
  tab.key_down("right")
  tab
}

// The star hangs from the upstream edge of the first fan.
fn hang_on_reef_31() -> BrowserTab {
  tab = begin_with_right_held(31)
  wait(4s)
  tab.key_up("right")
  wait(2s)
  expect is_holding(tab)
  tab
}

// Moves the mouse to the mark in each frame, until the mark has gone.
pub fn keep_on_mark(tab: BrowserTab) {
  expect find_mark(tab) is not none
  for _ in 0..10 {
    steer(tab, :mouse, find_mark(tab) else return)
    wait(100ms)
  }

  expect find_mark(tab) is none
}

fn hint(tab: BrowserTab) -> Text { tab.texts(css(".hint")).join("") }

// Steers toward a place in the window. The keys are those that point nearest to it.
fn steer(tab: BrowserTab, device: Device, place: Vector) {
  match device {
    :mouse => tab.point_at(css(".sea"), place.x, place.y)
    :touch => tab.finger_down(css(".sea"), place.x, place.y)
    :keys => {
      way = (place - at(245.0, 185.0)).unit()
      for (key, share) in [("left", -way.x), ("right", way.x), ("up", -way.y), ("down", way.y)] {
        if share > (pi / 8.0).sin() { tab.key_down(key) }
      }
    }
  }
}

test "on reef 31, the mouse, a finger or the keys on the mark free the star within a second" {
  set_time_limit(120s)
  tab = hang_on_reef_31()
  steer(tab, each(Device.mouse, :touch, :keys), find_mark(tab) else panic("there's no mark"))
  expect becomes_true(1s, () => not is_holding(tab)) and find_mark(tab) is none
}

test "a star that's pointed at its fan feeds and hangs on, until the hint sends it to the mark" {
  set_time_limit(120s)
  tab = hang_on_reef_31()
  eaten = tab.texts(css(".eaten"))
  steer(tab, :mouse, at(330.0, 170.0))
  expect becomes_true(20s, () => hint(tab).starts_with("The food is thinning"))
  expect hint(tab) == "The food is thinning here. To let go, point at the yellow mark."
  expect is_holding(tab) and tab.texts(css(".eaten")) != eaten
  keep_on_mark(tab)
  expect not is_holding(tab)
}

test "on reef 38, keeping the mouse on the mark ends a ride within a second" {
  set_time_limit(120s)
  tab = begin_with_right_held(38)
  expect becomes_true(40s, () => tab.texts(css(".ride")) == ["Riding: 6 s left"])
  tab.key_up("right")
  keep_on_mark(tab)
  expect tab.count(css(".ride")) == 0 and not is_holding(tab)
}

test "the title, the pause and a ride's hint say how to let go, in terms of the player's device" {
  set_time_limit(120s)
  tab = open_tab("/?reef=38")
  tab.resize(320, 200)
  tab.set_frame_rate(4)
  by_mouse = "To let go, point at the yellow mark, or hold the keys that point to it."
  by_keys = "To let go, hold the keys that point to the yellow mark."
  expect tab.has_text(css(".how"), by_mouse)
  tab.press("enter")
  tab.key_down("right")
  expect becomes_true(40s, () => hint(tab).starts_with("Open away from the manta"))
  expect hint(tab).ends_with(by_keys)
  tab.press("p")
  expect tab.has_text(css(".how"), by_keys)
  tab.press("enter")
  tab.finger_down(css(".sea"), 10.0, 100.0)
  expect hint(tab).ends_with("To let go, hold a finger on the yellow mark.")
}
