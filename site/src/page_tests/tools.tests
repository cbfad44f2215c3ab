// What the page tests share: how to begin a night, steer the star and read the screen.
import math { pi }
import test_tabs { BoundingBox, BrowserTab, becomes_true, css, open_tab, role, wait }
import ../app  // Without this, `stet test` reports that no test reaches the page's modules.
import ../hands { Device }
import ../sea/geometry { Vector, at }

// A small window and few frames make a test quick, and change nothing about the night. A whole
// night is played in the tiny one. The small one has room to steer by pixels, and to look for them.
pub table Screen | width: Int | height: Int | frame_rate: Int {
  tiny           | 320        | 200         | 4
  small          | 640        | 400         | 10
  phone          | 390        | 664         | 4
}

pub fn use_screen(tab: BrowserTab, screen: Screen) {
  tab.resize(screen.width, screen.height)
  tab.set_frame_rate(screen.frame_rate)
}

pub fn open_title(address: Str, screen: Screen) -> BrowserTab {
  tab = open_tab(address)
  use_screen(tab, screen)
  tab
}

// Enter begins the night, so nothing is steering yet. `saved` is what an earlier visit left.
pub fn begin_night(reef: Int, screen: Screen, saved: Str? = none) -> BrowserTab {
  tab = open_title("/?reef={reef}", screen)
  if saved is not none { tab.store(:local, "basket-star", saved) }
  tab.press("enter")
  tab
}

pub fn begin_with_right_held(reef: Int, screen: Screen, saved: Str? = none) -> BrowserTab {
  tab = begin_night(reef, screen, saved: saved)
  tab.key_down("right")
  tab
}

// Plays out the night, with whatever is held. This leaves the window tiny.
pub fn hurry_to_dawn(tab: BrowserTab) {
  use_screen(tab, :tiny)
  wait(96s)
}

pub fn time_left(tab: BrowserTab) -> Text { tab.texts(role(:timer)).join("") }
pub fn hint(tab: BrowserTab) -> Text { tab.texts(css(".hint")).join("") }
pub fn is_holding(tab: BrowserTab) -> Bool { tab.count(css(".pull")) == 1 }

pub fn pull_percent(tab: BrowserTab) -> Int {
  tab.value(css("meter")).to_int() else panic("the meter has no value")
}

pub fn wait_for_hint(tab: BrowserTab, start: Str) {
  expect becomes_true(12s, () => hint(tab).starts_with(start))
}

// Part of the window, in pixels. It takes in its left and top edges, but not the other two.
pub data Area { left: Int, right: Int, top: Int, bottom: Int }

// A box round the star's orange, if there's any in the area. It looks at one pixel in every `step`.
pub fn find_star(tab: BrowserTab, area: Area, step: Int) -> BoundingBox? {
  var left = area.right, right = area.left, top = area.bottom, bottom = area.top, is_found = false
  for y in area.top..area.bottom by step {
    for x in area.left..area.right by step {
      color = tab.color_at(css(".sea"), F64(x), F64(y))
      if color.r < 200 or color.g > 200 or color.r < color.b + 100 { continue }
      is_found = true
      left = min(left, x - step)
      right = max(right, x + step)
      top = min(top, y - step)
      bottom = max(bottom, y + step)
    }
  }

  if not is_found { return none }
  BoundingBox { x: F64(left), y: F64(top), width: F64(right - left), height: F64(bottom - top) }
}

// The rest is for the small screen, where the camera keeps the star near this place.
pub const star_place = at(245.0, 185.0)

pub fn point_downstream(tab: BrowserTab) { tab.point_at(css(".sea"), 620.0, 160.0) }

// Steers toward a place in the window. The keys are those that point nearest to it.
pub fn steer(tab: BrowserTab, device: Device, place: Vector) {
  match device {
    :mouse => tab.point_at(css(".sea"), place.x, place.y)
    :touch => tab.finger_down(css(".sea"), place.x, place.y)
    :keys => {
      way = (place - star_place).unit()
      for (key, share) in [("left", -way.x), ("right", way.x), ("up", -way.y), ("down", way.y)] {
        if share > (pi / 8.0).sin() { tab.key_down(key) }
      }
    }
  }
}

// On reef 1, the mouse sails the star into the first fan and curls it there. The button stays down.
pub fn curl_into_first_fan(tab: BrowserTab) {
  point_downstream(tab)
  wait_for_hint(tab, "When your tips light up, press and hold")
  wait(1500ms)
  tab.pointer_down()
}

// A place on the mark, which is the only thing in the sea that's bright yellow.
pub fn find_mark(tab: BrowserTab) -> Vector? {
  for y in 80..310 by 8 {
    for x in 130..360 by 8 {
      color = tab.color_at(css(".sea"), F64(x), F64(y))
      if color.r > 240 and color.g > 210 and color.b < 80 { return at(F64(x), F64(y)) }
    }
  }

  none
}

// Moves the mouse to the mark in each frame, until the mark has gone.
pub fn keep_on_mark(tab: BrowserTab) {
  expect find_mark(tab) is not none
  for _ in 0..10 {
    steer(tab, :mouse, find_mark(tab) else return)
    wait(100ms)
  }

  expect find_mark(tab) is none
}
