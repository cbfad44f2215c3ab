// What pauses a night, and what a sea that's standing still looks like.
import test_tabs { css, open_tab, wait }
import ./tools { begin_night, time_left }

with test_tabs

test "a pause stops the clock until the player drifts on" {
  set_time_limit(120s)
  tab = begin_night(1, :small)
  wait(1500ms)
  match each("button", "escape", "p", "hidden") {
    "button" => tab.click("Pause")
    "hidden" => {
      tab.hide()
      tab.show()
    }
    key => tab.press(key)
  }

  wait(3s)
  expect tab.is_visible("Slack water") and time_left(tab) == "1:29"
  tab.click("Drift on")
  wait(1s)
  expect not tab.is_visible("Slack water") and time_left(tab) == "1:28"
}

test "holding Escape pauses the night, and leaves it paused" {
  set_time_limit(120s)
  tab = begin_night(1, :small)
  tab.key_down("escape")
  tab.key_repeat("escape")
  expect tab.is_visible("Slack water")
}

test "a paused sea is still there after the window moves to a sharper screen" {
  set_time_limit(120s)
  tab = begin_night(1, :small)
  wait(1s)
  tab.press("p")
  tab.resize(640, 400, pixel_ratio: 2.0)
  wait(1s)
  expect tab.color_at(css(".sea"), 20.0, 20.0).a == 255
}

test "a sea that's standing still fills the window, however its size or sharpness changes" {
  set_time_limit(120s)
  tab = open_tab("/")
  tab.set_frame_rate(10)
  if each("title", "pause") == "title" {
    tab.set_reduced_motion(true)
  } else {
    tab.press("enter")
    tab.press("p")
  }

  for (width, ratio) in [(640, 1.0), (640, 2.0), (640, 1.0), (800, 1.0), (400, 2.0)] {
    tab.resize(width, width / 2, pixel_ratio: ratio)
    wait(300ms)
    corner = tab.color_at(css(".sea"), F64(width - 5), F64(width / 2 - 5))
    expect (width, ratio, corner.a) == (width, ratio, 255)
  }
}
