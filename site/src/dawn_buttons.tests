// A press that was meant to steer mustn't close dawn.
import test_tabs { BrowserTab, css, open_tab, wait }

with test_tabs

// Plays reef 38 on a phone until half a second before dawn. A whole night passes far sooner in a
// small window with few frames.
fn just_before_dawn() -> BrowserTab {
  tab = open_tab("/?reef=38")
  tab.resize(320, 200)
  tab.set_frame_rate(4)
  tab.press("enter")
  wait(93500ms)
  tab.resize(390, 664)
  tab.set_frame_rate(50)
  expect not is_dawn(tab)
  tab
}

fn is_dawn(tab: BrowserTab) -> Bool { tab.count(css(".dawn")) == 1 }

fn wait_for_dawn(tab: BrowserTab) {
  for _ in 0..100 {
    if is_dawn(tab) { return }
    wait(20ms)
  }

  panic("the night didn't end")
}

test "dawn stays for a tap at 0.2 seconds and a touch from 0.8 to 1.2, but not a tap at 1.5" {
  set_time_limit(5m)
  tab = just_before_dawn()
  wait_for_dawn(tab)
  wait(200ms)
  tab.tap("Drift a new reef")
  expect is_dawn(tab)
  wait(600ms)
  tab.finger_down("Drift a new reef", 40.0, 20.0)
  wait(400ms)
  tab.finger_up()
  expect is_dawn(tab)
  wait(300ms)
  tab.tap("Drift a new reef")
  expect tab.texts(css("[role=timer]")) == ["1:30"]
}
