// A press that was meant to steer mustn't close dawn.
import test_tabs { BoundingBox, BrowserTab, css, wait }
import ./tools { begin_night, time_left, use_screen }

with test_tabs

// Plays reef 38 until half a second before dawn, and then goes on in short frames, on a phone.
fn just_before_dawn() -> BrowserTab {
  tab = begin_night(38, :tiny)
  wait(93500ms)
  use_screen(tab, :phone)
  tab.set_frame_rate(50)
  expect not is_dawn(tab)
  tab
}

fn is_dawn(tab: BrowserTab) -> Bool { tab.count(css(".dawn")) == 1 }

fn wait_for_dawns_first_frame(tab: BrowserTab) {
  for _ in 0..100 {
    if is_dawn(tab) { return }
    wait(20ms)
  }

  panic("the night didn't end")
}

test "dawn stays for a tap at 0.2 seconds and a touch from 0.8 to 1.2, but not a tap at 1.5" {
  set_time_limit(5m)
  tab = just_before_dawn()
  wait_for_dawns_first_frame(tab)
  wait(200ms)
  tab.tap("Drift a new reef")
  expect is_dawn(tab)
  wait(600ms)
  tab.finger_down("Drift a new reef", 40.0, 20.0)
  wait(400ms)
  tab.finger_up()
  expect is_dawn(tab)
  wait(300ms)
  tab.tap("Drift a new reef")
  expect time_left(tab) == "1:30"
}

test "the keyboard doesn't have to wait, and begins a new night 0.2 seconds into dawn" {
  set_time_limit(5m)
  tab = just_before_dawn()
  wait_for_dawns_first_frame(tab)
  wait(200ms)
  tab.press_in("Same reef again", "enter")
  expect not is_dawn(tab) and time_left(tab) == "1:30"
}

type Presser = finger | mouse

fn press(tab: BrowserTab, presser: Presser, target: Str, x: F64, y: F64) {
  if presser == :finger { return tab.finger_down(target, x, y) }
  tab.point_at(target, x, y)
  tab.pointer_down()
}

fn lift(tab: BrowserTab, presser: Presser) {
  if presser == :finger { tab.finger_up() } else { tab.pointer_up() }
}

test "no press that begins in dawn's first second does anything, on any button" {
  set_time_limit(5m)
  tab = just_before_dawn()
  presser = each(Presser.finger, :mouse)
  tab.set_reduced_motion(each(false, true))
  wait_for_dawns_first_frame(tab)
  shown = tab.screen()
  for _ in 0..3 {
    for button in tab.texts(css(".summary button")) {
      press(tab, presser, button, 20.0, 10.0)
      wait(40ms)
      lift(tab, presser)
      wait(40ms)
      expect tab.screen() == shown
    }
  }

  // That took 0.96 seconds. A last press is held for long after.
  press(tab, presser, "Same reef again", 20.0, 10.0)
  wait(3s)
  lift(tab, presser)
  expect tab.screen() == shown

  press(tab, presser, "Same reef again", 20.0, 10.0)
  lift(tab, presser)
  expect not is_dawn(tab)
}

test "a press on the sea that's held into dawn does nothing, and the keys still work the buttons" {
  set_time_limit(5m)
  tab = just_before_dawn()
  presser = each(Presser.finger, :mouse)
  press(tab, presser, css(".sea"), 100.0, 430.0)
  wait_for_dawns_first_frame(tab)
  button = tab.bounding_box("Drift a new reef")
  expect button.overlaps(BoundingBox { x: 100.0, y: 430.0, width: 1.0, height: 1.0 })
  wait(1500ms)
  lift(tab, presser)
  expect is_dawn(tab)
  tab.press_in("Drift a new reef", "enter")
  expect not is_dawn(tab)
}
