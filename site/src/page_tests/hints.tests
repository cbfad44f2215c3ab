// When the hints and the warning of a surge come and go.
import test_tabs { becomes_true, wait }
import ./tools {
  begin_night, begin_with_right_held, curl_into_first_fan, hint, pull_percent, time_left,
  wait_for_hint,
}

with test_tabs

test "a surge is announced, and then passes" {
  set_time_limit(120s)
  tab = begin_night(1, :small)
  tab.set_frame_rate(4)
  wait(11s)
  expect not tab.is_visible("Surge")
  wait(1500ms)
  expect tab.is_visible("Surge")
  wait(6500ms)
  expect not tab.is_visible("Surge")
}

test "the hint to ease the pull is gone two seconds after the meter falls, though the surge isn't" {
  set_time_limit(120s)
  tab = begin_night(1, :small)
  curl_into_first_fan(tab)
  wait(7s)
  tab.pointer_up()
  wait_for_hint(tab, "To ease the pull, press and hold")
  expect pull_percent(tab) > 70
  tab.pointer_down()
  expect becomes_true(2s, () => pull_percent(tab) < 70)
  wait(2s)
  expect tab.is_visible("Surge") and pull_percent(tab) < 70
  expect hint(tab).starts_with("Open downstream")
}

test "over a whole night, only sunrise cuts a hint shorter than a second and a half" {
  set_time_limit(5m)
  tab = begin_with_right_held(1, :tiny)
  var shown = hint(tab), frames = 0, changes = 0
  while not shown.starts_with("The sun is rising") {
    wait(250ms)
    frames += 1
    now = hint(tab)
    if now == shown { continue }
    expect frames >= 6 or now.starts_with("The sun is rising")
    shown = now
    frames = 0
    changes += 1
  }

  expect changes > 10 and time_left(tab) == "0:00"
}
