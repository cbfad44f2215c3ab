import test_tabs { BrowserTab, becomes_true, css, open_tab, role, wait }
import ./page_tools {
  Area, begin_night, begin_with_right_held, curl_into_first_fan, find_star, hint, hurry_to_dawn,
  keep_on_mark, open_title, point_downstream, pull_percent, time_left, wait_for_hint,
}
import ./sea/aim { Aim }
import ./sea/night { Night }

with test_tabs

test "the page opens on dark blue water, and the night waits for the player" {
  set_time_limit(120s)
  tab = open_tab("/")
  tab.set_frame_rate(10)
  wait(2s)
  water = tab.color_at(css(".sea"), 20.0, 20.0)
  expect water.a == 255 and water.r < water.g < water.b < 160

  tab.press("enter")
  expect time_left(tab) == "1:30" and tab.texts(css(".eaten")) == ["0 eaten"]
  wait(2500ms)
  expect time_left(tab) == "1:28"
}

test "however a night begins, the star is in sight from its first frames" {
  set_time_limit(5m)
  tab = open_title("/", :small)
  tab.set_frame_rate(4)
  way = each("begun", "started over", "replayed behind the title")
  if way == "replayed behind the title" { wait(67750ms) } else { tab.press("enter") }
  if way == "started over" {
    tab.key_down("right")
    wait(20s)
    tab.press("p")
    tab.click("Start over")
  }

  // This looks along an upright line, where the camera should have put the star.
  x = if way == "replayed behind the title" { 461 } else { 245 }
  for _ in 0..2 {
    wait(250ms)
    expect find_star(tab, Area { left: x, right: x + 1, top: 150, bottom: 250 }, 4) is not none
  }
}

test "a pause stops the clock until the player drifts on" {
  set_time_limit(120s)
  tab = begin_night(1, :small)
  wait(1500ms)
  match each("button", "escape", "p", "hidden") {
    "button" => tab.click("Pause")
    "hidden" => {
      tab.hide()
      tab.show()
    }
    key => tab.press(key)
  }

  wait(3s)
  expect tab.is_visible("Slack water") and time_left(tab) == "1:29"
  tab.click("Drift on")
  wait(1s)
  expect not tab.is_visible("Slack water") and time_left(tab) == "1:28"
}

test "holding Escape pauses the night, and leaves it paused" {
  set_time_limit(120s)
  tab = begin_night(1, :small)
  tab.key_down("escape")
  tab.key_repeat("escape")
  expect tab.is_visible("Slack water")
}

// Whether the night is paused, and whether the sound is off.
fn switches(tab: BrowserTab) -> (Bool, Bool) {
  (tab.is_visible("Slack water"), tab.count(css(`[aria-label="Turn sound on"]`)) == 1)
}

test "each shortcut does its job once, however long it's held, in a night and in a pause" {
  set_time_limit(120s)
  tab = begin_night(1, :small)
  for (key, expected) in [
    ("m", (false, true)),
    ("p", (true, true)),
    ("m", (true, false)),
    ("p", (true, false)),
    ("escape", (false, false)),
    ("escape", (true, false)),
  ] {
    tab.key_down(key)
    for _ in 0..3 {
      expect (key, switches(tab)) == (key, expected)
      tab.key_repeat(key)
    }

    tab.key_up(key)
  }
}

test "a paused sea is still there after the window moves to a sharper screen" {
  set_time_limit(120s)
  tab = begin_night(1, :small)
  wait(1s)
  tab.press("p")
  tab.resize(640, 400, pixel_ratio: 2.0)
  wait(1s)
  expect tab.color_at(css(".sea"), 20.0, 20.0).a == 255
}

test "a sea that's standing still fills the window, however its size or sharpness changes" {
  set_time_limit(120s)
  tab = open_tab("/")
  tab.set_frame_rate(10)
  if each("title", "pause") == "title" {
    tab.set_reduced_motion(true)
  } else {
    tab.press("enter")
    tab.press("p")
  }

  for (width, ratio) in [(640, 1.0), (640, 2.0), (640, 1.0), (800, 1.0), (400, 2.0)] {
    tab.resize(width, width / 2, pixel_ratio: ratio)
    wait(300ms)
    corner = tab.color_at(css(".sea"), F64(width - 5), F64(width / 2 - 5))
    expect (width, ratio, corner.a) == (width, ratio, 255)
  }
}

test "starting over from a pause begins a whole night" {
  set_time_limit(120s)
  tab = begin_night(1, :small)
  wait(3s)
  tab.click("Pause")
  tab.click("Start over")
  expect time_left(tab) == "1:30" and not tab.is_visible("Slack water")
}

test "with a mouse, a player who follows the hints catches a fan, feeds and lets go" {
  set_time_limit(120s)
  tab = begin_night(1, :small)
  curl_into_first_fan(tab)
  wait(1s)
  tab.pointer_up()
  wait(3s)
  expect tab.texts(css(".pull")) == ["Pull on 6 grips"] and hint(tab).starts_with("Open downstream")
  expect tab.texts(css(".eaten")) != ["0 eaten"]

  // The meter rises with the arms open, and falls with them curled.
  expect 50 < pull_percent(tab) < 100
  tab.pointer_down()
  wait(1500ms)
  expect 0 < pull_percent(tab) < 40
  tab.pointer_up()

  keep_on_mark(tab)
  expect tab.count(css(".pull")) == 0
}

test "on a phone, dawn shows the trail of a star that never left its first fan" {
  set_time_limit(5m)
  tab = begin_night(1, :small)
  curl_into_first_fan(tab)
  wait(1s)
  hurry_to_dawn(tab)
  tab.pointer_up()

  // So short a trail is drawn in the middle of the chart, and may be at any depth.
  (frame, chart) = (tab.bounding_box(css(".frame")), tab.bounding_box(css(".trail")))
  expect frame.x < chart.x + 0.4 * chart.width
    and chart.x + 0.6 * chart.width < frame.x + frame.width
  expect chart.y.is_near(frame.y, 1.0) and chart.height.is_near(frame.height, 1.0)

  // Turned on its side, the phone has room for the whole chart.
  tab.resize(800, 360)
  wait(1s)
  expect tab.bounding_box(css(".trail")).width.is_near(tab.bounding_box(css(".frame")).width, 1.0)
}

test "with a finger, lifting it catches the fan, and so does an interrupted touch" {
  set_time_limit(120s)
  tab = begin_night(1, :small)
  point_downstream(tab)  // The finger has to take over from a resting mouse.
  tab.finger_down(css(".sea"), 620.0, 170.0)
  wait_for_hint(tab, "When your tips light up, lift your finger")
  wait(1500ms)
  if each(true, false) { tab.finger_up() } else { tab.cancel_touch() }
  wait(3s)
  expect tab.texts(css(".pull")) == ["Pull on 6 grips"]
}

test "a finger goes on steering after a second one has brushed the screen" {
  set_time_limit(120s)
  tab = begin_night(1, :small)
  tab.finger_down(css(".sea"), 300.0, 70.0)
  tab.finger_down(css(".sea"), 500.0, 200.0, finger: 2)
  tab.finger_up(finger: 2)
  wait(7s)
  expect hint(tab).starts_with("When your tips light up")
}

test "with keys, a star sinks while none is held, and climbs while Up is" {
  set_time_limit(120s)
  tab = begin_night(1, :small)
  point_downstream(tab)  // The keys have to take over from a resting mouse.
  tab.press("left")
  expect hint(tab) == "Hold an arrow key, and that side opens."
  wait_for_hint(tab, "Open upward to climb")
  tab.key_down("up")
  wait(1600ms)
  expect hint(tab).starts_with("Sail for the next")
}

test "a key that's let go during a pause doesn't stay held" {
  set_time_limit(120s)
  tab = begin_night(1, :small)
  tab.key_down("up")
  tab.hide()
  tab.show()
  tab.press("enter")
  wait_for_hint(tab, "Open upward to climb")
}

test "a key that's let go in another window at dawn doesn't steer the next night" {
  set_time_limit(5m)
  tab = begin_night(1, :small)
  tab.key_down("down")
  hurry_to_dawn(tab)
  tab.hide()
  tab.show()
  tab.resize(640, 400)
  tab.press_in("Same reef again", "enter")
  point_downstream(tab)
  expect hint(tab) == "Point where you want to go, and that side opens."
}

test "whatever is held when the window is left is let go, on any screen" {
  set_time_limit(5m)
  tab = open_title("/?reef=1", :small)
  tab.set_frame_rate(4)
  screen = each("title", "night", "pause", "dawn")
  if screen != "title" {
    tab.press("enter")
    tab.finger_down(css(".sea"), 300.0, 300.0)
  }

  tab.point_at(css(if screen == "title" { ".title" } else { ".sea" }), 600.0, 200.0)
  tab.pointer_down()
  tab.key_down("down")
  if screen == "pause" { tab.press("p") }
  if screen == "dawn" { hurry_to_dawn(tab) }
  tab.hide()
  tab.show()
  tab.resize(640, 400)
  tab.press_in(css("button.primary"), "enter")

  // Any one of the three would sink the star, if it were still held.
  tab.point_at(css(".sea"), 300.0, 10.0)
  wait(7s)
  expect not hint(tab).starts_with("Open upward") and time_left(tab) == "1:23"
}

test "the sound stays off after a reload, until M turns it on" {
  set_time_limit(120s)
  tab = begin_night(1, :small)
  tab.click("Turn sound off")
  tab.reload()
  tab.click("Begin the night")
  expect tab.is_visible("Turn sound on")
  tab.press("m")
  expect tab.is_visible("Turn sound off")
}

test "the page survives whatever is clicked and pressed" {
  set_time_limit(120s)
  begin_night(1, :small).run_random_steps(25)
}

test "a surge is announced, and then passes" {
  set_time_limit(120s)
  tab = begin_night(1, :small)
  tab.set_frame_rate(4)
  wait(11s)
  expect not tab.is_visible("Surge")
  wait(1500ms)
  expect tab.is_visible("Surge")
  wait(6500ms)
  expect not tab.is_visible("Surge")
}

test "the hint to ease the pull is gone two seconds after the meter falls, though the surge isn't" {
  set_time_limit(120s)
  tab = begin_night(1, :small)
  curl_into_first_fan(tab)
  wait(7s)
  tab.pointer_up()
  wait_for_hint(tab, "To ease the pull, press and hold")
  expect pull_percent(tab) > 70
  tab.pointer_down()
  expect becomes_true(2s, () => pull_percent(tab) < 70)
  wait(2s)
  expect tab.is_visible("Surge") and pull_percent(tab) < 70
  expect hint(tab).starts_with("Open downstream")
}

test "over a whole night, only sunrise cuts a hint shorter than a second and a half" {
  set_time_limit(5m)
  tab = begin_with_right_held(1, :tiny)
  var shown = hint(tab), frames = 0, changes = 0
  while not shown.starts_with("The sun is rising") {
    wait(250ms)
    frames += 1
    now = hint(tab)
    if now == shown { continue }
    expect frames >= 6 or now.starts_with("The sun is rising")
    shown = now
    frames = 0
    changes += 1
  }

  expect changes > 10 and time_left(tab) == "0:00"
}

// On reef 38, a star that's held open to the right catches a manta and rides it to the end.
test "a ride shows its time left, and warns for the last two seconds, whatever pauses it has" {
  set_time_limit(5m)
  var model = Night(38), shown = List<Text>()
  tab = open_title("/?reef=38", :tiny)
  expect tab.has_text(css(".how"), "Ride a manta.")
  tab.press("enter")
  tab.key_down("right")
  while model.star.clinging.grips.ridden() is none {
    _ = model.advance(Aim { direction: 0.0, width: 1.0 })
  }

  wait(Duration.from_ms(model.ticks * 1000 / 60 - 500))
  for _ in 0..56 {
    now = tab.texts(css(".ride")).join("")
    if shown.last() != now { shown.push(now) }
    if now == "Riding: 7 s left" and not shown.has("paused") {
      tab.press("p")
      wait(1m)
      expect tab.has_text(css(".how"), "Ride a manta.") and tab.texts(css(".ride")) == [now]
      tab.key_up("right")
      tab.click("Drift on")
      tab.key_down("right")
      shown.insert(0, "paused")
    }

    wait(250ms)
  }

  calm = List.filled_by(10, gone => "Riding: {12 - gone} s left")
  expect shown[1..]
    == [""] + calm + ["The manta is tiring! 2 s left", "The manta is tiring! 1 s left", ""]
}

// On reef 7, a star that's held open to the right is snagged by a fan late in its first ride.
test "when a rider slips off a fan, the meter is left with the manta's grips, and the ride goes on" {
  set_time_limit(5m)
  right = Aim { direction: 0.0, width: 1.0 }
  var model = Night(7), held = copy model.star.clinging.grips
  while not model.advance(right).any(event => event is :slipped(_)) {
    held = model.star.clinging.grips
  }

  on_manta = held.all.count(grip => grip.hold is :spot(_, _))
  expect 1 < on_manta < held.all.size
  tab = begin_with_right_held(7, :tiny)
  wait(Duration.from_ms(model.ticks * 1000 / 60 - 1000))
  tab.set_frame_rate(60)
  expect becomes_true(2s, () => tab.texts(css(".pull")) == ["Pull on {held.all.size} grips"])
  expect becomes_true(2s, () => tab.texts(css(".pull")) == ["Pull on {on_manta} grips"])
  expect tab.texts(css(".ride")) == ["The manta is tiring! 1 s left"]
}
