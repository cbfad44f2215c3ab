// The title, and the ways in which a night begins.
import test_tabs { css, open_tab, wait }
import ./tools { Area, begin_night, find_star, hurry_to_dawn, open_title, time_left }

with test_tabs

test "the page opens on dark blue water, and the night waits for the player" {
  set_time_limit(120s)
  tab = open_tab("/")
  tab.set_frame_rate(10)
  wait(2s)
  water = tab.color_at(css(".sea"), 20.0, 20.0)
  expect water.a == 255 and water.r < water.g < water.b < 160

  tab.press("enter")
  expect time_left(tab) == "1:30" and tab.texts(css(".eaten")) == ["0 eaten"]
  wait(2500ms)
  expect time_left(tab) == "1:28"
}

test "however a night begins, the star is in sight from its first frames" {
  set_time_limit(5m)
  tab = open_title("/", :small)
  tab.set_frame_rate(4)
  way = each("begun", "started over", "replayed behind the title")
  if way == "replayed behind the title" { wait(67750ms) } else { tab.press("enter") }
  if way == "started over" {
    tab.key_down("right")
    wait(20s)
    tab.press("p")
    tab.click("Start over")
  }

  // This looks along an upright line, where the camera should have put the star.
  x = if way == "replayed behind the title" { 461 } else { 245 }
  for _ in 0..2 {
    wait(250ms)
    expect find_star(tab, Area { left: x, right: x + 1, top: 150, bottom: 250 }, 4) is not none
  }
}

test "starting over from a pause begins a whole night" {
  set_time_limit(120s)
  tab = begin_night(1, :small)
  wait(3s)
  tab.click("Pause")
  tab.click("Start over")
  expect time_left(tab) == "1:30" and not tab.is_visible("Slack water")
}

test "a false start leaves no trace in the night that starts over" {
  set_time_limit(5m)
  tab = begin_night(9999, :tiny)
  if each(true, false) {
    tab.key_down("up")
    wait(10s)
    tab.key_up("up")
    tab.press("p")
    tab.click("Start over")
  }

  tab.key_down("right")
  hurry_to_dawn(tab)
  expect tab.is_visible("Dawn on reef 9999") and tab.texts(css("h1")) == ["939 morsels eaten"]
  expect tab.texts(css(".figures dd")) == ["52.2 m", "12", "1", "1 s", "34"]
  expect tab.texts(css(".verdict")) == ["A night that the reef will remember. It's your best yet."]
}

test "the page survives whatever is clicked and pressed" {
  set_time_limit(120s)
  begin_night(1, :small).run_random_steps(25)
}
