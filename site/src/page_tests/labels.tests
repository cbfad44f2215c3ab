// The labels at the foot of the window keep their places, and stay clear of the star.
import test_tabs { BrowserTab, css, wait }
import ./tools { Area, begin_night, find_star }

with test_tabs

// Each label is wholly in the window, and clear of the star and of the others.
fn expect_all_in_sight(tab: BrowserTab, width: Int, height: Int) {
  // The camera keeps the star a little left of the window's middle.
  area = Area { left: width / 4, right: width * 11 / 20, top: height / 5, bottom: height }
  star = find_star(tab, area, max(width, height) / 110) else panic("the star isn't in sight")
  labels = tab.bounding_boxes(css(".surge, .ride, .pull, .hint"))
  for label in labels {
    expect not label.overlaps(star)
    expect label.x >= 0.0 and label.x + label.width <= F64(width)
    expect label.y >= 0.0 and label.y + label.height <= F64(height)
    expect labels.count(other => other.overlaps(label)) == 1
  }
}

test "on reef 38 at 1:14, a star on the sand is clear of Surge and the hint, either way up" {
  set_time_limit(120s)
  tab = begin_night(38, :tiny)
  (width, height) = each((390, 664), (664, 390))
  tab.resize(width, height)
  wait(16500ms)
  expect tab.is_visible("1:14") and tab.is_visible("Surge")
  expect tab.has_text(css(".hint"), "A manta! Reach for it")
  expect_all_in_sight(tab, width, height)
}

// The player dives, curls, and climbs off the sand again, which takes the star past low fans.
test "in windows of every shape, no label covers a curled star, however low it goes" {
  set_time_limit(5m)
  tab = begin_night(38, :tiny)
  (width, height) = each((360, 640), (640, 360), (360, 1200), (1600, 360), (1280, 720))
  tab.resize(width, height)
  for key in ["down", "right", "down", "up", "down", "right", "down", "right"] {
    tab.key_down(key)
    wait(1500ms)
    tab.key_up(key)
    wait(750ms)
    expect_all_in_sight(tab, width, height)
  }
}

// On reef 38, a star that's held open to the right meets fans, a manta and surges, in many mixes.
test "each label keeps its place while the others come and go" {
  set_time_limit(5m)
  tab = begin_night(38, :tiny)
  (width, height) = each((360, 640), (640, 360))
  tab.resize(width, height)
  tab.key_down("right")
  var places = Map<Text, (F64, F64)>()
  for _ in 0..4 * 36 {
    wait(250ms)
    for label in [".surge", ".ride", ".pull", ".hint"] {
      if tab.count(css(label)) == 0 { continue }
      box = tab.bounding_box(css(label))
      place = (box.x + box.width / 2.0, box.y)
      (x, y) = places.get_or_insert(label, place)
      expect place.0.is_near(x, 1.0) and place.1.is_near(y, 1.0)
    }
  }

  expect places.size == 4
}
