import test_tabs { BrowserTab, css, open_tab, role, wait }
import ./sea/aim { Aim }
import ./sea/geometry { Vector }
import ./sea/night { Night }

with test_tabs

const reef_number = 1

// What a night should come to, tallied from what happens in each tick and not from its own totals.
data Expected {
  night: Night,
  catches: List<Int> = List.filled(155, 0),
  fans: Set<Int> = Set(),
  tears: Int = 0,
  distance: F64 = 0.0,
}

fn night_with_right_held() -> Expected {
  var expected = Expected { night: Night(reef_number) }
  while not expected.night.is_over() {
    was_at: Vector = copy expected.night.star.position
    for event in expected.night.advance(Aim { direction: 0.0, width: 1.0 }) {
      if event is :snared(_, branch) { expected.catches[branch] += 1 }
      if event is :gripped(_, fan) { expected.fans.add(fan) }
      if event is :torn(_) { expected.tears += 1 }
    }

    expected.distance += (expected.night.star.position - was_at).length()
  }

  expected
}

fn play_with_right_held() -> BrowserTab {
  tab = open_tab("/?reef={reef_number}")
  tab.resize(320, 200)
  tab.set_frame_rate(4)
  tab.press("enter")
  tab.key_down("right")
  wait(95s)
  tab.resize(1280, 800)
  wait(3s)
  tab
}

// The color of the chart at a point in the sea.
fn chart_color(tab: BrowserTab, night: Night, point: Vector) -> test_tabs.TestColor {
  scale = tab.bounding_box(css(".trail")).width / chart.size.x
  pixel = chart.camera_for(night.trail).to_screen(point) * scale
  tab.color_at(css(".trail"), pixel.x, pixel.y)
}

fn expect_figures(tab: BrowserTab, expected: Expected) {
  expect expected.catches.sum() > 50
    and expected.fans.size > 0
    and expected.tears > expected.fans.size
  expect tab.texts(css("h1")) == ["{expected.catches.sum()} morsels eaten"]
  [length, fans, tears] = tab.texts(css(".figures dd")) else panic("there should be three figures")
  expect fans == "{expected.fans.size}" and tears == "{expected.tears}"

  // The trail cuts the corners of the smallest wobbles, so it's a little short.
  meters = length.strip_suffix(" m")?.to_float() else panic("the trail has no length")
  expect 0.98 < meters * 500.0 / expected.distance < 1.005
}

fn expect_trail(tab: BrowserTab, night: Night) {
  for steps in night.trail.steps.chunks(night.trail.steps.size / 12) {
    expect chart_color(tab, night, steps[0].position).r > 220
  }

  expect chart_color(tab, night, Vector { x: 0.0, y: 1300.0 }).r < 100
}

test "dawn shows the night that was played, and the next night starts afresh" {
  set_time_limit(5m)
  expected = night_with_right_held()
  tab = play_with_right_held()
  expect tab.is_visible("Dawn on reef 1")
  expect_figures(tab, expected)
  expect_trail(tab, expected.night)

  tab.click("Same reef again")
  expect tab.texts(role(:timer)) == ["1:30"] and tab.texts(css(".eaten")) == ["0 eaten"]
}
