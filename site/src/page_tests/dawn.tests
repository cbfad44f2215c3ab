// What dawn shows of the night that was played, and what it saves.
import test_tabs { BrowserTab, css, role, wait }
import ../paint/chart
import ../paint/portrait
import ../rules/branches { Branch, arm_of, name_of }
import ../sea/aims { right_held }
import ../sea/geometry { Vector }
import ../sea/night { Night }
import ../sea/reef { Seed }
import ./numerals
import ./tools {
  begin_night, begin_with_right_held, curl_into_first_fan, hurry_to_dawn, open_title, time_left,
}

with test_tabs

const reef_number = 216

// What a night should come to, tallied from what happens in each tick and not from its own totals.
data Expected {
  night: Night,
  catches: List<Int> = List.filled(155, 0),
  fans: Set<Int> = Set(),
  mantas: Set<Int> = Set(),
  riding_ticks: Int = 0,
  tears: Int = 0,
  slips: List<Vector> = [],
  // Places where the star was riding, where it was swinging from a fan, and where it was adrift.
  ridden: List<Vector> = [],
  swung: List<Vector> = [],
  adrift: List<Vector> = [],
  distance: F64 = 0.0,
}

fn night_with_right_held(seed: Seed) -> Expected {
  var expected = Expected { night: Night(seed) }
  while not expected.night.is_over() {
    was_at: Vector = copy expected.night.star.position
    for event in expected.night.advance(right_held) {
      if event is :snared(_, branch) { expected.catches[branch] += 1 }
      if event is :gripped(_, :twig(fan, _)) { expected.fans.add(fan) }
      if event is :gripped(_, :spot(manta, _)) { expected.mantas.add(manta) }
      if event is :torn(_) { expected.tears += 1 }
      if event is :slipped(point) { expected.slips.push(point) }
    }

    if expected.night.star.clinging.grips.all.any(grip => grip.hold is :spot(_, _)) {
      expected.riding_ticks += 1
      if expected.night.ticks % 5 == 0 { expected.ridden.push(was_at) }
    } else if expected.night.ticks % 20 == 0 {
      is_adrift = expected.night.star.clinging.grips.is_empty()
      if is_adrift { expected.adrift.push(was_at) } else { expected.swung.push(was_at) }
    }

    expected.distance += (expected.night.star.position - was_at).length()
  }

  expected
}

fn play_with_right_held(expected: Expected) -> BrowserTab {
  tab = begin_with_right_held(expected.night.reef.seed, :tiny)
  wait(93s)
  expect tab.texts(css(".eaten")) == ["{expected.catches.sum()} eaten"]
  wait(2s)
  tab.resize(1280, 800)
  wait(3s)
  tab
}

// Where a point in the sea is drawn, from the chart's corner.
fn chart_pixel(tab: BrowserTab, night: Night, point: Vector) -> Vector {
  lens = chart.camera_for(night.trail)
  lens.to_screen(point) * (tab.bounding_box(css(".trail")).width / lens.size.x)
}

// The color of the chart at a point in the sea.
fn chart_color(tab: BrowserTab, night: Night, point: Vector) -> test_tabs.TestColor {
  pixel = chart_pixel(tab, night, point)
  tab.color_at(css(".trail"), pixel.x, pixel.y)
}

fn expect_figures(tab: BrowserTab, expected: Expected) {
  expect expected.catches.sum() > 50
    and expected.fans.size > 0
    and expected.tears > expected.fans.size
  expect tab.texts(css("h1")) == ["{expected.catches.sum()} morsels eaten"]
  expect tab.texts(css(".figures dt"))
    == ["Trail", "Fans caught", "Mantas ridden", "Time riding", "Grips torn"]
  [length, fans, mantas, riding, tears] =
    tab.texts(css(".figures dd")) else panic("a figure is missing")
  expect expected.mantas.size == 2 and mantas == "2"
  expect riding == "{(F64(expected.riding_ticks) / 60.0).round()} s"
  expect fans == "{expected.fans.size}" and tears == "{expected.tears}"

  // The trail cuts the corners of the smallest wobbles, so it's a little short.
  meters = length.strip_suffix(" m")?.to_float() else panic("the trail has no length")
  expect 0.98 < meters * 500.0 / expected.distance < 1.005
}

fn expect_trail(tab: BrowserTab, expected: Expected) {
  night = expected.night
  for steps in night.trail.steps.chunks(night.trail.steps.size / 12) {
    color = chart_color(tab, night, steps[0].position)
    expect if steps[0].motion == :riding { color.b > 220 } else { color.r > 220 }
  }

  expect chart_color(tab, night, Vector { x: 0.0, y: 1300.0 }).r < 100

  // The trail is blue for a ride, gold for a swing and white for a drift, except where one is drawn
  // over another.
  expect tab.is_visible("Riding a manta")
  expect 2 * expected.ridden.count(point => {
    color = chart_color(tab, night, point)
    color.r < 100 and color.b > 220
  }) > expected.ridden.size

  expect 2 * expected.swung.count(point => chart_color(tab, night, point).b < 120)
    > expected.swung.size
  expect 2 * expected.adrift.count(point => chart_color(tab, night, point).b > 200)
    > expected.adrift.size
}

fn arm_total(expected: Expected, arm: Int) -> Int {
  var total = 0
  for branch, caught in expected.catches {
    if arm_of(branch) == arm { total += caught }
  }

  total
}

// Returns what the caption then says.
fn point_at_pearl(tab: BrowserTab, branch: Branch) -> Text {
  canvas = css("#portrait")
  scale = tab.bounding_box(canvas).width / portrait.side
  pearl = portrait.lens.to_screen(portrait.pearl_of(branch)) * scale
  tab.point_at(canvas, pearl.x, pearl.y)
  tab.texts(css(".portrait figcaption")).join("")
}

// A pearl is green, and neither a bare branch nor the water behind it is.
fn expect_portrait(tab: BrowserTab, expected: Expected) {
  canvas = css("#portrait")
  scale = tab.bounding_box(canvas).width / portrait.side
  for branch, caught in expected.catches {
    edge = portrait.lens.to_screen(portrait.pearl_of(branch) + Vector { x: 4.2, y: 0.0 }) * scale
    if caught >= 10 { continue }  // Two digits cover that part of a pearl.
    color = tab.color_at(canvas, edge.x, edge.y)
    expect (color.a == 255 and color.g > color.r + 20) == (caught > 0)
  }

  // The best catch has a pearl that's nearly twice as wide as a single morsel's.
  best = expected.catches.find(expected.catches.max() else 0) else panic("there are no branches")
  rim = portrait.lens.to_screen(portrait.pearl_of(best) + Vector { x: 0.0, y: 8.0 }) * scale
  expect tab.color_at(canvas, rim.x, rim.y).g > 230

  expect point_at_pearl(tab, 2)
    == "Branch C caught {expected.catches[2]}, and carried {arm_total(expected, 2)} inward."
  expect tab.texts(css(".arms b")) == List.filled_by(5, arm => "{arm_total(expected, arm)}")
}

// Reads one pearl for each number that's on show, a pixel of the canvas at a time.
fn expect_digits(tab: BrowserTab, expected: Expected) {
  canvas = css("#portrait")
  scale = tab.bounding_box(canvas).width / portrait.side
  pixel = portrait.side / 1300.0
  for caught in 1..=12 {
    branch = expected.catches.find(caught) else panic("this night has each catch from 1 to 12")
    (width, height) = (24 * "{caught}".size, 32)
    corner = portrait.lens.to_screen(portrait.pearl_of(branch))
      - Vector { x: F64(width), y: F64(height) } * (pixel / 2.0)
    loops = numerals.loops_in_glyphs(width, height, (x, y) => {
      point = (corner + Vector { x: F64(x), y: F64(y) } * pixel) * scale
      tab.color_at(canvas, point.x, point.y).g < 120
    })

    expect (caught, loops) == (caught, numerals.loops_in_number(caught))
  }
}

fn expect_table(tab: BrowserTab, expected: Expected) {
  tab.click("Every branch")
  expect tab.texts(css("tbody td"))[1] == "{expected.catches.max() else 0}"

  // Only the rows in view are drawn, so this scrolls through them.
  names = List.filled_by(155, branch => name_of(branch))
  var seen = Set<Int>()
  for _ in 0..14 {
    for row in tab.texts(css("tbody td")).chunks(3) {
      branch = names.find(row[0]) else panic("no such branch")
      expect row[1] == "{expected.catches[branch]}"
      if branch < 5 { expect row[2] == "{arm_total(expected, branch)}" }
      seen.add(branch)
    }

    tab.scroll_by(role(:dialog), 0.0, 500.0)
    wait(500ms)
  }

  expect seen.size == 155
  tab.press("escape")
}

test "dawn shows the night that was played, and the next night starts afresh" {
  set_time_limit(5m)
  expected = night_with_right_held(reef_number)
  tab = play_with_right_held(expected)
  expect tab.is_visible("Dawn on reef 216")
  expect_figures(tab, expected)
  expect_trail(tab, expected)
  expect_digits(tab, expected)
  expect_portrait(tab, expected)
  expect_table(tab, expected)

  expect 150 <= expected.catches.sum() < 400
  expect tab.texts(css(".verdict")) == ["A light supper. It's your best yet."]
  tab.click("Copy a link to this reef")
  expect tab.is_visible("Link copied.") and (tab.copied() else "").ends_with("/?reef=216")

  tab.click("Same reef again")
  expect time_left(tab) == "1:30" and tab.texts(css(".eaten")) == ["0 eaten"]
  tab.reload()
  expect tab.is_visible("Your best night: {expected.catches.sum()} morsels")
}

test "on reef 38, Right held all night eats 524 morsels, and dawn shows where they were caught" {
  set_time_limit(5m)
  tab = play_with_right_held(night_with_right_held(38))
  expect tab.texts(css("h1")) == ["524 morsels eaten"]
  expect tab.texts(css(".figures dd")) == ["39.2 m", "7", "1", "12 s", "20"]
  expect tab.texts(css(".arms b")) == ["152", "107", "134", "52", "79"]
  expect point_at_pearl(tab, 2) == "Branch C caught 13, and carried 134 inward."
  tab.click("Every branch")
  expect tab.texts(css("tbody td"))[..6] == ["C-LLRL", "15", "15", "A-RLLR", "14", "14"]
}

test "a night that only ties the best score isn't a best night" {
  set_time_limit(5m)
  tab = begin_night(38, :tiny, saved: `{"best": 524}`)
  tab.key_down("d")
  hurry_to_dawn(tab)
  expect tab.texts(css("h1")) == ["524 morsels eaten"]
  expect tab.texts(css(".verdict")) == ["A good night's feeding. Your best is 524."]
}

test "Left and Right held together cancel, and a first night with no food sets no best score" {
  set_time_limit(5m)
  tab = begin_with_right_held(7, :tiny)
  tab.key_down("left")
  hurry_to_dawn(tab)
  expect tab.texts(css("h1")) == ["0 morsels eaten"]
    and tab.texts(css(".figures dd"))[0] == "19.2 m"
  expect tab.texts(css(".verdict")) == ["A hungry night."]
  tab.reload()
  expect tab.is_visible("Begin the night") and not tab.has_text(css(".title"), "Your best night")
}

fn shows_tear(tab: BrowserTab, night: Night, point: Vector) -> Bool {
  color = chart_color(tab, night, point)
  color.r > 240 and color.g < 90
}

test "dawn neither counts nor draws a slip as a tear" {
  set_time_limit(5m)
  expected = night_with_right_held(7)
  tab = play_with_right_held(expected)
  expect_figures(tab, expected)
  expect tab.texts(css("h1")) == ["741 morsels eaten"]
  expect tab.texts(css(".figures dd")) == ["51.9 m", "3", "2", "24 s", "7"]
  expect tab.texts(css(".verdict")) == ["A feast. It's your best yet."]
  expect expected.night.trail.tears.all(point => shows_tear(tab, expected.night, point))
  expect expected.slips.map(point => shows_tear(tab, expected.night, point)) == [false, false]
}

test "a night with nothing caught still has its dawn, which leaves the best score alone" {
  set_time_limit(5m)
  tab = open_title("/?reef=nonsense", :tiny)
  tab.store(:local, "basket-star", `{"best": 12}`)
  tab.press("enter")
  wait(97s)
  expect tab.texts(css("h1")) == ["0 morsels eaten"]
  expect tab.texts(css(".verdict")) == ["A hungry night. Your best is 12."]
  expect tab.texts(css(".arms b")) == ["0", "0", "0", "0", "0"]
  expect tab.texts(css(".figures dd"))[1..] == ["0", "0", "0 s", "0"]
  expect not tab.overflows_horizontally(css(".dawn"))

  tab.click("Drift a new reef")
  expect time_left(tab) == "1:30"
}

fn is_in_frame(tab: BrowserTab, night: Night, point: Vector) -> Bool {
  (frame, picture) = (tab.bounding_box(css(".frame")), tab.bounding_box(css(".trail")))
  pixel = chart_pixel(tab, night, point)
  0.0 < picture.x + pixel.x - frame.x < frame.width
    and 0.0 < picture.y + pixel.y - frame.y < frame.height
}

test "a long night's chart opens on its start, is mostly sea, and can be dragged to its end" {
  set_time_limit(5m)
  night = night_with_right_held(7).night
  tab = begin_with_right_held(7, :tiny, saved: `{"best": 800, "is_muted": false}`)
  wait(93s)
  tab.key_up("right")
  (width, height) = each((1280, 720), (390, 800))
  tab.resize(width, height)
  wait(5s)
  expect tab.has_text(css(".verdict"), "Your best is 800.")

  (start, end) = (night.trail.steps[0].position, night.trail.end())
  expect is_in_frame(tab, night, start) and chart_color(tab, night, start).r > 220
  expect not is_in_frame(tab, night, end) and tab.is_visible("Drag the chart to follow the trail.")

  // The chart is as tall as its frame, and keeps its shape.
  (frame, picture) = (tab.bounding_box(css(".frame")), tab.bounding_box(css(".trail")))
  size = chart.camera_for(night.trail).size
  expect picture.y.is_near(frame.y, 1.0) and picture.height.is_near(frame.height, 1.0)
  expect (picture.width / picture.height).is_near(size.x / size.y, 0.05)

  // Below the surface the sunrise's orange gives way to the veil over the sea.
  surface = chart_pixel(tab, night, Vector {}).y
  expect surface < frame.height / 3.0
  expect tab.color_at(css(".trail"), 5.0, surface - 3.0).r > 235
  expect tab.color_at(css(".trail"), 5.0, surface + 3.0).r < 200

  tab.scroll_by(css(".dawn"), 0.0, frame.y - 10.0)
  for _ in 0..9 {
    tab.point_at(css(".frame"), frame.width - 10.0, 100.0)
    tab.pointer_down()
    tab.point_at(css(".frame"), 10.0, 100.0)
    tab.pointer_up()
  }

  wait(1s)
  expect is_in_frame(tab, night, end)
}

test "on a phone, dawn shows the trail of a star that never left its first fan" {
  set_time_limit(5m)
  tab = begin_night(1, :small)
  curl_into_first_fan(tab)
  wait(1s)
  hurry_to_dawn(tab)
  tab.pointer_up()

  // So short a trail is drawn in the middle of the chart, and may be at any depth.
  (frame, chart) = (tab.bounding_box(css(".frame")), tab.bounding_box(css(".trail")))
  expect frame.x < chart.x + 0.4 * chart.width
    and chart.x + 0.6 * chart.width < frame.x + frame.width
  expect chart.y.is_near(frame.y, 1.0) and chart.height.is_near(frame.height, 1.0)

  // Turned on its side, the phone has room for the whole chart.
  tab.resize(800, 360)
  wait(1s)
  expect tab.bounding_box(css(".trail")).width.is_near(tab.bounding_box(css(".frame")).width, 1.0)
}
