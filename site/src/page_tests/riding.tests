// What the page shows of a ride on a manta.
import test_tabs { becomes_true, css, wait }
import ../sea/aims { right_held }
import ../sea/night { Night }
import ./tools { begin_with_right_held, open_title }

with test_tabs

// On reef 38, a star that's held open to the right catches a manta and rides it to the end.
test "a ride shows its time left, and warns for the last two seconds, whatever pauses it has" {
  set_time_limit(5m)
  var model = Night(38), shown = List<Text>()
  tab = open_title("/?reef=38", :tiny)
  expect tab.has_text(css(".how"), "Ride a manta.")
  expect tab.has_text(css(".how"), "loop through its food for 12 seconds.")
  tab.press("enter")
  tab.key_down("right")
  while model.star.clinging.grips.ridden() is none { _ = model.advance(right_held) }

  wait(Duration.from_ms(model.ticks * 1000 / 60 - 500))
  for _ in 0..56 {
    now = tab.texts(css(".ride")).join("")
    if shown.last() != now { shown.push(now) }
    if now == "Riding: 7 s left" and not shown.has("paused") {
      tab.press("p")
      wait(1m)
      expect tab.has_text(css(".how"), "Ride a manta.") and tab.texts(css(".ride")) == [now]
      tab.key_up("right")
      tab.click("Drift on")
      tab.key_down("right")
      shown.insert(0, "paused")
    }

    wait(250ms)
  }

  calm = List.filled_by(10, gone => "Riding: {12 - gone} s left")
  expect shown[1..]
    == [""] + calm + ["The manta is tiring! 2 s left", "The manta is tiring! 1 s left", ""]
}

// On reef 7, a star that's held open to the right is snagged by a fan late in its first ride.
test "when a rider slips off a fan, the meter is left with the manta's grips, and the ride goes on" {
  set_time_limit(5m)
  var model = Night(7), held = copy model.star.clinging.grips
  while not model.advance(right_held).any(event => event is :slipped(_)) {
    held = model.star.clinging.grips
  }

  on_manta = held.all.count(grip => grip.is_on_manta())
  expect 1 < on_manta < held.all.size
  tab = begin_with_right_held(7, :tiny)
  wait(Duration.from_ms(model.ticks * 1000 / 60 - 1000))
  tab.set_frame_rate(60)
  expect becomes_true(2s, () => tab.texts(css(".pull")) == ["Pull on {held.all.size} grips"])
  expect becomes_true(2s, () => tab.texts(css(".pull")) == ["Pull on {on_manta} grips"])
  expect tab.texts(css(".ride")) == ["The manta is tiring! 1 s left"]
}
