// Lets go as a player would, by looking for the mark on the screen.
import test_tabs { BrowserTab, becomes_true, css, open_tab, wait }
import ./sea/geometry { Vector, at }

with test_tabs

// A place on the mark, which is the only thing in the sea that's bright yellow. In this window the
// star stays near (245, 195).
fn find_mark(tab: BrowserTab) -> Vector? {
  for y in 80..310 by 8 {
    for x in 130..360 by 8 {
      color = tab.color_at(css(".sea"), F64(x), F64(y))
      if color.r > 240 and color.g > 210 and color.b < 80 { return at(F64(x), F64(y)) }
    }
  }

  none
}

fn is_holding(tab: BrowserTab) -> Bool { tab.count(css(".pull")) == 1 }

fn begin_with_right_held(reef: Int) -> BrowserTab {
  tab = open_tab("/?reef={reef}")
  tab.resize(640, 400)
  tab.set_frame_rate(10)
  tab.press("enter")
  tab.key_down("right")
  tab
}

// The star hangs from the upstream edge of the first fan.
fn hang_on_reef_31() -> BrowserTab {
  tab = begin_with_right_held(31)
  wait(4s)
  tab.key_up("right")
  wait(2s)
  expect is_holding(tab)
  tab
}

// Calls `point` with the mark's place in each frame, until the mark has gone.
fn keep_on_mark(tab: BrowserTab, point: fn(Vector)) {
  expect find_mark(tab) is not none
  for _ in 0..10 {
    point(find_mark(tab) else return)
    wait(100ms)
  }

  expect find_mark(tab) is none
}

test "on reef 31, keeping the mouse on the mark frees the star within a second" {
  set_time_limit(120s)
  tab = hang_on_reef_31()
  keep_on_mark(tab, mark => tab.point_at(css(".sea"), mark.x, mark.y))
  expect not is_holding(tab)
}
