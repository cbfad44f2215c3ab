import test_tabs { BrowserTab, css, open_tab, role, wait }

with test_tabs

// A small window and few frames keep a test quick, and change nothing about the night.
fn begin_night() -> BrowserTab {
  tab = open_tab("/?reef=1")
  tab.resize(640, 400)
  tab.set_frame_rate(10)
  tab.click("Begin the night")
  tab
}

fn time_left(tab: BrowserTab) -> Text { tab.texts(role(:timer)).join("") }

test "the page opens on dark blue water, and the night waits for the player" {
  tab = open_tab("/")
  tab.set_frame_rate(10)
  wait(2s)
  water = tab.color_at(css(".sea"), 20.0, 20.0)
  expect water.a == 255 and water.r < water.g < water.b < 160

  tab.press("enter")
  expect time_left(tab) == "1:30" and tab.texts(css(".eaten")) == ["0 eaten"]
  wait(2500ms)
  expect time_left(tab) == "1:28"
}

test "a pause stops the clock until the player drifts on" {
  tab = begin_night()
  wait(1500ms)
  match each("button", "escape", "p", "hidden") {
    "button" => tab.click("Pause")
    "hidden" => {
      tab.hide()
      tab.show()
    }
    key => tab.press(key)
  }

  wait(10s)
  expect tab.is_visible("Slack water") and time_left(tab) == "1:29"
  tab.click("Drift on")
  wait(1s)
  expect not tab.is_visible("Slack water") and time_left(tab) == "1:28"
}

test "starting over from a pause begins a whole night" {
  tab = begin_night()
  wait(3s)
  tab.click("Pause")
  tab.click("Start over")
  expect time_left(tab) == "1:30" and not tab.is_visible("Slack water")
}
