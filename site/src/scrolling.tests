// What's in view after going to a lake.
import test_tabs { BrowserTab, css }
import ./browsing { heading, open_lake }

with test_tabs

fn scroll_to_bottom(tab: BrowserTab) {
  tab.scroll_by("Played lakes", 0.0, 2000.0)
  expect page_top(tab) < 0.0
}

fn page_top(tab: BrowserTab) -> F64 { tab.bounding_box(css("main")).y }

// The page scrolls by whole pixels, and a box can end partway through one.
fn shows_name_and_lake(tab: BrowserTab, window_height: Int) -> Bool {
  tab.bounding_boxes(css(".heading, canvas"))
    .all(box => box.y > -1.0 and box.y + box.height < F64(window_height) + 1.0)
}

test "on a phone, the lake that's chosen comes into view with its name" {
  set_time_limit(120s)
  tab = open_lake(412)
  for key in ["n", "left"] { tab.press(key) }
  tab.resize(320, 640)
  tab.visit("/?lake=1")
  ways: List<(List<Str>, Str)> = [
    (["Lake 10, Compass Work, not matched yet"], "Compass Work"),
    (["Random lake"], "Wild Lake"),
    (["Played lakes", "Lake 412, Wild Lake, not matched yet"], "Wild Lake"),
    (["Lake 1, First Light, not matched yet"], "First Light"),
    (["Make a lake"], "Unnamed Lake"),
    (["Lake 1, First Light, not matched yet"], "First Light"),
  ]

  for (buttons, name) in ways {
    scroll_to_bottom(tab)
    for button in buttons { tab.tap(button) }
    expect heading(tab)[1] == name and shows_name_and_lake(tab, 640)
  }
}

test "on a wide screen, Random lake stays under the mouse" {
  tab = open_lake(1)
  tab.resize(1366, 625)
  scroll_to_bottom(tab)
  (top, button) = (page_top(tab), tab.bounding_box("Random lake"))
  tab.point_at("Random lake", button.width / 2.0, button.height / 2.0)
  for _ in 0..2 {
    before = tab.address()
    tab.pointer_down()
    tab.pointer_up()
    expect tab.address() != before and page_top(tab) == top
  }
}
