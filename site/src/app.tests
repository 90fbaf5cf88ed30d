import test_tabs { css }
import vectors { vec2 }
import ./browsing { drag, expect_to_fit, home_of, is_won, open_lake, open_nearly_won, start_of }

with test_tabs

test "on a phone, the lake and its buttons fit, and a notice doesn't move them" {
  tab = open_lake(1)
  tab.resize(360, 700, pixel_ratio: 2.0)
  expect not tab.overflows_horizontally(css("html"))
    and not tab.overflows_horizontally(css(".tools"))
  tools = tab.bounding_box(css(".tools"))
  expect tools.y + tools.height < 700.0
  drag(tab, start_of(1, 0), home_of(1, 1))
  expect tab.is_visible(css(".notice")) and tab.bounding_box(css(".tools")) == tools
  drag(tab, start_of(1, 1), home_of(1, 1))
  expect is_won(tab)
}

test "a hint's notice doesn't move the buttons under the longest wild story" {
  tab = open_lake(14)
  tools = tab.bounding_box(css(".tools"))
  tab.click("Hint")
  expect tab.is_visible(css(".notice")) and tab.bounding_box(css(".tools")) == tools
}

test "on a small phone, the Reset button isn't cut off" {
  tab = open_lake(1)
  tab.resize(320, 568)
  reset = tab.bounding_box("Reset")
  expect reset.x + reset.width <= 320.0
}

test "no words or controls run off the side of any screen, before or after a win" {
  set_time_limit(120s)
  for tab in [open_lake(538), open_nearly_won(413, 1, vec2(0.0, 0.0))] {
    for (width, height) in [
      (280, 653), (320, 568), (344, 882), (360, 700), (568, 320), (620, 500), (768, 1024),
    ] {
      tab.resize(width, height)
      expect not tab.overflows_horizontally(css(".tools"))
      expect_to_fit(tab, "main :is(h1, h2, h3, p, button, .lamps)", width)
    }
  }
}

test "on a phone that's turned sideways, the whole lake stays in view" {
  tab = open_lake(1)
  tab.resize(800, 360)
  tab.click("Lake 12, The Long Night, not matched yet")
  lake = tab.bounding_box(css("canvas"))
  expect lake.y >= 0.0 and lake.y + lake.height <= 360.0
}

test "random presses break nothing" {
  set_time_limit(180s)
  open_lake(5).run_random_steps(40)
}
