import test_tabs { css }
import vectors { vec2 }
import ./browsing { drag, has_upwelling, home_of, is_won, lake_button, open_lake, start_of, tally }

with test_tabs

test "Undo takes back a whole drag, and a tap isn't a move" {
  tab = open_lake(2)
  drag(tab, start_of(2, 1), start_of(2, 1))
  expect tab.is_disabled("Undo") and tab.is_disabled("Reset")
  drag(tab, start_of(2, 1), home_of(2, 1))
  tab.click("Undo")
  expect tab.is_disabled("Undo") and has_upwelling(tab, start_of(2, 1))
}

test "a reset can be undone, but Undo doesn't reach into another lake" {
  tab = open_lake(2)
  drag(tab, start_of(2, 1), home_of(2, 1))
  tab.click("Reset")
  expect has_upwelling(tab, start_of(2, 1))
  tab.click("Undo")
  expect has_upwelling(tab, home_of(2, 1))
  tab.click("Lake 1, First Light, not matched yet")
  expect tab.is_disabled("Undo")
}

const lake_2 = "Lake 2, Three Ways, not matched yet"
const lake_3 = "Lake 3, Hall of Mirrors, not matched yet"

test "Undo outlasts a press on the lake's own button, and a look at another lake" {
  set_time_limit(120s)
  tab = open_lake(3)
  drag(tab, vec2(38.0, 196.0), vec2(27.0, 43.0))
  drag(tab, vec2(-13.0, -221.0), vec2(310.0, -119.0))
  drag(tab, vec2(227.0, 42.0), vec2(-86.0, 282.0))
  drag(tab, vec2(221.0, -307.0), vec2(218.0, 261.0))
  expect tally(tab) == "6 of 10 strokes matched"
  tab.click("Reset")
  tab.click(lake_3)
  expect tab.is_enabled("Undo")
  tab.click(lake_2)
  expect tab.is_disabled("Undo")
  tab.click(lake_3)
  tab.click("Undo")
  expect tally(tab) == "6 of 10 strokes matched"
  for _ in 0..4 { tab.click("Undo") }
  expect tab.is_disabled("Undo") and tab.is_disabled("Reset")
}

test "the button of the lake that's showing changes nothing" {
  tab = open_lake(3)
  tab.press("n")
  tab.press("shift+left")
  drag(tab, start_of(3, 0), start_of(3, 0))
  tab.click(lake_3)
  expect tab.has_text(css(".notice"), "anchored")

  // The upwelling is still chosen, and its run of nudges goes on.
  tab.press("shift+left")
  expect has_upwelling(tab, start_of(3, 1) - vec2(48.0, 0.0))
  tab.click("Undo")
  expect tab.is_disabled("Undo") and tab.is_disabled("Reset")
}

test "hints finish a lake, which is marked for that until it's matched without them" {
  tab = open_lake(2)
  tab.click("Hint")
  expect tab.has_text(css(".notice"), "anchored there now") and not is_won(tab)
  tab.click("Hint")
  expect is_won(tab) and tab.texts(css(".mark-helped")) == ["2"]
  tab.click("Play again")
  expect tab.is_disabled("Undo") and tab.texts(css(".mark-helped")) == ["2"]
  for i in 1..=2 { drag(tab, start_of(2, i), home_of(2, i)) }
  expect tab.texts(css(".mark-unaided")) == ["2"]
}

test "a hint still counts after a reset and a reload" {
  tab = open_lake(2)
  tab.click("Hint")
  tab.click("Reset")
  tab.reload()
  for i in 1..=2 { drag(tab, start_of(2, i), home_of(2, i)) }
  expect tab.texts(css(".mark-helped")) == ["2"]
}

test "a hint on one lake doesn't count against another" {
  tab = open_lake(3)
  tab.click("Hint")
  tab.click("Lake 1, First Light, not matched yet")
  drag(tab, start_of(1, 1), home_of(1, 1))
  expect tab.texts(css(".mark-unaided")) == ["1"]
}

test "a double click on the last hint doesn't skip the win" {
  tab = open_lake(1)
  tab.double_click("Hint")
  expect is_won(tab)
}

test "Guides stays on until a reload, and its advice suits each lake" {
  set_time_limit(120s)
  tab = open_lake(3)
  tab.click("Guides")
  tab.click(lake_button(10))
  expect tab.attribute("Guides", "aria-pressed") == "true"
  expect tab.has_text(css(".advice"), "violet circle")
  tab.click("Make a lake")
  tab.click(lake_button(3))
  expect tab.attribute("Guides", "aria-pressed") == "true"
  expect tab.has_text(css(".advice"), "reflections")
  tab.reload()
  expect tab.attribute("Guides", "aria-pressed") == "false" and not tab.is_visible(css(".advice"))
}
