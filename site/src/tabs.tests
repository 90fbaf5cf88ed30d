// Several tabs of one browser, which share the logbook and the draft.
import test_tabs { css }
import vectors { vec2 }
import ./browsing { drag, has_upwelling, hold, is_won, open_address, open_lake, saved_draft }
import ./draft { Draft }
import ./helpers { anchor, loose, pattern_of }

with test_tabs

test "another tab's move ends a drag that's under way" {
  set_time_limit(120s)
  (first, second) = (open_lake(2), open_lake(2))
  hold(first, vec2(-295.0, 177.0), vec2(133.0, -322.0))
  drag(second, vec2(-113.0, -125.0), vec2(-257.0, -164.0))
  first.pointer_up()
  expect not is_won(first) and first.is_disabled("Undo")
  expect has_upwelling(first, vec2(-295.0, 177.0)) and has_upwelling(first, vec2(-257.0, -164.0))
  expect first.has_text(css(".notice"), "played in another tab")
}

test "a drag in the workshop outlasts another tab's renaming, but not its change to the pattern" {
  set_time_limit(120s)
  (first, second) = (open_address("/?workshop"), open_address("/?workshop"))
  moved = pattern_of([anchor(0, -200), loose(-180, 100), loose(250, 30)])
  hold(first, vec2(180.0, 100.0), vec2(250.0, 30.0))
  second.type("Name", "Ash")
  first.pointer_up()
  expect saved_draft(first) == Draft { name: "Ash", pattern: moved }
  expect not first.is_visible(css(".notice"))
  hold(first, vec2(250.0, 30.0), vec2(180.0, 100.0))
  second.click("Add cloud")
  first.pointer_up()
  expect saved_draft(first).pattern == moved.with_cloud()
    and has_upwelling(first, vec2(250.0, 30.0))
  expect first.has_text(css(".notice"), "changed in another tab") and first.is_disabled("Undo")
}
