import test_tabs { css }
import vectors { vec2 }
import ./browsing {
  color_at, drag, has_upwelling, hold, home_of, is_chalk, is_won, open_lake, open_nearly_won,
  start_of, swipe, tally, touch, wait_for_paint,
}
import ./geometry { distance }
import ./lakes

with test_tabs

test "a lake is won when the player lets go on a match, and then it holds still" {
  tab = open_lake(1)
  expect tally(tab) == "0 of 1 stroke matched"
  hold(tab, start_of(1, 1), home_of(1, 1))
  expect tally(tab) == "1 of 1 stroke matched" and not is_won(tab)
  tab.pointer_up()
  expect is_won(tab)
  drag(tab, home_of(1, 1), start_of(1, 1))
  expect is_won(tab) and has_upwelling(tab, home_of(1, 1))
}

test "the lake with the most clues isn't won or marked while one of them is unmatched" {
  (home, offset) = (home_of(538, 7), vec2(0.0, 24.0))
  tab = open_nearly_won(538, 7, offset * 2.0)
  drag(tab, home + offset * 2.0, home + offset)
  expect tally(tab) == "22 of 23 strokes matched" and not is_won(tab)
  expect tab.count(css(".lamps .lit")) == 22 and tab.count(css(".mark-unaided")) == 0
  drag(tab, home + offset, home)
  expect is_won(tab) and tab.texts(css(".mark-unaided")) == ["538"]
}

test "it doesn't matter which upwelling goes where" {
  tab = open_lake(2)
  drag(tab, start_of(2, 1), home_of(2, 2))
  expect not is_won(tab)
  drag(tab, start_of(2, 2), home_of(2, 1))
  expect is_won(tab) and tally(tab) == "3 of 3 strokes matched"
  expect tab.count(css(".lamps .lit")) == 3
}

test "a junction is won by a layout that's nothing like yesterday's" {
  tab = open_lake(9)
  center = lakes.lake(9).sketch.clues[0].middle()
  for (index, turn) in [(1, 0.6), (2, -0.6)] {
    // This is a little way from the anchor, along its circle around the junction.
    place = center + (home_of(9, 0) - center).rotate(vec2(turn.cos(), turn.sin()))
    expect [1, 2].all(other => distance(place, home_of(9, other)) > 100.0)
    drag(tab, start_of(9, index), place)
  }

  expect is_won(tab) and tally(tab) == "1 of 1 junction matched"
}

test "a matched stroke turns solid" {
  tab = open_lake(1)
  [:stroke(line)] = lakes.lake(1).sketch.clues else panic("there should be one stroke")

  // This is the middle of the gap after the tenth dash.
  gap = line.at(153.4 / line.length())
  wait_for_paint()
  expect not is_chalk(color_at(tab, gap))
  hold(tab, start_of(1, 1), home_of(1, 1))
  wait_for_paint()
  expect is_chalk(color_at(tab, gap))
}

test "a plate can be dragged by any part, and its upwelling doesn't jump" {
  tab = open_lake(1)
  drag(tab, start_of(1, 1) + vec2(60.0, 0.0), start_of(1, 1) + vec2(60.0, 40.0))
  expect has_upwelling(tab, start_of(1, 1) + vec2(0.0, 40.0))
}

test "an anchored upwelling stays, and the page says why" {
  tab = open_lake(1)
  drag(tab, start_of(1, 0), start_of(1, 0) + 60.0)
  expect tab.has_text(css(".notice"), "anchored")
  drag(tab, start_of(1, 1), home_of(1, 1))
  expect is_won(tab)
}

test "Escape takes back a drag, even one that matches" {
  tab = open_lake(1)
  hold(tab, start_of(1, 1), home_of(1, 1))
  tab.press("escape")
  tab.pointer_up()
  expect not is_won(tab) and has_upwelling(tab, start_of(1, 1))
}

test "a second finger is ignored, and an interrupted touch is taken back" {
  tab = open_lake(2)
  touch(tab, start_of(2, 1), 1)
  swipe(tab, home_of(2, 1), 1)
  touch(tab, start_of(2, 2), 2)
  swipe(tab, home_of(2, 2), 2)
  tab.finger_up(finger: 2)
  expect has_upwelling(tab, home_of(2, 1)) and has_upwelling(tab, start_of(2, 2))
  tab.cancel_touch()
  expect has_upwelling(tab, start_of(2, 1))
}
