// What the workshop says about a draft, and where it marks the lake.
import json
import test_tabs { BrowserTab, css }
import vectors { vec2 }
import ./browsing {
  color_at, drag, is_chalk, is_molten, open_address, open_draft, open_lake, pixel_of, saved_draft,
  wait_for_paint,
}
import ./draft { Draft }
import ./geometry { Point }
import ./helpers { anchor, diamond, loose, pattern_of, triangle }

with test_tabs

fn verdict(tab: BrowserTab) -> Text { tab.texts(css(".verdict")).join("") }

// The first sentence of each reason.
fn complaints(tab: BrowserTab) -> List<Text> {
  tab.texts(css(".reasons li")).map(words => words.cut_text(". ").0)
}

fn is_marked(tab: BrowserTab, point: Point) -> Bool {
  wait_for_paint()
  color = color_at(tab, point)
  color.b > 60 and color.b > color.g + 25 and color.r > color.b
}

test "a stub by the shore is marked, until its cloud is dragged off it" {
  set_time_limit(120s)
  tab = open_address("/?workshop")
  expect verdict(tab) == "This draft is fair, with 3 strokes." and complaints(tab) == []
  tab.click("Add cloud")
  drag(tab, saved_draft(tab).pattern.clouds[0].point(), vec2(0.0, 290.0))
  expect verdict(tab) == "This draft is unfair, for 1 reason."
  expect complaints(tab) == ["A stroke is too short, at 45 units"]
  expect is_marked(tab, vec2(0.0, 440.0)) and not is_marked(tab, vec2(0.0, 100.0))
  drag(tab, vec2(0.0, 290.0), vec2(0.0, 250.0))
  expect verdict(tab) == "This draft is fair, with 4 strokes."
    and not is_marked(tab, vec2(0.0, 440.0))
  tab.click("Undo")
  expect verdict(tab) == "This draft is unfair, for 1 reason."
  tab.reload()
  expect saved_draft(tab).pattern == triangle(clouds: [(0, 290)])
    and is_marked(tab, vec2(0.0, 440.0))
}

test "a short crack is marked even under a cloud" {
  set_time_limit(120s)
  tab = open_draft(diamond(182, clouds: [(0, 0)]))
  expect complaints(tab) == ["A crack is too short, at 58.4 units"]
    and is_marked(tab, vec2(0.0, 0.0))
  for y in [-182.0, 182.0] { drag(tab, vec2(0.0, y), vec2(0.0, y + y / 182.0)) }
  expect verdict(tab) == "This draft is fair, with 4 strokes."
    and not is_marked(tab, vec2(0.0, 0.0))
}

test "upwellings that are too close are marked, and so are anchors and bare plates" {
  set_time_limit(120s)
  tab = open_draft(pattern_of([anchor(0, 0), loose(159, 0)]))
  expect complaints(tab) == ["Two upwellings are too close, at 159 units"]
  expect is_marked(tab, vec2(50.0, 0.0)) and not is_marked(tab, vec2(-200.0, 200.0))
  drag(tab, vec2(159.0, 0.0), vec2(160.0, 0.0))
  expect verdict(tab) == "This draft is fair, with 1 stroke."
  tab.click("Anchor")
  expect is_marked(tab, vec2(-42.0, 0.0))
  tab.click("Sketch junctions")
  expect verdict(tab) == "This draft is unfair, for 2 reasons."
  expect complaints(tab) == ["Some plates have no clue", "Nothing is loose"]
  expect is_marked(tab, vec2(-200.0, 200.0)) and is_marked(tab, vec2(300.0, 200.0))
}

test "the draft shows its cracks, sketch and chosen cloud, even over a lake that's won" {
  set_time_limit(120s)
  tab = open_lake(1)
  tab.press("h")
  tab.click("Make a lake")
  tab.click("Add cloud")
  drag(tab, saved_draft(tab).pattern.clouds[0].point(), vec2(0.0, 250.0))
  wait_for_paint()
  expect is_chalk(color_at(tab, vec2(0.0, 60.0))) and is_molten(color_at(tab, vec2(0.0, 250.0)))
  expect color_at(tab, vec2(125.0, 250.0)).g > 150
  tab.press("n")
  wait_for_paint()
  expect color_at(tab, vec2(125.0, 250.0)).g < 100
}

fn shows_lake_and_first_reason(tab: BrowserTab) -> Bool {
  (lake, words) =
    (tab.bounding_box(css("canvas")), tab.bounding_box(css(".reasons li:first-child")))
  (near, far) = (pixel_of(tab, vec2(-460.0, -460.0)), pixel_of(tab, vec2(460.0, 460.0)))
  lake.x + near.x >= 0.0
    and lake.x + far.x <= 320.0
    and lake.y + near.y >= 0.0
    and lake.y + far.y <= words.y
    and words.x + words.width <= 320.0
    and words.y + words.height <= 640.0
}

test "on a small phone, the first reason shows with the whole lake, and doesn't move the buttons" {
  set_time_limit(180s)
  close = pattern_of([anchor(0, 0), loose(159, 0)])

  // This one's reason has the most words.
  wordiest = diamond(182)
  for name in ["", "W".repeat(30)] {
    tab = open_draft(triangle(), name: name)
    tab.resize(320, 640)
    buttons = tab.bounding_boxes(css(".chosen, .chosen + .tools"))
    for (pattern, count) in [(close, 1), (wordiest, 1), (close.with_junctions(true), 2)] {
      tab.store(:local, "draft", json.encode(Draft { name, pattern }))
      expect complaints(tab).size == count and shows_lake_and_first_reason(tab)
      expect tab.bounding_boxes(css(".chosen, .chosen + .tools")) == buttons
    }

    // That button is far down the page.
    tab.visit("/?lake=1")
    tab.click("Make a lake")
    expect shows_lake_and_first_reason(tab)
    tab.close()
  }
}
