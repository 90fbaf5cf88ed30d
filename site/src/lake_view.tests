import test_tabs { BrowserTab, TestColor, css, wait }
import ./browsing {
  color_at, is_chalk, is_molten, open_lake, drag, home_of, start_of, wait_for_paint,
}
import ./crust { Crust }
import ./lakes

with test_tabs

test "the lake shows each upwelling and crack, with dark crust between them" {
  (tab, start) = (open_lake(2), lakes.lake(2).start)
  wait_for_paint()
  for spot in start.spots() { expect is_molten(color_at(tab, spot.point())) }
  for crack in Crust.over(start).cracks {
    expect is_molten(color_at(tab, crack.at(0.4)))
    beside = crack.at(0.4) + (crack.to - crack.from).normalize_or_zero().perpendicular() * 15.0
    expect not is_molten(color_at(tab, beside))
  }
}

test "the plates follow a drag, so the rock cools where a crack has left" {
  tab = open_lake(1)
  [crack] = Crust.over(lakes.lake(1).start).cracks else panic("there should be one crack")
  beside = crack.at(0.75) + vec2(11.0, 0.0)
  wait_for_paint()
  expect color_at(tab, beside).r > 100
  drag(tab, start_of(1, 1), vec2(154.0, -150.0))
  wait_for_paint()
  expect color_at(tab, beside).r < 70
}

test "the sketch shows each stroke, or else each junction" {
  for number in [5, 10] {
    tab = open_lake(number)
    wait_for_paint()
    for clue in lakes.lake(number).sketch.clues {
      // A stroke starts with a dash.
      mark = if clue is :stroke(line) { line.at(4.0 / line.length()) } else { clue.middle() }
      expect is_chalk(color_at(tab, mark))
    }
  }
}

test "steam shows where the sketch has a gap" {
  tab = open_lake(6)
  wait_for_paint()
  for cloud in lakes.lake(6).sketch.steam { expect color_at(tab, cloud.center).b > 70 }
}

fn is_violet(tab: BrowserTab, point: Point) -> Bool {
  wait_for_paint()
  color = color_at(tab, point)
  color.b > 80 and color.b > color.g
}

test "with guides on, the anchor's reflection shows where the held upwelling belongs" {
  tab = open_lake(1)
  drag(tab, start_of(1, 1), home_of(1, 1) - vec2(200.0, 0.0))
  expect not is_violet(tab, home_of(1, 1))
  tab.click("Guides")
  expect is_violet(tab, home_of(1, 1))
  tab.click("Guides")
  expect not is_violet(tab, home_of(1, 1))
}

test "a win ties the neighbors together, and the second lake tells the trick" {
  tab = open_lake(1)
  drag(tab, start_of(1, 1), home_of(1, 1))
  expect is_violet(tab, home_of(1, 0).mix(home_of(1, 1), 0.3))
  expect not tab.has_text(css(".story"), "mirror images")
  tab.click("Next lake")
  for i in 1..=2 { drag(tab, start_of(2, i), home_of(2, i)) }
  expect tab.has_text(css(".story"), "mirror images")
}

// The colors at some points beside the crack of lake 1, once it's matched.
fn crack_side(tab: BrowserTab) -> List<TestColor> {
  middle = home_of(1, 0).mix(home_of(1, 1), 0.5)
  List.filled_by(4, step => color_at(tab, middle + vec2(-100.0 * F64(step + 1), 14.0)))
}

test "a win flares up and dies down, unless the player prefers less motion" {
  set_time_limit(120s)
  tab = open_lake(1)
  drag(tab, start_of(1, 1), home_of(1, 1))
  wait_for_paint()
  calm = crack_side(tab)
  wait(400ms)
  expect crack_side(tab) == calm
  tab.click("Play again")
  tab.set_reduced_motion(false)
  drag(tab, start_of(1, 1), home_of(1, 1))
  wait(500ms)
  flaring = crack_side(tab).sum(color => color.r)
  tab.set_frame_rate(2)
  wait(4s)
  expect crack_side(tab).sum(color => color.r) < flaring
}
