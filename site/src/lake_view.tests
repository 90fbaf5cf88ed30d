import test_tabs
import ./browsing { color_at, is_chalk, is_molten, open_lake, wait_for_paint }
import ./crust { Crust }
import ./lakes

with test_tabs

test "the lake shows each upwelling and crack, with dark crust between them" {
  (tab, start) = (open_lake(2), lakes.lake(2).start)
  wait_for_paint()
  for spot in start.spots() { expect is_molten(color_at(tab, spot.point())) }
  for crack in Crust.over(start).cracks {
    expect is_molten(color_at(tab, crack.at(0.4)))
    beside = crack.at(0.4) + (crack.to - crack.from).normalize_or_zero().perpendicular() * 15.0
    expect not is_molten(color_at(tab, beside))
  }
}

test "the sketch shows each stroke, or else each junction" {
  for number in [5, 10] {
    tab = open_lake(number)
    wait_for_paint()
    for clue in lakes.lake(number).sketch.clues {
      // A stroke starts with a dash.
      mark = if clue is :stroke(line) { line.at(4.0 / line.length()) } else { clue.middle() }
      expect is_chalk(color_at(tab, mark))
    }
  }
}
