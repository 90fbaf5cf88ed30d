// Playing a made lake from its address.
import test_tabs { css }
import vectors { vec2 }
import ./browsing {
  drag, drag_loose, has_upwelling, heading, is_won, link_to, open_address, tally, tells_of_link,
}
import ./helpers { fullest, made, triangle, triangle_homes }
import ./lake_id { LakeId }

with test_tabs

test "two browsers get the same lake from a link, and a win marks it" {
  set_time_limit(120s)
  id = made("<b>Åsa & Bo</b> #1")
  for browser in ["mine", "theirs"] {
    tab = open_address(link_to(id), browser: browser)
    expect heading(tab) == ["Made lake", "<b>Åsa & Bo</b> #1"] and not tells_of_link(tab)
    expect tally(tab) == "0 of 3 strokes matched"
    expect has_upwelling(tab, vec2(-224.0, 130.0)) and has_upwelling(tab, vec2(-119.0, 235.0))
    drag(tab, vec2(0.0, -200.0), vec2(0.0, -100.0))
    expect tab.has_text(css(".notice"), "anchored")
    drag_loose(tab, id, triangle_homes)
    expect is_won(tab) and tab.is_visible("Made lake, <b>Åsa & Bo</b> #1, matched")
    expect tab.address() == link_to(id)
      and tab.texts(css(".tools button")) == ["Make a lake", "Play again"]
    tab.press("enter")
    expect heading(tab) == ["Workshop", "Unnamed Lake"]
    tab.close()
  }
}

test "hints finish the fullest lake, and it's marked for that" {
  set_time_limit(120s)
  name = "火".repeat(30)
  tab = open_address(link_to(made(name, pattern: fullest())))
  expect tally(tab).ends_with("of 20 strokes matched")
  for _ in 0..12 { tab.press("h") }
  expect is_won(tab) and tab.is_visible("Made lake, {name}, matched with hints")
}

test "the story of a made or wild lake says what to do with its kind of sketch" {
  for (wild, pattern, words) in [
    (13, triangle(), "along each pale stroke"),
    (14, triangle(clouds: [(0, 250)]), "under the steam"),
    (15, triangle().with_junctions(true), "inside each pale ring"),
  ] {
    for id in [LakeId.numbered(wild), made("", pattern: pattern)] {
      expect id.story().brief.contains(words)
      expect id.story().brief.contains("steam") == (wild == 14)
    }
  }
}
