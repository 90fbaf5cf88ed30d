// Playing a made lake from its address.
import test_tabs { css }
import vectors { vec2 }
import ./browsing {
  drag, drag_loose, expect_to_fit, has_upwelling, heading, is_won, link_to, open_address, open_lake,
  tally, tells_of_link,
}
import ./helpers { fullest, made, triangle, triangle_homes }
import ./lake_id { LakeId }

with test_tabs

test "two browsers get the same lake from a link, and a win marks it" {
  set_time_limit(120s)
  id = made("<b>Åsa & Bo</b> #1")
  for browser in ["mine", "theirs"] {
    tab = open_address(link_to(id), browser: browser)
    expect heading(tab) == ["Made lake", "<b>Åsa & Bo</b> #1"] and not tells_of_link(tab)
    expect tally(tab) == "0 of 3 strokes matched"
    expect has_upwelling(tab, vec2(-224.0, 130.0)) and has_upwelling(tab, vec2(-119.0, 235.0))
    drag(tab, vec2(0.0, -200.0), vec2(0.0, -100.0))
    expect tab.has_text(css(".notice"), "anchored")
    drag_loose(tab, id, triangle_homes)
    expect is_won(tab) and tab.is_visible("Made lake, <b>Åsa & Bo</b> #1, matched")
    expect tab.address() == link_to(id)
      and tab.texts(css(".tools button")) == ["Make a lake", "Play again"]
    tab.press("enter")
    expect heading(tab) == ["Workshop", "Unnamed Lake"]
    tab.close()
  }
}

test "hints finish the fullest lake, and it's marked for that" {
  set_time_limit(120s)
  name = "火".repeat(30)
  tab = open_address(link_to(made(name, pattern: fullest())))
  expect tally(tab).ends_with("of 20 strokes matched")
  for _ in 0..12 { tab.press("h") }
  expect is_won(tab) and tab.is_visible("Made lake, {name}, matched with hints")
}

test "the story of a made or wild lake says what to do with its kind of sketch" {
  for (wild, pattern, words) in [
    (13, triangle(), "along each pale stroke"),
    (14, triangle(clouds: [(0, 250)]), "under the steam"),
    (15, triangle().with_junctions(true), "inside each pale ring"),
  ] {
    for id in [LakeId.numbered(wild), made("", pattern: pattern)] {
      expect id.story().brief.contains(words)
      expect id.story().brief.contains("steam") == (wild == 14)
    }
  }
}

test "Played lakes lists the made lakes by name and mark, and leads back to each" {
  set_time_limit(120s)
  (ash, basalt) = (made("Ash"), made("Basalt"))
  tab = open_address(link_to(ash))
  drag_loose(tab, ash, triangle_homes)
  tab.visit(link_to(made("Only seen")))
  tab.visit(link_to(basalt))
  expect tab.is_disabled("Reset") and tab.is_visible("Made lake, Basalt, not matched yet")
  drag_loose(tab, basalt, [vec2(-300.0, -20.0)])
  tab.click("Lake 1, First Light, not matched yet")
  tab.reload()
  tab.click("Played lakes")
  expect tab.texts(css("dialog h3")) == ["Made lakes"]
  expect tab.texts(css(".made bdi, .made small")) == ["Basalt", "not matched yet", "Ash", "matched"]
  tab.click("Basalt, not matched yet")
  expect tab.address() == link_to(basalt) and has_upwelling(tab, vec2(-300.0, -20.0))
}

test "each row says under its name how many upwellings the lake has, and its kind of sketch" {
  set_time_limit(120s)
  tab = open_lake(1)
  for (name, pattern) in [
    ("A", triangle()),
    ("B", triangle().with_junctions(true)),
    ("C", triangle(clouds: [(0, 250)])),
    ("D", fullest()),
  ] {
    tab.visit(link_to(made(name, pattern: pattern)))
    tab.press("h")
  }

  tab.click("Played lakes")
  expect tab.texts(css(".made span")) == [
    "3 upwellings, cracks",
    "3 upwellings, junctions",
    "3 upwellings, steam",
    "12 upwellings, steam",
  ]

  expect tab.attribute("D, not matched yet", "aria-description") == "12 upwellings, steam"
  names = tab.bounding_boxes(css(".made bdi"))
  for i, summary in tab.bounding_boxes(css(".made span")) {
    expect summary.x == names[i].x and summary.y >= names[i].y + names[i].height
  }
}

test "the longest name fits a small phone, over the lake and in the list" {
  set_time_limit(120s)
  tab = open_lake(13)
  tab.press("h")
  tab.visit(link_to(made("W".repeat(30))))
  tab.resize(320, 568)
  for _ in 0..2 { tab.press("h") }
  tab.click("Played lakes")
  expect tab.texts(css("dialog h3")) == ["Made lakes", "Wild lakes"]
  expect not tab.overflows_horizontally(css(".heading h2, .lists, .made button"))
  expect_to_fit(tab, "main :is(h2, button, bdi, small)", 320)
}
