// What removing a made lake does to it, to the others and to where an address leads.
import json
import test_tabs { BrowserTab, css }
import vectors { vec2 }
import ./browsing {
  drag, drag_loose, has_upwelling, is_won, link_to, open_address, open_draft, open_lake, saved_book,
  saved_draft, start_of,
}
import ./draft { Draft }
import ./helpers { lake_of, made, triangle, triangle_homes }
import ./lake_id { LakeId }
import ./listing {
  ash_row, astray, is_at_start, look_up_made_rows, made_rows, make_move, remove_ash,
  remove_from_list,
}
import ./logbook { Logbook }

with test_tabs

const basalt_row = "Basalt | 3 upwellings, junctions | not matched yet"

test "Remove asks first, takes off just that lake, and only a move puts it back" {
  set_time_limit(180s)
  junctions = triangle().with_junctions(true)
  (ash, basalt) = (made("Ash"), made("Basalt", pattern: junctions))
  tab = open_draft(triangle(), name: "Ash")
  tab.click("Play it")
  make_move(tab, ash)
  tab.click("Make a lake")
  tab.click("Sketch junctions")
  tab.type("Name", "Basalt")
  tab.click("Play it")
  make_move(tab, basalt)
  tab.click("Lake 1, First Light, not matched yet")
  saved = tab.stored(:local, "logbook")
  tab.click("Played lakes")
  expect made_rows(tab) == [ash_row, basalt_row]
  for by_escape in [false, true] {
    tab.click(remove_ash)
    expect tab.is_visible("Remove “Ash”?")
    for words in ["3 upwellings, cracks", "only its link will lead back to it"] {
      expect tab.has_text(css("dialog:not(.played)"), words)
    }

    if by_escape { tab.press("escape") } else { tab.click("Cancel") }
    expect tab.count(css("dialog")) == 1 and made_rows(tab) == [ash_row, basalt_row]
    expect tab.stored(:local, "logbook") == saved and tab.is_focused(remove_ash)
  }

  tab.click(remove_ash)
  tab.click("Remove")
  expect tab.count(css("dialog")) == 1 and made_rows(tab) == [basalt_row]
  tab.reload()
  expect look_up_made_rows(tab) == [basalt_row]
  tab.visit(link_to(basalt))
  expect has_upwelling(tab, astray)
  expect saved_draft(tab) == Draft { name: "Basalt", pattern: junctions }

  tab.visit(link_to(ash))
  expect is_at_start(tab, ash) and look_up_made_rows(tab) == [basalt_row]
  drag(tab, vec2(-224.0, 130.0), vec2(-224.0, 130.0))
  expect look_up_made_rows(tab) == [basalt_row]
  make_move(tab, ash)
  expect look_up_made_rows(tab) == [ash_row, basalt_row]
}

test "a won lake that's removed goes on showing, at its start and with its mark" {
  set_time_limit(120s)
  ash = made("Ash")
  tab = open_draft(triangle(), name: "Ash")
  tab.click("Play it")
  drag_loose(tab, ash, triangle_homes)
  expect is_won(tab)
  remove_from_list(tab, remove_ash)
  for _ in 0..2 {
    expect tab.address() == link_to(ash) and not is_won(tab) and is_at_start(tab, ash)
    expect tab.is_visible("Made lake, Ash, matched") and look_up_made_rows(tab) == []
    expect not tab.is_visible(css(".notice"))
    tab.reload()
  }

  make_move(tab, ash)
  expect look_up_made_rows(tab) == ["Ash | 3 upwellings, cracks | matched"]
}

test "Play it opens a removed lake with nothing to undo, and other lakes keep their Undo" {
  set_time_limit(180s)
  ash = made("Ash")
  tab = open_draft(triangle(), name: "Ash")
  tab.click("Play it")

  // It's removed while the workshop covers it, and then from another lake.
  make_move(tab, ash)
  tab.click("Make a lake")
  remove_from_list(tab, remove_ash)
  tab.click("Play it")
  expect is_at_start(tab, ash) and look_up_made_rows(tab) == []
  make_move(tab, ash)
  tab.click("Lake 2, Three Ways, not matched yet")
  drag(tab, start_of(2, 1), start_of(2, 1) + 20.0)
  remove_from_list(tab, remove_ash)
  expect tab.is_enabled("Undo") and has_upwelling(tab, start_of(2, 1) + 20.0)
  tab.click("Make a lake")
  tab.click("Play it")
  expect tab.address() == link_to(ash) and is_at_start(tab, ash) and look_up_made_rows(tab) == []
}

test "an address that names no lake doesn't lead back to one that was removed from elsewhere" {
  set_time_limit(120s)
  tab = open_address(link_to(made("Ash")))
  tab.press("h")
  tab.visit("/?lake=3")
  remove_from_list(tab, remove_ash)
  tab.visit("/")
  expect tab.address() == "/?lake=3"
}

fn has_made_lake_button(tab: BrowserTab) -> Bool {
  tab.is_visible(css(`[aria-label="By hand"] .lake`))
}

test "a lake that's removed from the workshop has no button there, and lake 1 takes its place" {
  set_time_limit(180s)
  ash = made("Ash")
  tab = open_draft(triangle(), name: "Ash")
  tab.visit("/?lake=3")
  drag(tab, start_of(3, 1), start_of(3, 1) + 20.0)
  tab.click("Make a lake")
  tab.click("Play it")
  make_move(tab, ash)
  tab.click("Make a lake")
  expect has_made_lake_button(tab)
  remove_from_list(tab, remove_ash)
  expect tab.address() == "/?workshop" and not has_made_lake_button(tab)
  expect saved_draft(tab) == Draft { name: "Ash", pattern: triangle() }
  other = open_address("/")
  expect other.address() == "/?lake=1" and not other.is_visible(css(".notice"))
  other.visit("/?lake=1000")
  expect other.address() == "/?lake=1" and other.has_text(css(".notice"), "link couldn't be read")
  other.visit("/?lake=3")
  expect has_upwelling(other, start_of(3, 1) + 20.0)
  other.visit(link_to(ash))
  expect is_at_start(other, ash)

  // Play it makes it the last lake played again, as it would any other.
  tab.click("Play it")
  expect tab.address() == link_to(ash) and is_at_start(tab, ash)
  tab.visit("/")
  expect tab.address() == link_to(ash)
}

test "removing a lake from a fresh workshop only changes the last lake played if it was that one" {
  set_time_limit(180s)
  tab = open_lake(1)
  for last in [1, 3] {
    tab.visit(link_to(made("Ash")))
    make_move(tab, made("Ash"))
    if last == 3 {
      tab.visit("/?lake=3")
      drag(tab, start_of(3, 1), start_of(3, 1) + 20.0)
    }

    tab.visit("/?workshop")
    remove_from_list(tab, remove_ash)
    tab.visit("/")
    expect tab.address() == "/?lake={last}"
  }

  expect has_upwelling(tab, start_of(3, 1) + 20.0)
}

test "wherever a lake is removed from, only its link leads back to it, unless it was showing" {
  set_time_limit(400s)
  (ash, basalt, three) = (made("Ash"), made("Basalt"), LakeId.numbered(3))
  (tab, watcher) = (open_lake(1), open_address(link_to(ash)))
  watcher.click("Make a lake")
  for last in [ash, three] {
    var book = Logbook()
    for id in [three, ash, basalt, last] {
      book.write(id, lake_of(id), lake_of(id).start, is_hint: true)
    }

    for (opened, is_covered) in [(ash, false), (ash, true), (basalt, false), (basalt, true)] {
      tab.store(:local, "logbook", json.encode(book))
      tab.visit(link_to(opened))
      if is_covered { tab.click("Make a lake") }
      expect has_made_lake_button(watcher)
      remove_from_list(tab, remove_ash)
      expect has_made_lake_button(tab) == (opened != ash or not is_covered)
      expect not has_made_lake_button(watcher)

      // Nothing else that's saved has changed.
      home: LakeId = if last != ash { last } else if is_covered { :numbered(1) } else { opened }
      var expected = copy book
      expected.remove(made("Ash"))
      expected.visit(home)
      expect saved_book(tab) == expected
      tab.visit("/")
      expect tab.address() == link_to(home)
      tab.visit("/?workshop")
      expect has_made_lake_button(tab) == (home == basalt)
    }
  }
}

test "a hint still counts against a lake that's removed from the workshop and then made again" {
  set_time_limit(120s)
  tab = open_address(link_to(made("Ash")))
  tab.click("Hint")
  tab.click("Make a lake")
  remove_from_list(tab, remove_ash)
  tab.type("Name", "Ash")
  tab.click("Play it")
  expect is_at_start(tab, made("Ash"))
  drag_loose(tab, made("Ash"), triangle_homes)
  expect is_won(tab) and tab.is_visible("Made lake, Ash, matched with hints")
}
