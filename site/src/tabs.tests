// Several tabs of one browser, which share the logbook and the draft.
import json
import test_tabs { css }
import vectors { vec2 }
import ./browsing {
  drag, drag_loose, has_upwelling, hold, home_of, is_won, lake_button, link_to, open_address,
  open_lake, save_elsewhere, saved_book, saved_draft, saved_layouts, start_of, tells_of_link,
}
import ./draft { Draft }
import ./helpers { anchor, loose, made, pattern_of, triangle, triangle_homes }
import ./lakes
import ./listing {
  astray, is_at_start, look_up_made_rows, made_rows, make_move, remove_ash, remove_from_list,
}
import ./logbook { Logbook }
import ./sliding { slide }

with test_tabs

test "two tabs keep each other's wins" {
  (first, second) = (open_lake(1), open_lake(2))
  drag(first, start_of(1, 1), home_of(1, 1))
  for i in 1..=2 { drag(second, start_of(2, i), home_of(2, i)) }
  expect first.texts(css(".mark-unaided")) == ["1", "2"]
}

test "a move in a tab that was left open keeps what was done in another" {
  set_time_limit(120s)
  (forgotten, recent) = (open_lake(3), open_lake(3))
  drag(recent, start_of(3, 1), home_of(3, 1))
  recent.close()
  drag(forgotten, start_of(3, 4), start_of(3, 4) + 10.0)
  forgotten.reload()
  expect has_upwelling(forgotten, home_of(3, 1)) and has_upwelling(forgotten, start_of(3, 4) + 10.0)
}

test "a made lake is the last one played, and follows another tab" {
  set_time_limit(120s)
  id = made("Ash")
  (first, second) = (open_address(link_to(id)), open_address(link_to(id)))
  drag_loose(first, id, triangle_homes[..1])
  expect second.has_text(css(".notice"), "another tab") and has_upwelling(second, triangle_homes[0])
  first.click("Undo")
  expect second.is_disabled("Reset")
  second.visit("/")
  expect second.address() == link_to(id) and not tells_of_link(second)
}

test "another tab's move ends a drag that's under way" {
  set_time_limit(120s)
  (first, second) = (open_lake(2), open_lake(2))
  hold(first, vec2(-295.0, 177.0), vec2(133.0, -322.0))
  drag(second, vec2(-113.0, -125.0), vec2(-257.0, -164.0))
  first.pointer_up()
  expect not is_won(first) and first.is_disabled("Undo")
  expect has_upwelling(first, vec2(-295.0, 177.0)) and has_upwelling(first, vec2(-257.0, -164.0))
  expect first.has_text(css(".notice"), "played in another tab")
}

type Move = drag | nudge | hint | undo | reset

// A tab that's frozen, or kept for the Back button, doesn't hear what the others save.
test "no move is saved over progress that its tab hasn't seen" {
  set_time_limit(120s)
  (tab, puzzle) = (open_lake(2), lakes.lake(2))
  var further = copy puzzle.start, newer = Logbook()
  slide(edit further, 2, home_of(2, 2))
  newer.write(:numbered(2), puzzle, further)
  for move in Move.all {
    tab.store(:local, "logbook", none)
    tab.reload()
    drag(tab, start_of(2, 1), home_of(2, 1))
    tab.store(:local, "logbook", json.encode(newer), is_heard: false)
    match move {
      :drag => drag(tab, home_of(2, 1), start_of(2, 1))
      :nudge => tab.press("left")
      :hint => tab.click("Hint")
      :undo => tab.click("Undo")
      :reset => tab.click("Reset")
    }

    expect tab.stored(:local, "logbook") == json.encode(newer)
    expect has_upwelling(tab, home_of(2, 2)) and tab.is_disabled("Undo")
  }
}

test "a hint counts in another tab that has the same lake open" {
  (first, second) = (open_lake(2), open_lake(2))
  first.click("Hint")
  second.click("Reset")
  for i in 1..=2 { drag(second, start_of(2, i), home_of(2, i)) }
  expect second.texts(css(".mark-helped")) == ["2"]
}

test "another tab clears Undo if it plays the same lake, and not if it plays a different one" {
  set_time_limit(120s)
  (first, second) = (open_lake(2), open_lake(1))
  drag(first, start_of(2, 1), home_of(2, 1))
  second.click("Hint")
  expect first.is_enabled("Undo") and not first.is_visible(css(".notice"))
  second.click("Lake 2, Three Ways, not matched yet")
  second.click("Reset")
  expect first.is_disabled("Undo") and first.has_text(css(".notice"), "another tab")
}

test "another tab's move clears the Undo of a lake that isn't showing" {
  set_time_limit(120s)
  first = open_lake(3)
  drag(first, start_of(3, 1), home_of(3, 1))
  first.click(lake_button(2))
  drag(open_lake(3), start_of(3, 4), start_of(3, 4) + 30.0)
  first.click(lake_button(3))
  expect has_upwelling(first, home_of(3, 1)) and has_upwelling(first, start_of(3, 4) + 30.0)
  expect first.is_disabled("Undo")
}

test "a move elsewhere clears Undo even if it's taken back, or if this tab never hears of it" {
  set_time_limit(120s)
  tab = open_lake(2)
  for is_heard in [true, false] {
    tab.press("n")
    tab.press("shift+down")
    expect tab.is_enabled("Undo")
    tab.click(lake_button(3))
    left = saved_layouts(tab)[1]
    save_elsewhere(tab, 2, lakes.lake(2).start, is_heard: is_heard)
    if is_heard { save_elsewhere(tab, 2, left) }
    tab.click(lake_button(2))
    expect tab.is_disabled("Undo") and tab.is_enabled("Reset") == is_heard
  }
}

test "every tab follows a removal, and loses its Undo even if the lake was at its start" {
  set_time_limit(180s)
  ash = made("Ash")
  (first, second) = (open_address(link_to(ash)), open_address(link_to(ash)))
  for is_reset in [false, true] {
    drag_loose(first, ash, [astray, vec2(200.0, 200.0)])
    if is_reset { first.click("Reset") }
    expect first.is_enabled("Undo")
    remove_from_list(second, remove_ash)
    for tab in [first, second] {
      expect is_at_start(tab, ash) and look_up_made_rows(tab) == []
    }

    expect first.has_text(css(".notice"), "removed from Played lakes in another tab")
  }
}

test "a tab that missed a removal can't undo its way back onto the list" {
  set_time_limit(120s)
  tab = open_address(link_to(made("Ash")))
  make_move(tab, made("Ash"))
  tab.click("Reset")
  var book = saved_book(tab)
  book.remove(made("Ash"))
  tab.store(:local, "logbook", json.encode(book), is_heard: false)
  tab.click("Undo")
  expect is_at_start(tab, made("Ash")) and look_up_made_rows(tab) == []
}

test "two tabs can remove one lake at once, and its hint still counts" {
  set_time_limit(120s)
  (first, second) = (open_address(link_to(made("Ash"))), open_lake(1))
  first.press("h")
  first.click("Played lakes")
  first.click(remove_ash)
  remove_from_list(second, remove_ash)
  first.click("Remove")
  expect first.count(css("dialog")) == 1 and made_rows(first) == []
  first.press("escape")
  drag_loose(first, made("Ash"), triangle_homes)
  expect first.is_visible("Made lake, Ash, matched with hints")
}

test "tabs share the draft, and none saves or undoes over a change that it hasn't seen" {
  set_time_limit(120s)
  (first, second) = (open_address("/?workshop"), open_address("/?workshop"))
  first.click("Add cloud")
  second.type("Name", "Ash")
  expect first.is_enabled("Undo") and first.value("Name") == "Ash"
  second.click("Add upwelling")
  expect first.is_disabled("Undo") and first.has_text(css(".notice"), "another tab")
  second.close()
  for button in ["Undo", "Add upwelling", "New draft"] {
    first.click("Sketch junctions")
    newer = Draft { name: button, pattern: triangle(clouds: [(0, 250)]) }
    first.store(:local, "draft", json.encode(newer), is_heard: false)
    first.click(button)
    expect saved_draft(first) == newer and first.is_disabled("Undo")
  }
}

test "a drag in the workshop outlasts another tab's renaming, but not its change to the pattern" {
  set_time_limit(120s)
  (first, second) = (open_address("/?workshop"), open_address("/?workshop"))
  moved = pattern_of([anchor(0, -200), loose(-180, 100), loose(250, 30)])
  hold(first, vec2(180.0, 100.0), vec2(250.0, 30.0))
  second.type("Name", "Ash")
  first.pointer_up()
  expect saved_draft(first) == Draft { name: "Ash", pattern: moved }
  expect not first.is_visible(css(".notice"))
  hold(first, vec2(250.0, 30.0), vec2(180.0, 100.0))
  second.click("Add cloud")
  first.pointer_up()
  expect saved_draft(first).pattern == moved.with_cloud()
    and has_upwelling(first, vec2(250.0, 30.0))
  expect first.has_text(css(".notice"), "changed in another tab") and first.is_disabled("Undo")
}
