import test_tabs { BrowserTab, css }
import vectors { vec2 }
import ./browsing {
  drag, has_upwelling, heading, hold, home_of, is_won, open_address, open_draft, open_lake,
  press_each, saved_draft, start_of, swipe, touch,
}
import ./helpers { anchor, fullest, loose, pattern_of, triangle }

with test_tabs

fn readout(tab: BrowserTab) -> Text { tab.texts(css(".chosen p")).join("") }

test "the draft outlasts a reload and a visit to another lake" {
  set_time_limit(120s)
  tab = open_lake(2)
  tab.click("Make a lake")
  expect heading(tab) == ["Workshop", "Unnamed Lake"] and tab.address() == "/?workshop"
  expect tab.texts(css("[aria-current=true]")) == ["Make a lake"]
  drag(tab, vec2(180.0, 100.0), vec2(250.0, 30.0))
  tab.type("Name", "<b>Åsa & Bo</b> #1")
  tab.reload()
  expect heading(tab) == ["Workshop", "<b>Åsa & Bo</b> #1"]
    and has_upwelling(tab, vec2(250.0, 30.0))
  tab.click("Lake 1, First Light, not matched yet")
  expect tab.address() == "/?lake=1" and has_upwelling(tab, start_of(1, 1))
  tab.click("Make a lake")
  expect has_upwelling(tab, vec2(250.0, 30.0)) and tab.value("Name") == "<b>Åsa & Bo</b> #1"
}

test "each change to the pattern can be undone, and so can a new draft" {
  set_time_limit(120s)
  tab = open_draft(triangle(), name: "Ash")
  drag(tab, vec2(0.0, -200.0), vec2(0.0, -200.0))
  expect readout(tab) == "Anchor at (0, -200)" and tab.is_disabled("Undo")
  var drafts: List<Draft> = [saved_draft(tab)]
  drag(tab, vec2(0.0, -200.0), vec2(20.0, -260.0))
  expect readout(tab) == "Anchor at (20, -260)"
  for button in [
    "Free", "Add upwelling", "Anchor", "Remove", "Add cloud", "Remove", "Add cloud",
    "Sketch junctions", "Sketch cracks", "New draft",
  ] {
    expect saved_draft(tab) != drafts.last()
    drafts.push(saved_draft(tab))
    tab.click(button)
  }

  expect saved_draft(tab) == Draft() and tab.is_disabled("New draft")
  for before in drafts.reversed() {
    tab.click("Undo")
    expect saved_draft(tab) == before
  }

  expect tab.is_disabled("Undo")
}

test "a name stops at 30 characters, and Undo leaves it alone" {
  tab = open_draft(triangle(), name: "Ash")
  tab.click("Add cloud")
  tab.type("Name", "🌋".repeat(32))
  expect tab.value("Name") == "🌋".repeat(30)
  tab.click("Undo")
  expect saved_draft(tab) == Draft { name: "🌋".repeat(30), pattern: triangle() }
}

test "a name that's typed after New draft outlasts its Undo, and keeps its first 30 characters" {
  set_time_limit(120s)
  tab = open_address("/?workshop")
  tab.type("Name", "Ash")
  for button in ["Add upwelling", "New draft"] { tab.click(button) }
  tab.type("Name", "Basalt")
  tab.click("Undo")
  expect saved_draft(tab).pattern.upwellings.count() == 4
  expect saved_draft(tab).name == "Basalt" and tab.is_enabled("Undo")
  tab.type("Name", "The Great Lake of Fire and Ash")
  press_each(tab, "home right right right right v e r y space")
  expect tab.value("Name") == "The very Great Lake of Fire an"
  expect saved_draft(tab).name == "The very Great Lake of Fire an"
}

test "the buttons stop at the limits" {
  set_time_limit(120s)
  full = open_draft(fullest())
  expect full.is_disabled("Add upwelling") and full.is_disabled("Add cloud")
  pair = open_draft(pattern_of([anchor(0, 0), loose(160, 0)]).with_junctions(true))
  expect pair.is_enabled("Add upwelling") and pair.is_disabled("Add cloud")
  for x in [0.0, 160.0] {
    drag(pair, vec2(x, 0.0), vec2(x, 0.0))
    expect readout(pair).ends_with("({x.to_fixed(0)}, 0)") and pair.is_disabled("Remove")
  }
}

test "nothing in the workshop touches the lake that it covers" {
  set_time_limit(120s)
  tab = open_lake(2)
  drag(tab, start_of(2, 1), home_of(2, 1))
  saved = tab.stored(:local, "logbook")

  // A drag that would win is dropped on the way in, and one in the workshop on the way out.
  hold(tab, start_of(2, 2), home_of(2, 2))
  tab.press_in("Make a lake", "enter")
  tab.pointer_up()
  drag(tab, start_of(2, 2), home_of(2, 2))
  press_each(tab, "h n shift+left ctrl+z")
  left = saved_draft(tab)
  hold(tab, vec2(0.0, 0.0), vec2(50.0, 50.0))
  tab.press_in("Lake 2, Three Ways, not matched yet", "enter")
  tab.pointer_up()
  expect saved_draft(tab) == left and tab.stored(:local, "logbook") == saved and not is_won(tab)
  expect tab.is_enabled("Undo") and has_upwelling(tab, home_of(2, 1))
}

test "on a small phone, one finger moves a cloud, and an interrupted touch is taken back" {
  set_time_limit(120s)
  tab = open_draft(triangle(clouds: [(0, 290)]))
  tab.resize(320, 568)
  touch(tab, vec2(60.0, 290.0), 1)
  swipe(tab, vec2(60.0, 250.0), 1)
  touch(tab, vec2(180.0, 100.0), 2)
  swipe(tab, vec2(250.0, 0.0), 2)
  tab.finger_up(finger: 2)
  tab.finger_up(finger: 1)
  touch(tab, vec2(180.0, 100.0), 1)
  swipe(tab, vec2(250.0, 0.0), 1)
  tab.cancel_touch()
  expect saved_draft(tab).pattern == triangle(clouds: [(0, 250)])
  expect readout(tab) == "Upwelling at (180, 100)"
}

test "a draft that can't be read is kept aside, and the workshop says so" {
  tab = open_address("/?workshop")
  tab.store(:local, "draft", `{"name":"As`)
  tab.reload()
  expect tab.has_text(css(".notices"), "couldn't be read")
  tab.click("Add cloud")
  expect not tab.is_visible(css(".notice")) and tab.stored(:local, "draft.unread") == `{"name":"As`
}
