import test_tabs { BrowserTab, css }
import ./browsing {
  drag, has_upwelling, hold, home_of, is_won, open_draft, open_lake, press_each, saved_draft,
  start_of, tally,
}
import ./helpers { anchor, loose, pattern_of, triangle }

with test_tabs

fn press_often(tab: BrowserTab, key: Str, times: Int) {
  for _ in 0..times { tab.press(key) }
}

test "a lake can be won by keys alone" {
  // The loose upwelling has to go 476 to the right and 181 up.
  tab = open_lake(1)
  tab.press("n")
  press_often(tab, "shift+right", 19)
  press_often(tab, "shift+up", 7)
  expect not is_won(tab)
  press_often(tab, "up", 2)
  press_often(tab, "right", 3)
  expect is_won(tab)
  tab.press("enter")
  expect tab.address() == "/?lake=2" and tab.texts(css(".mark-unaided")) == ["1"]
}

test "the README's keys win lake 1" {
  tab = open_lake(1)
  tab.press("n")
  press_often(tab, "shift+right", 20)
  press_often(tab, "shift+up", 7)
  expect is_won(tab) and tally(tab) == "1 of 1 stroke matched"
}

test "N passes over the anchor, and a run of nudges is undone at once" {
  tab = open_lake(2)
  press_often(tab, "n", 3)
  press_often(tab, "shift+down", 2)
  tab.press("n")
  tab.press("shift+left")
  expect has_upwelling(tab, start_of(2, 2) - vec2(24.0, 0.0))
  tab.press("ctrl+z")
  expect has_upwelling(tab, start_of(2, 1) + vec2(0.0, 48.0)) and has_upwelling(tab, start_of(2, 2))
  tab.press("ctrl+z")
  expect has_upwelling(tab, start_of(2, 1)) and tab.is_disabled("Undo")
}

test "a held H gives one hint, and the arrows can't move what it anchored" {
  tab = open_lake(2)
  tab.key_down("h")
  tab.key_repeat("h")
  tab.key_up("h")
  expect not is_won(tab)
  tab.press("shift+left")
  expect tab.has_text(css(".notice"), "Move a bright one")
  tab.press("h")
  expect is_won(tab)
}

test "a hint in the middle of a drag ends the drag" {
  tab = open_lake(3)
  hold(tab, start_of(3, 1), home_of(3, 1))
  tab.press("h")
  tab.pointer_up()
  tab.press("ctrl+z")
  expect tab.is_disabled("Undo") and tab.is_disabled("Reset")
}

test "keys don't reach the lake while the help is open" {
  tab = open_lake(1)
  tab.click("How to play")
  expect tab.is_visible("Choose the next upwelling")
  tab.press("h")
  tab.click("Back to the lake")
  expect not is_won(tab) and not tab.is_visible("Choose the next upwelling")
}

test "no key changes a lake that's won" {
  tab = open_lake(1)
  drag(tab, start_of(1, 1), home_of(1, 1))
  for key in ["ctrl+z", "h", "n", "shift+left", "escape"] {
    tab.press(key)
    expect is_won(tab) and has_upwelling(tab, home_of(1, 1))
  }
}

test "Undo in the middle of a drag takes back only that drag, and earns no mark" {
  tab = open_lake(2)
  drag(tab, start_of(2, 1), home_of(2, 1))
  hold(tab, start_of(2, 2), home_of(2, 2))
  tab.press("ctrl+z")
  tab.pointer_up()
  expect has_upwelling(tab, home_of(2, 1)) and has_upwelling(tab, start_of(2, 2))
  expect tab.is_visible("Lake 2, Three Ways, not matched yet")
}

test "a run of nudges is saved to its end, and so is undoing it" {
  tab = open_lake(1)
  tab.press("n")
  press_often(tab, "shift+right", 3)
  tab.reload()
  nudged = start_of(1, 1) + vec2(72.0, 0.0)
  expect has_upwelling(tab, nudged)
  press_each(tab, "n shift+down ctrl+z")
  tab.reload()
  expect has_upwelling(tab, nudged)
}

test "a draft can be changed in every way by keys alone" {
  set_time_limit(120s)
  tab = open_lake(1)
  tab.press_in("Make a lake", "enter")
  press_each(tab, "n a shift+up left n a n delete c")
  cloud = saved_draft(tab).pattern.clouds[0]
  press_each(tab, "shift+right down")
  expect saved_draft(tab).pattern
    == pattern_of([loose(-1, -220), anchor(-180, 100)], clouds: [(cloud.x + 20, cloud.y + 1)])

  // N comes round from the cloud to the first upwelling.
  press_each(tab, "u n n backspace j")
  pattern = saved_draft(tab).pattern
  expect pattern.shows_junctions and pattern.upwellings.count() == 2
  expect pattern.upwellings.all[0] == anchor(-180, 100)
}

test "in the workshop, a run of nudges is undone at once, and Escape or Undo ends a drag" {
  set_time_limit(120s)
  tab = open_draft(triangle())
  press_each(tab, "n up up a up up ctrl+z")
  expect saved_draft(tab).pattern.upwellings.all[0] == loose(0, -202)
  for key in ["escape", "ctrl+z"] {
    hold(tab, vec2(180.0, 100.0), vec2(250.0, 0.0))
    tab.press(key)
    tab.pointer_up()
  }

  press_each(tab, "ctrl+z ctrl+z")
  expect saved_draft(tab).pattern == triangle() and tab.is_disabled("Undo")
}

test "the help lists the workshop's keys, which don't work there or in the name" {
  set_time_limit(120s)
  tab = open_draft(triangle())
  tab.press("n")
  tab.click("How to play")
  expect tab.is_visible("Add a cloud") and not tab.is_visible("Take a hint")
  tab.press("c")
  tab.click("Back to the lake")
  tab.focus("Name")
  press_each(tab, "j u a n c backspace left delete")
  expect saved_draft(tab).name == "jua" and saved_draft(tab).pattern == triangle()

  // A press on the lake takes the keys back.
  drag(tab, vec2(0.0, -200.0), vec2(0.0, -200.0))
  tab.press("up")
  expect saved_draft(tab).pattern.upwellings.all[0] == anchor(0, -201)
}

// It finds the boxes by Tab and takes the keys from the workshop's lists, so it covers new ones
// too.
test "no key in any text box changes the pattern, and none in a read-only box changes anything" {
  set_time_limit(240s)
  browser_keys: List<Text> = [
    "ctrl+shift+z", "ctrl+y", "ctrl+x", "ctrl+v", "ctrl+a", "home", "enter", "space",
  ]
  all_keys =
    workshop_keys.commands(true).map(command => command.keys.replace("mod", "ctrl")) + browser_keys

  // The workshop has a step to undo, and the browser has typing to undo and redo.
  tab = open_draft(triangle())
  press_each(tab, "n up")
  tab.focus("Name")
  press_each(tab, "a s h left backspace ctrl+z")
  tab.click("Copy link")
  var untried = tab.count(css("input, textarea"))
  expect untried >= 2
  tab.focus("Played lakes")
  while untried > 0 {
    tab.press("shift+tab")
    if tab.count(css(":is(input, textarea):focus")) == 0 { continue }
    untried -= 1
    is_read_only = tab.attribute(css(":focus"), "readonly") is not none
    (draft, screen) = (saved_draft(tab), tab.screen())
    for key in all_keys {
      tab.press(key)
      expect saved_draft(tab).pattern == draft.pattern
      if is_read_only { expect saved_draft(tab) == draft and tab.screen() == screen }
    }
  }
}
