// What the player sees when the saved logbook is damaged.
import json
import test_tabs { BrowserTab, css }
import vectors { vec2 }
import ./browsing {
  drag, first_version_logbook, has_upwelling, heading, home_of, is_won, link_to, open_address,
  open_lake, open_saved, start_of, tally,
}
import ./helpers { made }
import ./lakes
import ./logbook { Logbook }

with test_tabs

fn sample_with(part: Str, damaged: Str) -> Text {
  expect first_version_logbook.contains(part)
  first_version_logbook.replace(part, damaged).utf8_lossy()
}

fn tells_of_loss(tab: BrowserTab) -> Bool {
  tab.has_text(css(".story"), "Some saved progress couldn't be read.")
}

// The lakes whose buttons are marked as matched, and as matched with hints.
fn marks(tab: BrowserTab) -> (List<Text>, List<Text>) {
  (tab.texts(css(".mark-unaided")), tab.texts(css(".mark-helped")))
}

test "a damaged layout costs only itself, and the page says so until the next move" {
  damaged = sample_with(`250, "y": -250`, `431, "y": 0`)
  tab = open_saved(damaged)
  expect heading(tab)[0] == "Lake 999" and tab.is_disabled("Reset")
  expect tally(tab) == "0 of 8 junctions matched"
  expect tells_of_loss(tab) and marks(tab) == (["1"], ["2"])
  drag(tab, start_of(999, 7), start_of(999, 7) + 10.0)
  expect not tells_of_loss(tab)
  tab.reload()
  expect not tells_of_loss(tab) and marks(tab) == (["1"], ["2"])
  expect has_upwelling(tab, start_of(999, 7) + 10.0)
  expect tab.stored(:local, "logbook.unread") == damaged
}

test "a damaged mark costs only itself" {
  tab = open_saved(sample_with(`"helped"`, `"gold"`))
  expect tells_of_loss(tab) and marks(tab) == (["1"], [])
  drag(tab, vec2(250.0, -250.0), vec2(30.0, -200.0))
  expect marks(tab) == (["1"], ["999"])
}

test "if nothing can be read, the game starts from nothing and says so" {
  tab = open_saved(`{"last_la`)
  expect heading(tab)[0] == "Lake 1" and tells_of_loss(tab) and marks(tab) == ([], [])
  drag(tab, start_of(1, 1), start_of(1, 1) + 10.0)
  tab.reload()
  expect not tells_of_loss(tab) and tab.stored(:local, "logbook.unread") == `{"last_la`
}

test "there's no notice with a sound logbook, or with none" {
  expect not tells_of_loss(open_lake(1))
  tab = open_saved(first_version_logbook.utf8_lossy())
  expect not tells_of_loss(tab)
  drag(tab, vec2(250.0, -250.0), vec2(30.0, -200.0))
  expect tab.stored(:local, "logbook.unread") is none
}

test "a damaged number for the last lake costs only itself" {
  tab = open_saved(sample_with(`"last_lake": 999`, `"last_lake": 1000`))
  expect heading(tab)[0] == "Lake 1" and tells_of_loss(tab) and marks(tab) == (["1"], ["2"])
  tab.visit("/?lake=999")
  expect has_upwelling(tab, vec2(250.0, -250.0))
}

// Lake 1 has been won with a hint, and has a hint that counts against its next win.
fn hinted_logbook() -> Text {
  lake = lakes.lake(1)
  var book = Logbook()
  book.write(:numbered(1), lake, lake.yesterday, is_hint: true)
  book.write(:numbered(1), lake, lake.start, is_hint: true)
  json.encode(book)
}

test "a lake whose layout is dropped keeps its mark and owes no hint" {
  set_time_limit(120s)

  // The first puts an upwelling ashore. The second moves the anchor, and so fits some other lake.
  for (part, junk) in [(`"x":-326`, `"x":-999`), (`"x":154`, `"x":155`)] {
    damaged = hinted_logbook().replace(part, junk)
    tab = open_saved(damaged)
    expect tells_of_loss(tab) and marks(tab) == ([], ["1"]) and tab.is_disabled("Reset")
    drag(tab, start_of(1, 1), home_of(1, 1))
    expect marks(tab) == (["1"], []) and not tells_of_loss(tab)
    expect tab.stored(:local, "logbook.unread") == damaged
    tab.close()
  }
}

test "damage can't pass off a hint's anchor as the player's own work" {
  tab = open_saved(sample_with(`"was_helped"`, `"was_yelped"`))
  drag(tab, vec2(250.0, -250.0), vec2(30.0, -200.0))
  expect marks(tab) == (["1"], ["2", "999"])
}

test "the notice shows beside a win too, and outlasts all but a move" {
  set_time_limit(120s)
  tab = open_lake(1)
  tab.click("Hint")
  damaged = (tab.stored(:local, "logbook") else "").replace(`"marks":[`, `"marks":[null,`)
  tab.store(:local, "logbook", damaged)
  tab.reload()
  expect is_won(tab) and tells_of_loss(tab)
  tab.click("Next lake")
  tab.click("Guides")
  tab.reload()
  expect tells_of_loss(tab) and tab.stored(:local, "logbook.unread") == damaged
  tab.click("Hint")
  expect not tells_of_loss(tab) and marks(tab) == ([], ["1"])
}

test "damage that comes while the page is open costs no more, even if the tab doesn't hear it" {
  set_time_limit(120s)
  damaged = sample_with(`"helped"`, `"gold"`)
  for is_heard in [true, false] {
    tab = open_saved(`{"last_lake":3}`)
    tab.store(:local, "logbook.unread", none)
    tab.store(:local, "logbook", damaged, is_heard: is_heard)
    tab.click("Hint")
    expect tab.stored(:local, "logbook.unread") == damaged
    tab.visit("/?lake=999")
    expect marks(tab) == (["1"], []) and has_upwelling(tab, vec2(250.0, -250.0))
    tab.close()
  }
}

test "a layout that's found not to fit doesn't replace the copy of the text that it came in" {
  damaged = sample_with(`"helped"`, `"gold"`).replace(`-212`, `-213`)
  tab = open_saved(damaged.replace(`"last_lake": 999`, `"last_lake": 3`))
  original = tab.stored(:local, "logbook")
  tab.click("Played lakes")
  tab.click("Lake 999, Wild Lake, not matched yet")
  expect tab.is_disabled("Reset") and tab.stored(:local, "logbook.unread") == original
}

test "saved upwellings aren't used if one crowds another or is ashore" {
  tab = open_lake(1)
  for (spot, is_used) in [(`121, "y": 54`, true), (`121, "y": 53`, false), (`431, "y": 0`, false)] {
    tab.store(:local, "logbook", first_version_logbook.replace(`250, "y": -250`, spot).utf8())
    tab.visit("/?lake=999")
    expect tab.is_enabled("Reset") == is_used
  }
}

test "a made lake's damaged layout is dropped, and its mark is kept" {
  set_time_limit(120s)
  tab = open_address(link_to(made("Ash")))
  for _ in 0..2 { tab.press("h") }
  sound = tab.stored(:local, "logbook") else panic("nothing was saved")

  // The first puts the anchor ashore, and the second makes it some other lake's.
  for junk in ["-999", "-201"] {
    tab.store(:local, "logbook", sound.replace("-200", junk))
    tab.visit("/")
    expect tab.has_text(css(".story"), "progress couldn't be read") and tab.is_disabled("Reset")
    expect tab.is_visible("Made lake, Ash, matched with hints")
  }
}
