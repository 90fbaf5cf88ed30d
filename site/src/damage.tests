// What the player sees when the saved logbook is damaged.
import test_tabs { BrowserTab, css }
import vectors { vec2 }
import ./browsing {
  drag, first_version_logbook, has_upwelling, heading, open_lake, open_saved, start_of, tally,
}

with test_tabs

fn sample_with(part: Str, damaged: Str) -> Text {
  expect first_version_logbook.contains(part)
  first_version_logbook.replace(part, damaged).utf8_lossy()
}

fn tells_of_loss(tab: BrowserTab) -> Bool {
  tab.has_text(css(".story"), "Some saved progress couldn't be read.")
}

// The lakes whose buttons are marked as matched, and as matched with hints.
fn marks(tab: BrowserTab) -> (List<Text>, List<Text>) {
  (tab.texts(css(".mark-unaided")), tab.texts(css(".mark-helped")))
}

test "a damaged layout costs only itself, and the page says so until the next move" {
  damaged = sample_with(`250, "y": -250`, `431, "y": 0`)
  tab = open_saved(damaged)
  expect heading(tab)[0] == "Lake 999" and tab.is_disabled("Reset")
  expect tally(tab) == "0 of 8 junctions matched"
  expect tells_of_loss(tab) and marks(tab) == (["1"], ["2"])
  drag(tab, start_of(999, 7), start_of(999, 7) + 10.0)
  expect not tells_of_loss(tab)
  tab.reload()
  expect not tells_of_loss(tab) and marks(tab) == (["1"], ["2"])
  expect has_upwelling(tab, start_of(999, 7) + 10.0)
  expect tab.stored(:local, "logbook.unread") == damaged
}

test "a damaged mark costs only itself" {
  tab = open_saved(sample_with(`"helped"`, `"gold"`))
  expect tells_of_loss(tab) and marks(tab) == (["1"], [])
  drag(tab, vec2(250.0, -250.0), vec2(30.0, -200.0))
  expect marks(tab) == (["1"], ["999"])
}

test "if nothing can be read, the game starts from nothing and says so" {
  tab = open_saved(`{"last_la`)
  expect heading(tab)[0] == "Lake 1" and tells_of_loss(tab) and marks(tab) == ([], [])
  drag(tab, start_of(1, 1), start_of(1, 1) + 10.0)
  tab.reload()
  expect not tells_of_loss(tab) and tab.stored(:local, "logbook.unread") == `{"last_la`
}

test "there's no notice with a sound logbook, or with none" {
  expect not tells_of_loss(open_lake(1))
  tab = open_saved(first_version_logbook.utf8_lossy())
  expect not tells_of_loss(tab)
  drag(tab, vec2(250.0, -250.0), vec2(30.0, -200.0))
  expect tab.stored(:local, "logbook.unread") is none
}
