// What the page tests of Played lakes share.
import test_tabs { BrowserTab, css }
import vectors { vec2 }
import ./browsing { drag_loose, has_upwelling }
import ./helpers { lake_of }
import ./lake_id { LakeId }

pub const astray = vec2(-300.0, -20.0)
pub const remove_ash = "Remove Ash, 3 upwellings, cracks"
pub const ash_row = "Ash | 3 upwellings, cracks | not matched yet"

pub fn make_move(tab: BrowserTab, id: LakeId) { drag_loose(tab, id, [astray]) }

pub fn is_at_start(tab: BrowserTab, id: LakeId) -> Bool {
  tab.is_disabled("Undo")
    and tab.is_disabled("Reset")
    and lake_of(id).start.all.all(each => each.is_anchored or has_upwelling(tab, each.spot.point()))
}

// These two read the list while it's open.
pub fn made_rows(tab: BrowserTab) -> List<Text> {
  expect tab.is_visible(css("dialog.played"))
  tab.texts(css(".made :is(bdi, span, small)")).chunks(3).map(row => row.join(" | "))
}

pub fn wild_rows(tab: BrowserTab) -> List<Text> { tab.texts(css("dialog .lake")) }

// These two open the list, and close it again.
pub fn look_up_made_rows(tab: BrowserTab) -> List<Text> {
  tab.click("Played lakes")
  found = made_rows(tab)
  tab.click("Close")
  found
}

pub fn remove_from_list(tab: BrowserTab, button: Str) {
  tab.click("Played lakes")
  tab.click(button)
  tab.click(css("dialog:not(.played) button", text: "Remove"))
  tab.click("Close")
}
