// What the page tests share. They give places in the lake's units.
import json
import test_tabs { BrowserTab, TestColor, css, open_blank_tab, wait }
import ./address
import ./draft { Draft, Pattern }
import ./geometry { Point, Spot }
import ./helpers { as_yesterday, lake_of }
import ./lake_id { LakeId }
import ./lakes { LakeNumber }
import ./logbook { Logbook }
import ./upwellings { Upwellings }

// Lake 999 is one drag from a win, since its last upwelling belongs at (30, -200).
pub const first_version_logbook: [u8] = embed "samples/logbook.json"

// Painting is slow without a GPU, so the tests ask for few frames and for lava that holds still.
pub fn open_still_tab(browser: Str = "tab") -> BrowserTab {
  tab = open_blank_tab(browser: browser)
  tab.set_frame_rate(10)
  tab.set_reduced_motion(true)
  tab
}

pub fn open_address(address: Str, browser: Str = "tab") -> BrowserTab {
  tab = open_still_tab(browser: browser)
  tab.visit(address)
  tab
}

pub fn open_lake(number: Int) -> BrowserTab { open_address("/?lake={number}") }

// Opens the workshop in a browser that has this draft saved.
pub fn open_draft(pattern: Pattern, name: Str = "") -> BrowserTab {
  tab = open_address("/?workshop")
  tab.store(:local, "draft", json.encode(Draft { name, pattern }))
  tab.reload()
  tab
}

pub fn saved_book(tab: BrowserTab) -> Logbook {
  Logbook.read(tab.stored(:local, "logbook") else "\{}")
}

// The layouts of lakes 1 to 3. A claim in in_play.stet ties them to what the tab shows.
pub fn saved_layouts(tab: BrowserTab) -> List<Upwellings> {
  book = saved_book(tab)
  List.filled_by(3, i => book.resume(:numbered(i + 1), lakes.lake(i + 1)).upwellings)
}

// Saves a layout as another tab would.
pub fn save_elsewhere(
  tab: BrowserTab,
  number: LakeNumber,
  upwellings: Upwellings,
  is_heard: Bool = true,
) {
  var book = saved_book(tab)
  book.write(:numbered(number), lakes.lake(number), upwellings)
  tab.store(:local, "logbook", json.encode(book), is_heard: is_heard)
}

pub fn saved_draft(tab: BrowserTab) -> Draft {
  json.decode<Draft>(tab.stored(:local, "draft") else "")
}

pub fn link_to(id: LakeId) -> Text { "/{address.of_lake(id)}" }

// Opens "/" in a browser that has this text saved as its logbook.
pub fn open_saved(logbook: Str) -> BrowserTab {
  tab = open_lake(1)
  tab.store(:local, "logbook", logbook)
  tab.visit("/")
  tab
}

// Opens a lake with each upwelling in yesterday's place, except for one that's `offset` from it.
pub fn open_nearly_won(number: Int, stray: Int, offset: Point) -> BrowserTab {
  lake = lakes.lake(number)
  var list = as_yesterday(lake).all
  list[stray].spot = Spot.near(home_of(number, stray) + offset)
  upwellings = Upwellings.of(list) else panic("the stray has no room there")
  var book = Logbook()
  book.write(:numbered(number), lake, upwellings)
  open_saved(json.encode(book))
}

// The canvas is 1,080 units wide, with the lake's center in its middle.
pub fn pixel_of(tab: BrowserTab, point: Point) -> Point {
  (point + 540.0) * (tab.bounding_box(css("canvas")).width / 1080.0)
}

pub fn wait_for_paint() { wait(110ms) }

pub fn color_at(tab: BrowserTab, point: Point) -> TestColor {
  pixel = pixel_of(tab, point)
  tab.color_at(css("canvas"), pixel.x, pixel.y)
}

pub fn is_molten(color: TestColor) -> Bool { color.r > 230 and color.g > 110 }

pub fn is_chalk(color: TestColor) -> Bool { color.b > 150 and color.b > color.r }

pub fn touch(tab: BrowserTab, point: Point, finger: Int) {
  pixel = pixel_of(tab, point)
  tab.finger_down(css("canvas"), pixel.x, pixel.y, finger: finger)
}

pub fn swipe(tab: BrowserTab, point: Point, finger: Int) {
  pixel = pixel_of(tab, point)
  tab.finger_move(css("canvas"), pixel.x, pixel.y, finger: finger)
}

pub fn point_at(tab: BrowserTab, point: Point) {
  pixel = pixel_of(tab, point)
  tab.point_at(css("canvas"), pixel.x, pixel.y)
}

// Presses at one point and moves to another, without letting go.
pub fn hold(tab: BrowserTab, from: Point, to: Point) {
  point_at(tab, from)
  tab.pointer_down()
  point_at(tab, to)
}

pub fn drag(tab: BrowserTab, from: Point, to: Point) {
  hold(tab, from, to)
  tab.pointer_up()
}

// Where an upwelling starts, and where it sat yesterday.
pub fn start_of(number: Int, index: Int) -> Point {
  lakes.lake(number).start.all[index].spot.point()
}

pub fn home_of(number: Int, index: Int) -> Point {
  lakes.lake(number).yesterday.all[index].spot.point()
}

// Drags a lake's loose upwellings from where they start, one to each of these places.
pub fn drag_loose(tab: BrowserTab, id: LakeId, places: [Point]) {
  for i, each in lake_of(id).start.all.filter(each => not each.is_anchored) {
    drag(tab, each.spot.point(), places.get(i) else break)
  }
}

pub fn press_each(tab: BrowserTab, keys: Str) {
  for key in keys.words() { tab.press(key) }
}

pub fn lake_button(number: Int) -> Text { css("button.lake", text: "{number}") }

pub fn heading(tab: BrowserTab) -> List<Text> { tab.texts(css(".heading > *")) }

pub fn tally(tab: BrowserTab) -> Text { tab.texts(css(".tally p")).join("") }

pub fn tells_of_link(tab: BrowserTab) -> Bool {
  tab.has_text(css(".story"), "link couldn't be read")
}

pub fn is_won(tab: BrowserTab) -> Bool { tab.is_visible("Just like yesterday") }

// Whether the white heart of a loose upwelling shows at a point.
pub fn has_upwelling(tab: BrowserTab, point: Point) -> Bool {
  wait_for_paint()
  color = color_at(tab, point)
  color.r > 245 and color.g > 240 and color.b > 215
}

// The page clips what overflows, so asking whether it scrolls sideways would find nothing.
pub fn expect_to_fit(tab: BrowserTab, selector: Str, width: Int) {
  for box in tab.bounding_boxes(css(selector)) {
    expect box.x >= 0.0 and box.x + box.width <= F64(width)
  }
}
