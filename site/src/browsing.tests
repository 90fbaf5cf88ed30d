// What the page tests share. They give places in the lake's units.
import test_tabs { BrowserTab, TestColor, css, open_blank_tab, wait }
import ./geometry { Point }

// Painting is slow without a GPU, so the tests ask for few frames.
pub fn open_lake(number: Int) -> BrowserTab {
  tab = open_blank_tab()
  tab.set_frame_rate(10)
  tab.visit("/?lake={number}")
  tab
}

// The canvas is 1,080 units wide, with the lake's center in its middle.
pub fn pixel_of(tab: BrowserTab, point: Point) -> Point {
  (point + 540.0) * (tab.bounding_box(css("canvas")).width / 1080.0)
}

pub fn color_at(tab: BrowserTab, point: Point) -> TestColor {
  wait(110ms)
  pixel = pixel_of(tab, point)
  tab.color_at(css("canvas"), pixel.x, pixel.y)
}

pub fn is_molten(color: TestColor) -> Bool { color.r > 230 and color.g > 110 }

pub fn is_chalk(color: TestColor) -> Bool { color.b > 150 and color.b > color.r }
