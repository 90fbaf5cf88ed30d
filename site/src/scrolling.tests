// What's in view after going to a lake.
import test_tabs { BoundingBox, BrowserTab, css }
import ./browsing { heading, lake_button, open_draft, open_lake, press_each }
import ./helpers { triangle }

with test_tabs

fn scroll_to_bottom(tab: BrowserTab) { tab.scroll_by("Played lakes", 0.0, 2000.0) }

fn page_top(tab: BrowserTab) -> F64 { tab.bounding_box(css("main")).y }

// The page scrolls by whole pixels, and a box can end partway through one.
fn shows_name_and_lake(tab: BrowserTab, window_height: Int) -> Bool {
  tab.bounding_boxes(css(".heading, canvas"))
    .all(box => box.y > -1.0 and box.y + box.height < F64(window_height) + 1.0)
}

test "on a phone, the lake that's chosen comes into view with its name" {
  set_time_limit(120s)
  tab = open_lake(412)
  press_each(tab, "n left")
  tab.resize(320, 640)
  tab.visit("/?lake=1")
  ways: List<(List<Str>, Str)> = [
    (["Lake 10, Compass Work, not matched yet"], "Compass Work"),
    (["Random lake"], "Wild Lake"),
    (["Played lakes", "Lake 412, Wild Lake, not matched yet"], "Wild Lake"),
    (["Lake 1, First Light, not matched yet"], "First Light"),
    (["Make a lake"], "Unnamed Lake"),
    (["Lake 1, First Light, not matched yet"], "First Light"),
  ]

  for (buttons, name) in ways {
    scroll_to_bottom(tab)
    expect not shows_name_and_lake(tab, 640)
    for button in buttons { tab.tap(button) }
    expect heading(tab)[1] == name and shows_name_and_lake(tab, 640)
  }
}

test "a double press on a lake doesn't take the hint that scrolls under it" {
  (tab, nine) = (open_lake(1), lake_button(9))
  tab.resize(320, 640)
  scroll_to_bottom(tab)
  button = tab.bounding_box(nine)
  tab.double_click(nine)
  hint = tab.bounding_box("Hint")
  expect hint.overlaps(BoundingBox {
    x: button.x + 20.0,
    y: button.y + 20.0,
    width: 1.0,
    height: 1.0,
  })

  expect tab.address() == "/?lake=9" and tab.is_disabled("Undo")
}

test "on a wide screen, Random lake stays under the mouse" {
  tab = open_lake(1)
  tab.resize(1366, 625)
  scroll_to_bottom(tab)
  (top, button) = (page_top(tab), tab.bounding_box("Random lake"))
  expect top < 0.0
  tab.point_at("Random lake", button.width / 2.0, button.height / 2.0)
  for _ in 0..2 {
    before = tab.address()
    tab.pointer_down()
    tab.pointer_up()
    expect tab.address() != before and page_top(tab) == top
  }
}

// The last four screens are on either side of where the layout changes.
test "every way to a lake shows it on a tall screen, and no other press scrolls the page" {
  set_time_limit(400s)
  name = "W".repeat(30)
  tab = open_draft(triangle(), name: name)
  tab.click("Play it")
  press_each(tab, "n left")
  (made_lake, row) = ("Made lake, {name}, not matched yet", "{name}, not matched yet")
  tab.visit("/?lake=1")
  tab.press("h")
  first_lake = "Lake 1, First Light, matched with hints"
  tour: List<List<Str>> = [
    ["Played lakes", row], ["Played lakes", row], [made_lake], ["Make a lake"], [made_lake],
    ["Random lake"], ["Make a lake"], ["Play it"], [first_lake], [first_lake], ["Next lake"],
  ]

  for (width, height) in [(320, 568), (608, 340), (609, 340), (770, 700), (771, 700)] {
    tab.resize(width, height)
    is_tall = tab.bounding_box(css("canvas")).x < tab.bounding_box("Sound").x
    for buttons in tour {
      scroll_to_bottom(tab)
      (address, before) = (tab.address(), tab.bounding_box(css("main")))
      for button in buttons { tab.click(button) }
      if is_tall and tab.address() != address {
        expect shows_name_and_lake(tab, height)
      } else if buttons[0] is not "Make a lake" | "Play it" | "Next lake" {
        // Those three take the keyboard elsewhere, or have to be scrolled to. A lake's words can
        // change the page's height, and then only one end of it can stay where it was.
        after = tab.bounding_box(css("main"))
        expect after.y == before.y
          or (after.y + after.height - before.y - before.height).abs() < 1.0
      }
    }
  }
}
