// The buttons that lead to each lake, and Played lakes. removing.tests has what a removal does.
import json
import random
import test_tabs { css }
import vectors { vec2 }
import ./browsing {
  drag, drag_loose, expect_to_fit, has_upwelling, heading, home_of, is_won, link_to, open_address,
  open_lake, open_saved, open_still_tab, press_each, start_of, tally,
}
import ./helpers { fullest, lake_of, made, triangle, triangle_homes }
import ./lakes
import ./listing { ash_row, astray, made_rows, make_move, wild_rows }
import ./logbook { Attempt, Logbook, Mark }

with test_tabs

test "a win marks its lake, and leads to the next" {
  tab = open_lake(1)
  drag(tab, start_of(1, 1), home_of(1, 1))
  tab.click("Next lake")
  expect heading(tab) == ["Lake 2", "Three Ways"] and tab.address() == "/?lake=2"
  expect tally(tab) == "0 of 3 strokes matched"
  expect tab.texts(css(".mark-unaided")) == ["1"] and tab.texts(css("[aria-current=true]")) == ["2"]
  tab.click("Lake 1, First Light, matched")
  expect is_won(tab)
}

test "a random lake is a wild one, and its address leads back to it" {
  tab = open_lake(1)
  tab.click("Random lake")
  before = heading(tab)
  expect before[1] == "Wild Lake"
  tab.store(:local, "logbook", none)
  tab.reload()
  expect heading(tab) == before
}

test "Played lakes lists the made lakes by name and mark, and leads back to each" {
  set_time_limit(120s)
  (ash, basalt) = (made("Ash"), made("Basalt"))
  tab = open_address(link_to(ash))
  drag_loose(tab, ash, triangle_homes)
  tab.visit(link_to(made("Only seen")))
  tab.visit(link_to(basalt))
  expect tab.is_disabled("Reset") and tab.is_visible("Made lake, Basalt, not matched yet")
  drag_loose(tab, basalt, [vec2(-300.0, -20.0)])
  tab.click("Lake 1, First Light, not matched yet")
  tab.reload()
  tab.click("Played lakes")
  expect tab.texts(css("dialog h3")) == ["Made lakes"]
  expect tab.texts(css(".made bdi, .made small")) == ["Basalt", "not matched yet", "Ash", "matched"]
  tab.click("Basalt, not matched yet")
  expect tab.address() == link_to(basalt) and has_upwelling(tab, vec2(-300.0, -20.0))
}

test "each row says under its name how many upwellings the lake has, and its kind of sketch" {
  set_time_limit(120s)
  tab = open_lake(1)
  for (name, pattern) in [
    ("A", triangle()),
    ("B", triangle().with_junctions(true)),
    ("C", triangle(clouds: [(0, 250)])),
    ("D", fullest()),
  ] {
    tab.visit(link_to(made(name, pattern: pattern)))
    tab.press("h")
  }

  tab.click("Played lakes")
  expect tab.texts(css(".made span")) == [
    "3 upwellings, cracks",
    "3 upwellings, junctions",
    "3 upwellings, steam",
    "12 upwellings, steam",
  ]

  expect tab.attribute("D, not matched yet", "aria-description") == "12 upwellings, steam"
  names = tab.bounding_boxes(css(".made bdi"))
  for i, summary in tab.bounding_boxes(css(".made span")) {
    expect summary.x == names[i].x and summary.y >= names[i].y + names[i].height
  }
}

test "a wild lake that was played can be found again, and one that was only looked at isn't listed" {
  set_time_limit(120s)
  tab = open_lake(413)
  tab.click("Played lakes")
  expect wild_rows(tab) == [] and tab.has_text(css("dialog"), "will appear here")
  tab.click("Close")
  drag(tab, start_of(413, 1), start_of(413, 1) + 20.0)
  tab.visit("/?lake=46")
  while not is_won(tab) { tab.press("h") }
  tab.visit("/?lake=500")
  tab.click("Lake 1, First Light, not matched yet")
  tab.reload()
  tab.click("Played lakes")
  expect wild_rows(tab) == ["413", "46"] and not tab.has_text(css("dialog"), "will appear here")
  expect tab.is_visible("Lake 46, Wild Lake, matched with hints")
  expect tab.texts(css("dialog .mark-helped")) == ["46"]
  tab.click("Lake 413, Wild Lake, not matched yet")
  expect tab.count(css("dialog")) == 0 and tab.address() == "/?lake=413"
  expect has_upwelling(tab, start_of(413, 1) + 20.0)
}

// What a logbook may hold about a lake.
type Record = nothing | layout | layout_and_mark | mark | damaged_layout | damaged_mark

test "every wild lake with anything saved is listed, even if that's damaged, and no other lake is" {
  set_time_limit(120s)
  var rng = random.new(3), numbers = List.filled_by(999, i => i + 1)
  rng.shuffle(edit numbers)

  // The list mustn't need to make each lake, so one layout will do for all.
  layout = json.encode(Attempt { upwellings: lakes.lake(1).start })
  var layouts = List<Text>(), marks = List<Text>(), played = Map<Int, Mark>()
  for number in numbers {
    record = if number is 12 | 13 | 999 { Record.layout } else { Record.all[rng.below(6)] }
    best = if rng.below(2) == 0 { Mark.helped } else { Mark.unaided }
    is_marked = record is :layout_and_mark | :mark
    if record is :layout | :layout_and_mark { layouts.push("[{number},{layout}]") }
    if is_marked { marks.push("[{number},\"{best.name}\"]") }
    if record == :damaged_layout { layouts.push("[{number},null]") }
    if record == :damaged_mark { marks.push("[{number},\"gold\"]") }
    if record != :nothing and number >= 13 {
      played[number] = if is_marked { best } else { :unmatched }
    }
  }

  tab = open_saved("\{\"attempts\":[{layouts.join(",")}],\"marks\":[{marks.join(",")}]}")

  // A move replaces the damaged text, and the list has to outlast that.
  tab.click("Hint")
  tab.reload()
  tab.click("Played lakes")
  in_order = played.keys().sorted()
  with_mark = Mark.all.map(mark => in_order.filter(number => played.get(number) == mark))
  expect wild_rows(tab) == texts(with_mark[0] + (with_mark[1] + with_mark[2]).sorted())
  expect tab.texts(css("dialog .mark-helped")) == texts(with_mark[1])
  expect tab.texts(css("dialog .mark-unaided")) == texts(with_mark[2])
}

fn texts(numbers: [Int]) -> List<Text> { numbers.map(number => "{number}") }

test "any move lists a lake for good, even one that's taken back, and a tap doesn't" {
  set_time_limit(120s)
  tab = open_lake(20)
  drag(tab, start_of(20, 3), start_of(20, 3))
  for (number, keys) in [(21, "n left"), (22, "h"), (23, "n left ctrl+z"), (24, "n g")] {
    tab.visit("/?lake={number}")
    press_each(tab, keys)
  }

  tab.visit("/?lake=22")
  tab.click("Reset")
  tab.click("Random lake")
  tab.click("Played lakes")
  expect wild_rows(tab) == ["21", "22", "23"]
}

test "the list works by keyboard, and its keys don't reach the lake" {
  set_time_limit(120s)
  tab = open_saved(`{"marks":[[46,"helped"],[700,"unaided"]]}`)
  tab.press_in("Played lakes", "enter")
  tab.press("h")
  tab.press("escape")
  expect wild_rows(tab) == [] and tab.is_focused("Played lakes") and not is_won(tab)
  press_each(tab, "enter tab tab enter")
  expect tab.address() == "/?lake=700" and tab.is_focused("Played lakes")

  // Choosing the lake that's showing only closes the list.
  press_each(tab, "h enter tab tab enter")
  expect wild_rows(tab) == [] and tab.address() == "/?lake=700" and tab.is_enabled("Undo")
}

test "all 987 wild lakes fit a small phone, and the last can be reached" {
  set_time_limit(120s)
  marks = List.filled_by(987, i => "[{i + 13},\"helped\"]").join(",")
  tab = open_saved("\{\"marks\":[{marks}]}")
  tab.resize(320, 568)
  tab.click("Played lakes")
  expect wild_rows(tab).size == 987
    and not tab.overflows_horizontally(css("dialog .lists, dialog ul"))
  expect_to_fit(tab, "dialog, dialog :is(h2, button)", 320)
  tab.focus("Lake 999, Wild Lake, matched with hints")
  for target in ["Close", "Lake 999, Wild Lake, matched with hints"] {
    box = tab.bounding_box(target)
    expect box.y >= 0.0 and box.y + box.height <= 568.0
  }

  tab.click("Lake 999, Wild Lake, matched with hints")
  expect tab.address() == "/?lake=999"
}

test "the longest name fits a small phone, over the lake and in the list" {
  set_time_limit(120s)
  tab = open_lake(13)
  tab.press("h")
  tab.visit(link_to(made("W".repeat(30))))
  tab.resize(320, 568)
  for _ in 0..2 { tab.press("h") }
  tab.click("Played lakes")
  expect tab.texts(css("dialog h3")) == ["Made lakes", "Wild lakes"]
  expect not tab.overflows_horizontally(css(".heading h2, .lists, .made button"))
  expect_to_fit(tab, "main :is(h2, button, bdi, small)", 320)
}

test "lakes of one name are removed by keyboard on a small phone, and a wild one can't be" {
  set_time_limit(180s)
  tab = open_lake(412)
  press_each(tab, "n left")
  for id in [made("Ash"), made("Ash", pattern: triangle(clouds: [(0, 250)]))] {
    tab.visit(link_to(id))
    make_move(tab, id)
  }

  tab.resize(320, 568)
  tab.press_in("Played lakes", "enter")
  expect made_rows(tab) == [ash_row, "Ash | 3 upwellings, steam | not matched yet"]
  for _ in 0..4 { tab.press("tab") }
  expect tab.is_focused("Remove Ash, 3 upwellings, steam")
  tab.press("enter")
  expect tab.is_focused("Cancel")
  press_each(tab, "tab enter")
  expect made_rows(tab) == [ash_row]

  // The focus has gone to the other Ash.
  tab.press("enter")
  expect tab.address() == link_to(made("Ash")) and has_upwelling(tab, astray)
  press_each(tab, "enter tab tab enter tab enter")
  expect tab.texts(css("dialog h3")) == ["Wild lakes"]
  expect tab.texts(css("dialog button")) == ["Close", "412"]
  tab.press("escape")
  expect tab.is_focused("Played lakes")
}

test "the longest name is removed by touch, and its row and question fit a small phone" {
  set_time_limit(120s)
  name = "W".repeat(30)
  tab = open_still_tab()
  tab.add_touch_screen()
  tab.resize(320, 568)
  tab.visit(link_to(made(name, pattern: fullest().with_junctions(true))))
  while not is_won(tab) { tab.press("h") }
  tab.tap("Played lakes")
  tab.tap("Remove {name}, 12 upwellings, junctions")
  expect not tab.overflows_horizontally(css("dialog, dialog :is(.lists, h2, p, button)"))
  expect_to_fit(tab, "dialog, dialog :is(h2, p, button)", 320)
  tab.tap("Remove")
  expect made_rows(tab) == [] and tab.has_text(css("dialog"), "will appear here")
}

test "the keyboard keeps its place in a long list" {
  set_time_limit(180s)
  (lake, names) = (lake_of(made("")), List.filled_by(500, i => "Try {i.zero_pad(3)}"))
  var book = Logbook()
  for name in names { book.write(made(name), lake, lake.start) }

  tab = open_saved(json.encode(book))
  tab.click("Played lakes")
  for (gone, next) in [("Try 400", "Try 401"), ("Try 499", "Try 498")] {
    tab.press_in("Remove {gone}, 3 upwellings, cracks", "enter")
    press_each(tab, "tab enter")
    expect tab.is_focused("{next}, not matched yet")
  }

  expect tab.texts(css(".made bdi")) == names[..400] + names[401..499]
}
