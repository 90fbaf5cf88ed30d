// The list of the wild lakes that have been played.
import json
import random
import test_tabs { css }
import ./browsing {
  drag, expect_to_fit, has_upwelling, is_won, open_lake, open_saved, press_each, start_of,
}
import ./lakes
import ./listing { wild_rows }
import ./logbook { Attempt, Mark }

with test_tabs

test "a wild lake that was played can be found again, and one that was only looked at isn't listed" {
  set_time_limit(120s)
  tab = open_lake(413)
  tab.click("Played lakes")
  expect wild_rows(tab) == [] and tab.has_text(css("dialog"), "will appear here")
  tab.click("Close")
  drag(tab, start_of(413, 1), start_of(413, 1) + 20.0)
  tab.visit("/?lake=46")
  while not is_won(tab) { tab.press("h") }
  tab.visit("/?lake=500")
  tab.click("Lake 1, First Light, not matched yet")
  tab.reload()
  tab.click("Played lakes")
  expect wild_rows(tab) == ["413", "46"] and not tab.has_text(css("dialog"), "will appear here")
  expect tab.is_visible("Lake 46, Wild Lake, matched with hints")
  expect tab.texts(css("dialog .mark-helped")) == ["46"]
  tab.click("Lake 413, Wild Lake, not matched yet")
  expect tab.count(css("dialog")) == 0 and tab.address() == "/?lake=413"
  expect has_upwelling(tab, start_of(413, 1) + 20.0)
}

// What a logbook may hold about a lake.
type Record = nothing | layout | layout_and_mark | mark | damaged_layout | damaged_mark

test "every wild lake with anything saved is listed, even if that's damaged, and no other lake is" {
  set_time_limit(120s)
  var rng = random.new(3), numbers = List.filled_by(999, i => i + 1)
  rng.shuffle(edit numbers)

  // The list mustn't need to make each lake, so one layout will do for all.
  layout = json.encode(Attempt { upwellings: lakes.lake(1).start })
  var layouts = List<Text>(), marks = List<Text>(), played = Map<Int, Mark>()
  for number in numbers {
    record = if number is 12 | 13 | 999 { Record.layout } else { Record.all[rng.below(6)] }
    best = if rng.below(2) == 0 { Mark.helped } else { Mark.unaided }
    is_marked = record is :layout_and_mark | :mark
    if record is :layout | :layout_and_mark { layouts.push("[{number},{layout}]") }
    if is_marked { marks.push("[{number},\"{best.name}\"]") }
    if record == :damaged_layout { layouts.push("[{number},null]") }
    if record == :damaged_mark { marks.push("[{number},\"gold\"]") }
    if record != :nothing and number >= 13 {
      played[number] = if is_marked { best } else { :unmatched }
    }
  }

  tab = open_saved("\{\"attempts\":[{layouts.join(",")}],\"marks\":[{marks.join(",")}]}")

  // A move replaces the damaged text, and the list has to outlast that.
  tab.click("Hint")
  tab.reload()
  tab.click("Played lakes")
  in_order = played.keys().sorted()
  with_mark = Mark.all.map(mark => in_order.filter(number => played.get(number) == mark))
  expect wild_rows(tab) == texts(with_mark[0] + (with_mark[1] + with_mark[2]).sorted())
  expect tab.texts(css("dialog .mark-helped")) == texts(with_mark[1])
  expect tab.texts(css("dialog .mark-unaided")) == texts(with_mark[2])
}

fn texts(numbers: [Int]) -> List<Text> { numbers.map(number => "{number}") }

test "any move lists a lake for good, even one that's taken back, and a tap doesn't" {
  set_time_limit(120s)
  tab = open_lake(20)
  drag(tab, start_of(20, 3), start_of(20, 3))
  for (number, keys) in [(21, "n left"), (22, "h"), (23, "n left ctrl+z"), (24, "n g")] {
    tab.visit("/?lake={number}")
    press_each(tab, keys)
  }

  tab.visit("/?lake=22")
  tab.click("Reset")
  tab.click("Random lake")
  tab.click("Played lakes")
  expect wild_rows(tab) == ["21", "22", "23"]
}

test "the list works by keyboard, and its keys don't reach the lake" {
  set_time_limit(120s)
  tab = open_saved(`{"marks":[[46,"helped"],[700,"unaided"]]}`)
  tab.press_in("Played lakes", "enter")
  tab.press("h")
  tab.press("escape")
  expect wild_rows(tab) == [] and tab.is_focused("Played lakes") and not is_won(tab)
  press_each(tab, "enter tab tab enter")
  expect tab.address() == "/?lake=700" and tab.is_focused("Played lakes")

  // Choosing the lake that's showing only closes the list.
  press_each(tab, "h enter tab tab enter")
  expect wild_rows(tab) == [] and tab.address() == "/?lake=700" and tab.is_enabled("Undo")
}

test "all 987 wild lakes fit a small phone, and the last can be reached" {
  set_time_limit(120s)
  marks = List.filled_by(987, i => "[{i + 13},\"helped\"]").join(",")
  tab = open_saved("\{\"marks\":[{marks}]}")
  tab.resize(320, 568)
  tab.click("Played lakes")
  expect wild_rows(tab).size == 987
    and not tab.overflows_horizontally(css("dialog .lists, dialog ul"))
  expect_to_fit(tab, "dialog, dialog :is(h2, button)", 320)
  tab.focus("Lake 999, Wild Lake, matched with hints")
  for target in ["Close", "Lake 999, Wild Lake, matched with hints"] {
    box = tab.bounding_box(target)
    expect box.y >= 0.0 and box.y + box.height <= 568.0
  }

  tab.click("Lake 999, Wild Lake, matched with hints")
  expect tab.address() == "/?lake=999"
}
