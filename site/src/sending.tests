import test_tabs { BrowserTab, css }
import vectors { vec2 }
import ./browsing {
  color_at, drag, drag_loose, expect_to_fit, heading, is_won, link_to, open_address, open_draft,
  press_each, saved_draft, tally, wait_for_paint,
}
import ./helpers { fullest, loose, made, triangle, triangle_homes }

with test_tabs

// Presses Copy link, and gives what follows the site's name.
fn copy_link(tab: BrowserTab) -> Text {
  tab.click("Copy link")
  link = tab.value("Link")
  expect link.starts_with("http") and link.size < 400 and tab.copied() == link
  "/" + (link.cut_text("//").1?.cut('/').1 else panic("it has no path"))
}

test "a copied link opens the draft in another browser, and later changes leave it alone" {
  set_time_limit(120s)
  (mine, name) = (open_address("/?workshop"), "<b>Åsa & Bo</b> #1")
  mine.type("Name", name)
  link = copy_link(mine)
  expect link == link_to(made(name))
  drag(mine, vec2(180.0, 100.0), vec2(250.0, 30.0))
  expect not mine.is_visible("Link") and copy_link(mine) != link
  theirs = open_address(link, browser: "friend")
  drag_loose(theirs, made(name), triangle_homes)
  expect heading(theirs) == ["Made lake", name] and is_won(theirs)
  mine.click("Undo")
  expect copy_link(mine) == link
  mine.click("Play it")
  expect mine.address() == link
}

data RefusingCopier {}

RefusingCopier is Copier {
  fn write(self, _text: Str) -> Copier.write { :refused }
}

test "the link is shown even if copying is refused" with Copier = RefusingCopier {} {
  tab = open_address("/?workshop")
  tab.click("Copy link")
  expect tab.value("Link").ends_with(link_to(made(""))) and tab.copied() is none
  expect tab.has_text(css(".link-shown"), "wouldn't copy")
}

fn expect_link_box_to_keep_its_keys() {
  tab = open_address("/?workshop")
  drag(tab, vec2(180.0, 100.0), vec2(200.0, 120.0))
  tab.click("Copy link")
  (draft, link) = (saved_draft(tab), tab.value("Link"))
  tab.click("Link")
  for key in "shift+right left backspace delete c u a j n ctrl+z".words() {
    tab.press(key)
    expect saved_draft(tab) == draft and tab.value("Link") == link
    expect tab.texts(css(".chosen p")) == ["Upwelling at (200, 120)"]
  }

  press_each(tab, "ctrl+a ctrl+c tab shift+right")
  expect saved_draft(tab).pattern.upwellings.all[2] == loose(220, 120)

  // `copied` doesn't see what the browser copies by itself, so it's pasted.
  tab.press_in("Name", "ctrl+v")
  expect tab.value("Name") == link.first_chars(30)
}

test "keys in the link's box leave the draft alone, and Tab leads out of it" {
  set_time_limit(120s)
  expect_link_box_to_keep_its_keys()
}

test "the link's box keeps its keys when copying is refused" with Copier = RefusingCopier {} {
  set_time_limit(120s)
  expect_link_box_to_keep_its_keys()
}

test "an unfair draft can't be sent or played" {
  tab = open_draft(triangle(clouds: [(0, 290)]))
  expect tab.is_disabled("Copy link") and tab.is_disabled("Play it")
  drag(tab, vec2(0.0, 290.0), vec2(0.0, 250.0))
  expect tab.is_enabled("Copy link") and tab.is_enabled("Play it")
}

test "a lake of junctions is won by any layout that matches, and keeps its mark as the draft moves on" {
  set_time_limit(120s)
  tab = open_address("/?workshop")
  tab.click("Sketch junctions")
  tab.click("Play it")
  link = tab.address()
  drag_loose(tab, made("", pattern: triangle().with_junctions(true)), [
    vec2(-204.0, 4.0), vec2(204.0, 4.0),
  ])
  expect is_won(tab) and tally(tab) == "1 of 1 junction matched"
  tab.click(css(".tools .primary"))
  tab.click("Add upwelling")
  drag(tab, saved_draft(tab).pattern.upwellings.all[3].spot.point(), vec2(0.0, -400.0))
  expect tab.has_text(css(".reasons"), "A plate has no clue") and tab.is_disabled("Play it")
  wait_for_paint()
  expect color_at(tab, vec2(-150.0, -370.0)).b > 60 and color_at(tab, vec2(-150.0, -200.0)).b < 40
  tab.click("Sketch cracks")
  expect tab.is_visible("This draft is fair, with 4 strokes.")
  tab.visit(link)
  expect tab.is_visible("Made lake, Unnamed Lake, matched")
    and tally(tab) == "1 of 1 junction matched"
}

test "a renamed draft is a new lake, and the old one is as it was left" {
  set_time_limit(120s)
  tab = open_draft(triangle(), name: "Ash")
  tab.click("Play it")
  drag_loose(tab, made("Ash"), triangle_homes)
  for (name, mark) in [("Basalt", "not matched yet"), ("Ash", "matched")] {
    tab.click(css(".lakes button", text: "Make a lake"))
    tab.type("Name", name)
    tab.click("Play it")
    expect tab.is_visible("Made lake, {name}, {mark}") and is_won(tab) == (name == "Ash")
  }
}

test "the keys still work when the focused button has been disabled" {
  tab = open_draft(triangle(clouds: [(0, 250)]))
  press_each(tab, "n n n n")
  tab.press_in("Remove", "enter")
  tab.press("ctrl+z")
  expect saved_draft(tab).pattern == triangle(clouds: [(0, 250)])
}

test "the fullest draft and its link fit every screen" {
  set_time_limit(120s)
  tab = open_draft(fullest(), name: "火".repeat(30))
  expect tab.is_visible("This draft is fair, with 20 strokes.")
  expect copy_link(tab) == link_to(made("火".repeat(30), pattern: fullest()))
  for (width, height) in [(280, 653), (320, 568), (568, 320), (768, 1024)] {
    tab.resize(width, height)
    expect not tab.overflows_horizontally(css(".tools, .tools button, textarea"))
    expect_to_fit(tab, "main :is(h1, h2, p, button, input, textarea)", width)
  }
}

test "random presses in the workshop break nothing" {
  set_time_limit(180s)
  open_address("/?workshop").run_random_steps(40)
}
