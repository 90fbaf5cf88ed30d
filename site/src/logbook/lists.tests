import ../helpers { lake_of, made, triangle }

test "made lakes are listed once each, those without a mark first, and then by name" {
  var book = Logbook()
  lake = lake_of(made(""))
  for (name, is_won) in [
    ("Zinc", false), ("ash", true), ("Basalt", true), ("Åsa", true), ("Amber", true),
    ("cinder", false), ("火", false), ("", false),
  ] {
    upwellings = if is_won { lake.yesterday } else { lake.start }
    book.write(made(name), lake, upwellings, is_hint: name == "ash")
  }

  book.write(:numbered(13), lake, lake.start)
  book.visit(made("Only seen"))
  expect listed_names(book)
    == ["cinder", "Unnamed Lake", "Zinc", "火", "Amber", "Åsa", "ash", "Basalt"]
}

test "a lake that's listed only by a damaged entry, or that can't be opened, can be removed" {
  (ash, stub) = (made("Ash"), made("Stub", pattern: triangle(clouds: [(0, 290)])))
  var book = Logbook.read(
    json.fill(`{"stet_version":2,"attempts":[[?,null]],"marks":[[?,"helped"]]}`, ash, stub)
  )

  expect listed_names(book) == ["Ash", "Stub"]
  for id in [ash, stub] { book.remove(id) }
  expect listed_names(book) == [] and book.has_lost_progress
}
