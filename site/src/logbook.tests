import json
import ./geometry { Spot }
import ./helpers { lake_of, loose, loose_at, made, triangle }
import ./upwellings { Upwelling }

test "a lake keeps its best mark" {
  var book = Logbook()
  lake = lakes.lake(1)
  for (upwellings, is_hint, mark) in [
    (lake.start, false, Mark.unmatched),
    (lake.yesterday, true, Mark.helped),
    (lake.start, false, Mark.helped),
    (lake.yesterday, false, Mark.unaided),
    (lake.yesterday, true, Mark.unaided),
  ] {
    book.write(:numbered(1), lake, upwellings, is_hint: is_hint)
    expect book.mark(:numbered(1)) == mark
  }
}

// Whether lake 1 is resumed with these upwellings, once they've been saved.
fn is_resumed(list: [Upwelling]) -> Bool {
  upwellings = Upwellings.of(list) else panic("these upwellings don't fit")
  var book = Logbook()
  book.write(:numbered(1), lakes.lake(1), upwellings)
  book.resume(:numbered(1), lakes.lake(1)).upwellings == upwellings
}

test "an attempt is only resumed if it fits the lake" {
  anchor = lakes.lake(1).start.all[0]
  expect is_resumed([anchor, loose(-300, 0)])
  expect not is_resumed([anchor, loose(-300, 0), loose(-200, 0)])
  expect not is_resumed([loose(300, 0), loose(-300, 0)])
  expect not is_resumed([anchor, Upwelling { ..loose(-300, 0), is_anchored: true }])
}

test "made lakes that differ only by name keep their progress apart" {
  (ash, basalt) = (made("Ash"), made("Basalt"))
  lake = lake_of(ash)
  var written = Logbook()
  written.write(ash, lake, lake.yesterday)
  book = Logbook.read(json.encode(written))
  expect book == written and book.last_lake == ash and book.mark(ash) == :unaided
  expect book.mark(basalt) == :unmatched and book.resume(basalt, lake).upwellings == lake.start
}

fn listed_names(book: Logbook) -> List<Text> { book.played_made_lakes().map(id => id.story().name) }

type Deed = move | hint | win | look | remove | reload | damage
type Which = Int where 0 <= it <= 2

// What a player would expect of one lake.
data Expected {
  upwellings: Upwellings,
  is_listed: Bool = false,
  has_hint: Bool = false,
  mark: Mark = :unmatched,
}

test "playing and removing three lakes goes as a plain model says" (deeds: List<(Deed, Which)>) {
  (names, lake) = (["Ash", "Basalt", "Cinder"], lake_of(made("")))
  astray = triangle().with_move(:upwelling(1), Spot { x: -300, y: 0 }.point()).upwellings
  var book = Logbook(), model = List.filled(3, Expected { upwellings: lake.start })
  for (deed, which) in deeds {
    id = made(names[which])
    edit it = model[which]
    match deed {
      :move | :hint => {
        book.write(id, lake, astray, is_hint: deed == :hint)
        it = Expected { ..it, upwellings: astray, is_listed: true }
        if deed == :hint { it.has_hint = true }
      }
      :win => {
        book.write(id, lake, lake.yesterday)
        mark: Mark = if it.has_hint and it.mark != :unaided { :helped } else { :unaided }
        it = Expected { upwellings: lake.yesterday, is_listed: true, mark }
      }
      :look => book.visit(id)
      :remove => {
        book.remove(id)
        it = Expected { ..it, upwellings: lake.start, is_listed: false }
      }
      :reload => book = Logbook.if_sound(json.encode(book)) else panic("it was just saved")
      :damage => book = Logbook.read(json.encode(book) + "x")
    }

    for i, name in names {
      expect listed_names(book).has(name) == model[i].is_listed
      expect book.mark(made(name)) == model[i].mark
      expect book.resume(made(name), lake).upwellings == model[i].upwellings
    }
  }
}

test "a removal is saved as just whether a hint still counts" {
  (ash, lake) = (made("Ash"), lake_of(made("Ash")))
  for is_hint in [false, true] {
    var book = Logbook()
    book.write(ash, lake, lake.start, is_hint: is_hint)
    book.remove(ash)
    expect json.parse(json.encode(book)).at("removed").json() == "[[{json.encode(ash)},{is_hint}]]"
  }
}
