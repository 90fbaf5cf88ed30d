import vectors { vec2 }
import ./helpers { Offset, anchor, crowd, fullest, loose, pattern_of, triangle }

test "a pattern has 2 to 12 upwellings, and up to three clouds unless it shows junctions" {
  expect fullest().with_upwelling() is none and fullest().with_cloud() is none
  expect fullest().without(:upwelling(0))?.with_upwelling() is not none
  expect fullest().without(:cloud(2))?.with_cloud() is not none
  pair = pattern_of([anchor(0, -200), loose(180, 100)])
  expect triangle().without(:upwelling(1)) == pair
  expect pair.without(:upwelling(0)) is none and pair.without(:upwelling(1)) is none
  expect triangle().with_junctions(true).with_cloud() is none
  expect fullest().with_junctions(true).clouds == []
    and fullest().with_junctions(false) == fullest()
}

test "there's always room to add a twelfth upwelling" (places: [(Offset, Offset)]) {
  list = crowd([(0, 44)] + places).all
  var pattern = pattern_of(list[..min(list.size, 11)])
  while pattern.with_upwelling() is some(more) { pattern = more }
  expect pattern.upwellings.count() == 12
}

test "a move keeps to the lake, changes only its piece, and leaves an anchor anchored" (
  x: i16,
  y: i16,
) {
  (before, goal) = (triangle(clouds: [(0, 290), (5, 5)]), vec2(F64(x), F64(y)))
  for piece in before.pieces() {
    after = before.with_move(piece, goal)
    expect before.pieces()
      .all(other => other == piece or after.spot_of(other) == before.spot_of(other))
    expect after.upwellings.all.map(each => each.is_anchored) == [true, false, false]
  }
}

test "an anchor can be moved, and a cloud can go right to the shore" {
  pattern = triangle(clouds: [(0, 0)])
  expect pattern.with_move(:upwelling(0), vec2(9.0, -300.0)).upwellings.all[0] == anchor(9, -300)
  expect pattern.with_move(:upwelling(0), vec2(0.0, -900.0)).upwellings.all[0] == anchor(0, -429)
  expect pattern.with_move(:cloud(0), vec2(0.0, 460.0)).clouds == [Spot { x: 0, y: 460 }]
  expect pattern.with_move(:cloud(0), vec2(0.0, 900.0)).clouds == [Spot { x: 0, y: 459 }]
}

test "an upwelling can be reached through a cloud, and the cloud around it" {
  pattern = triangle(clouds: [(0, 300), (180, 100)])
  expect pattern.piece_at(Spot { x: 180, y: 150 }) == :upwelling(2)
  expect pattern.piece_at(Spot { x: 180, y: 151 }) == :cloud(1)
  expect pattern.piece_at(Spot { x: -125, y: 300 }) == :cloud(0)
  expect pattern.piece_at(Spot { x: -126, y: 300 }) == :upwelling(1)
}

test "a name is up to 30 characters of plain text, letter for letter" {
  for name in ["<b>Åsa & Bo</b> #1", " two  spaces ", "火".repeat(30), "🌋".repeat(30)] {
    expect Draft { ..Draft(), name: name_from(name) }.title() == name
  }

  expect name_from("🌋".repeat(31)) == "🌋".repeat(30) and name_from("a\tb\n\u{85}c") == "abc"
  for blank in ["", "  ", "\u{3000}"] {
    expect Draft { ..Draft(), name: name_from(blank) }.title() == "Unnamed Lake"
  }
}

test "a saved draft that breaks a limit isn't read" {
  text = json.encode(Draft { name: "Ash", pattern: triangle(clouds: [(0, 460)]) })
  expect json.try_decode<Draft>(text) is not none
  for (part, damaged) in [
    ("460", "461"),
    ("-200", "-431"),
    (`"shows_junctions":false`, `"shows_junctions":true`),
    ("Ash", "A".repeat(31)),
  ] {
    expect json.try_decode<Draft>(text.replace(part, damaged)) is none
  }
}
