import ../helpers { lake_of, made }

// The saved text of a logbook, in parts that can each be damaged. It's the last lake, then the
// layouts of three lakes, and then the marks of three.
fn saved_parts() -> List<Text> {
  var parts: List<Text> = ["413"]
  for number in [2, 413, 46] {
    parts.push(json.encode((number, Attempt { upwellings: lakes.lake(number).start })))
  }

  parts + [`[1,"unaided"]`, `[46,"helped"]`, `[500,"unaided"]`]
}

fn read_parts(parts: [Text]) -> Logbook {
  (layouts, marks) = (parts[1..4].join(","), parts[4..].join(","))
  text = "\{\"last_lake\":{parts[0]},\"attempts\":[{layouts}],\"marks\":[{marks}]}"
  Logbook.read(text)
}

// Puts `junk` in place of one part. Every other part has to be kept, and no lake may gain anything.
fn expect_damage_contained(sound: [Text], index: Int, junk: Str) {
  // No reader could tell this from a mark that the game had saved.
  if index >= 4 and json.try_decode<(LakeNumber, Mark)>(junk) is not none { return }
  var parts: List<Text> = sound
  parts[index] = junk
  (before, after) = (read_parts(sound), read_parts(parts))
  expect after.last_lake == :numbered(413) or index == 0
  for i, number in [2, 413, 46] {
    expect after.attempts.get(:numbered(number)) == before.attempts.get(:numbered(number))
      or index == 1 + i
  }

  for i, number in [1, 46, 500] {
    expect after.mark(:numbered(number)) == before.mark(:numbered(number)) or index == 4 + i
  }

  expect after.marks.all((id, mark) => mark == :unmatched or mark == before.mark(id))
}

test "any other value in place of an entry, or of what it holds, costs no other and gives no mark" (
  sample: json.Sample,
) {
  sound = saved_parts()
  for junk in [sample.tree().json(), `"unaided"`, `[null,[7,"unaided"]]`] {
    for index, part in sound {
      expect_damage_contained(sound, index, junk)
      if index > 0 {
        expect_damage_contained(sound, index, "{part.cut(',').0},{junk}]")
      }
    }
  }
}

test "nor does a slip at any character of an entry, even one that leaves no JSON" {
  set_time_limit(120s)
  sound = saved_parts()
  for index, part in sound {
    for at in 0..part.size {
      expect_damage_contained(sound, index, part[..at])
      for slip in ["", "\"", "[", "]", "\{", "}", ",", ":", "x"] {
        expect_damage_contained(sound, index, part[..at] + slip + part[at..])
        expect_damage_contained(sound, index, part[..at] + slip + part[at + 1..])
      }
    }
  }
}

test "a loss is reported unless the text is sound" {
  sound = json.encode(read_parts(saved_parts()))
  expect not Logbook.read(sound).has_lost_progress and not Logbook.read("\{}").has_lost_progress
  for (part, damaged) in [
    (`:413,`, `:1000,`),
    (`[500,`, `[1000,`),
    (`[413,`, `[0,`),
    (`"marks"`, `"masks"`),
    (`"was_helped":false`, `"was_helped":null`),
    (`"helped"`, `"gold"`),
    (sound, ""),
  ] {
    expect Logbook.read(sound.replace(part, damaged)).has_lost_progress
  }
}

test "a logbook that's cut short keeps each entry before the cut" {
  parts = saved_parts()
  text = json.pretty(json.encode(read_parts(parts)))
  whole = Logbook.read(text)
  var kept = 0
  for size in 0..text.size {
    book = Logbook.read(text[..size])
    expect book.has_lost_progress and book.last_lake is :numbered(1 | 413)
    expect book.attempts.all((id, attempt) => whole.attempts.get(id) == attempt)
    expect book.marks.all((id, mark) => mark == :unmatched or mark == whole.mark(id))
    count = book.attempts.size + book.marks.count((_, mark) => mark != :unmatched)
    expect count == kept or count == kept + 1
    kept = count
  }

  expect kept == 6
}

test "an entry whose number has become another lake's doesn't replace its layout or raise its mark" {
  sound = saved_parts()
  for index in [1, 3] {
    var parts = copy sound
    parts[index] = "[413,{parts[index].cut(',').1 else ""}"
    expect read_parts(parts).attempts.get(:numbered(413))
      == read_parts(sound).attempts.get(:numbered(413))
  }

  for index in [4, 6] {
    var parts = copy sound
    parts[index] = `[46,"unaided"]`
    expect read_parts(parts).mark(:numbered(46)) == :helped
  }
}

test "a number that's no lake's is damage in a logbook of the first version too" {
  book = Logbook.read(`{"last_lake":3,"marks":[[4,"helped"],[1000,"helped"]]}`)
  expect book.has_lost_progress and book.marks.keys() == [LakeId.numbered(4)]
  layout = json.encode(Attempt { upwellings: lakes.lake(1).start })
  for version in ["", `"stet_version":1,`] {
    for (number, is_sound) in [(0, false), (1, true), (999, true), (1000, false)] {
      for list in ["\"attempts\":[[{number},{layout}]]", "\"marks\":[[{number},\"helped\"]]"] {
        expect (Logbook.if_sound("\{{version}{list}}") is not none) == is_sound
      }
    }
  }
}

// One of the names is that of a field, and one has what would end an entry.
fn mixed_logbook() -> Logbook {
  var book = Logbook()
  for id in [made(`"marks"`), LakeId.numbered(1), made(`"],[2,`)] {
    book.write(id, lake_of(id), lake_of(id).yesterday, is_hint: true)
  }

  book
}

// How many entries of `whole` are missing from `book`, which mustn't have any others.
fn lost_count(whole: Logbook, book: Logbook) -> Int {
  expect book.attempts.all((id, attempt) => whole.attempts.get(id) == attempt)
  expect book.marks.all((id, mark) => mark == :unmatched or mark == whole.mark(id))
  lost_layouts = whole.attempts.count((id, _) => not book.attempts.has(id))
  lost_marks = whole.marks.count((id, mark) => book.mark(id) != mark)
  lost_layouts + lost_marks + (if book.last_lake == whole.last_lake { 0 } else { 1 })
}

test "a slip in a made lake's code costs just that entry, and is reported" {
  set_time_limit(120s)
  whole = mixed_logbook()
  text = json.encode(whole)
  var slip_count = 0
  for id in whole.marks.keys() {
    :made(code) = id else continue
    for start in 0..text.size {
      if not text[start..].starts_with(code) { continue }
      for at in start - 1..=start + code.size {
        for slip in ["", "\"", "[", "]", ",", "x", "7"] {
          damaged = text[..at] + slip + text[at + 1..]
          if damaged == text { continue }
          book = Logbook.read(damaged)
          expect book.has_lost_progress and lost_count(whole, book) <= 1
          slip_count += 1
        }
      }
    }
  }

  expect slip_count > 1000
}

test "made lakes keep their entries in a logbook that's cut short, or whose version is damaged" {
  whole = mixed_logbook()
  text = json.encode(whole)
  var lost = 7
  for size in 0..text.size {
    now = lost_count(whole, Logbook.read(text[..size]))
    expect now == lost or now == lost - 1
    lost = now
  }

  expect lost == 0
  for version in [`"stet_version":1,`, `"stet_version":3,`, ""] {
    expect lost_count(whole, Logbook.read(text.replace(`"stet_version":2,`, version))) == 0
  }
}

// Ash and Basalt have been won, and then Ash was removed.
fn text_with_removal() -> Text {
  var book = Logbook()
  lake = lake_of(made(""))
  for name in ["Ash", "Basalt"] { book.write(made(name), lake, lake.yesterday) }

  book.remove(made("Ash"))
  json.encode(book)
}

test "a slip lists a removed lake only if it's in that removal, and never takes one off the list" {
  set_time_limit(120s)
  text = text_with_removal()
  from = text.find_bytes(`"removed"`) else panic("it has no removals")
  to = text.find_bytes(`"attempts"`) else panic("it has no layouts")
  for at in 0..text.size {
    for slip in ["", "\"", "]", "x"] {
      book = Logbook.read(text[..at] + slip + text[at + 1..])
      expect listed_names(book).has("Basalt")
      if from <= at < to {
        expect book.mark(made("Ash")) == :unaided
      } else {
        expect not listed_names(book).has("Ash")
      }
    }

    expect not listed_names(Logbook.read(text[..at])).has("Ash")
  }
}
