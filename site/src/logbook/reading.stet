// Reads a saved logbook, and keeps what it can of one that's damaged, even if it's no longer JSON.
part of logbook

// Keeps all of the text that can be read.
pub fn Logbook.read(text: Str) -> Logbook {
  Logbook.if_sound(text) else Logbook.salvaged(
    find_last_lake(text),
    find_entries<WasHelped>(text, "removed"),
    find_entries<Attempt>(text, "attempts"),
    find_entries<Mark>(text, "marks"),
  )
}

// It's strict, since a misspelled "marks" would otherwise read as a logbook that has none.
pub fn Logbook.if_sound(text: Str) -> Logbook? {
  book = json.decode_strict<Logbook>(text) catch _ { return none }
  ids = [book.last_lake] + book.removed.keys() + book.attempts.keys() + book.marks.keys()
  if ids.all(id => id.is_intact()) and not has_stray_number(text) { book } else { none }
}

// A saved `[id, value]`. Its value is none if only the id can be read.
data Saved<T> { id: LakeId, value: T? }

// A lake with two entries has been given another's by damage, and so it keeps the lower mark and
// the layout that fits.
fn Logbook.salvaged(
  last_lake: LakeId?,
  removals: [Saved<WasHelped>],
  attempts: [Saved<Attempt>],
  marks: [Saved<Mark>],
) -> Logbook {
  claim result.has_lost_progress and result.last_lake == (last_lake else :numbered(1))

  // Each mark that was read is kept, unless a lower one was read too, and there are no others.
  claim every saved in marks {
    if saved.value is some(mark) {
      result.marks.has(saved.id) and Int(result.mark(saved.id)) <= Int(mark)
    }
  }

  claim every id, mark in result.marks {
    (any saved in marks { saved.id == id and saved.value == mark })
      or (mark == :unmatched and every saved in marks { saved.id != id or saved.value is none })
  }

  // Each lake whose layout was read has one, and it's one that was saved for that lake.
  claim every saved in attempts { saved.value is none or result.attempts.has(saved.id) }
  claim every id, attempt in result.attempts {
    any saved in attempts { saved.id == id and saved.value == attempt }
  }

  // A lake whose entry can't be read was still played.
  claim every saved in attempts { result.has_played(saved.id) }
  claim every saved in marks { result.has_played(saved.id) }

  // Each removal that was read is kept, and there are no others.
  claim every saved in removals { saved.value is none or result.is_removed(saved.id) }
  claim every id, was_helped in result.removed {
    any saved in removals { saved.id == id and saved.value == was_helped }
  }

  var book = Logbook { last_lake: last_lake else :numbered(1), has_lost_progress: true }
  for saved in removals { book.removed[saved.id] = saved.value else continue }
  for saved in attempts {
    attempt = saved.value else continue
    if not book.attempts.has(saved.id)
        or (saved.id.lake() is some(lake) and book.has_misfit(saved.id, lake)) {
      book.attempts[saved.id] = attempt
    }
  }

  for saved in marks {
    mark = saved.value else continue
    if not book.marks.has(saved.id) or Int(mark) < Int(book.mark(saved.id)) {
      book.marks[saved.id] = mark
    }
  }

  // Being down as unmatched keeps a lake among those that were played.
  for saved in attempts {
    if not book.has_played(saved.id) { book.marks[saved.id] = :unmatched }
  }

  for saved in marks {
    if not book.has_played(saved.id) { book.marks[saved.id] = :unmatched }
  }

  book
}

const field_names = [`"last_lake"`, `"removed"`, `"attempts"`, `"marks"`]
const digits_and_blanks = ascii_set("0123456789 \t\r\n")

fn find_last_lake(text: Str) -> LakeId? {
  doc = json.parse(text) catch _ { return leading_id(try after_name(text, "last_lake")) }
  saved = doc.at("last_lake")
  if saved.as_text() is some(code) { return made_id(code) }
  LakeId.numbered(try LakeNumber.of(try saved.as_int()))
}

// The entries of the list that has this name, apart from those whose id can't be read.
fn find_entries<T: Json + Owned>(text: Str, name: Str) -> List<Saved<T>> {
  var found = List<Saved<T>>()
  for entry in entry_texts(text, name) {
    id = leading_id(entry.strip_prefix("[") else continue) else continue
    found.push(Saved { id, value: value_of<T>(entry) })
  }

  found
}

fn value_of<T: Json + Owned>(entry: Str) -> T? {
  (_, value) = json.decode_strict<(LakeId, T)>(entry, ignores_unknown_names: true) catch _ {
    return none
  }

  value
}

fn entry_texts(text: Str, name: Str) -> List<Text> {
  doc = json.parse(text) catch _ { return cut_entries(after_name(text, name) else return []) }
  (doc.at(name).as_list() else return []).map(item => item.json())
}

// The text from a field's colon to the next field, or to the end.
fn after_name(text: Str, name: Str) -> Str? {
  var rest = try text.cut_text("\"{name}\"").1
  for other in field_names { rest = rest.cut_text(other).0 }
  rest.trim().strip_prefix(":")
}

// One entry's stray bracket or quote mustn't swallow the next, so this cuts a list wherever an
// entry seems to start. That's at a bracket and a lake's id, which no sound entry has inside
// it.
fn cut_entries(list: Str) -> List<Text> {
  items = list.trim().strip_prefix("[") else list
  var starts = List<Int>()
  for at, byte in items.bytes {
    if byte == '[' and leading_id(items[at + 1..]) is not none and follows_entry(items[..at]) {
      starts.push(at)
    }
  }

  var texts = List<Text>()
  for i, start in starts {
    texts.push(bracketed(items[start..(starts.get(i + 1) else items.size)]))
  }

  texts
}

fn follows_entry(before: Str) -> Bool { before.bytes.trim().last() is none | some(',') | some(']') }

// The text up to the bracket that closes its first, or all of it if none does.
fn bracketed(text: Str) -> Str {
  var depth = 0
  for at, byte in text.bytes {
    if byte == '[' { depth += 1 }
    if byte == ']' { depth -= 1 }
    if depth == 0 { return text[..at + 1] }
  }

  text
}

fn leading_id(text: Str) -> LakeId? {
  quoted = text.trim().strip_prefix("\"") else return LakeId.numbered(try leading_number(text))
  made_id(quoted.cut('"').0)
}

fn made_id(code: Str) -> LakeId? {
  id = LakeId.made(code)
  if id.is_intact() { id } else { none }
}

// A number that runs into the end of the text, or into junk, may have lost digits.
fn leading_number(text: Str) -> LakeNumber? {
  end = text.bytes.skip(0, digits_and_blanks)
  if (try text.bytes.get(end)) is not (',' | '}' | ']') { return none }
  LakeNumber.of(try text[..end].trim().to_int())
}
