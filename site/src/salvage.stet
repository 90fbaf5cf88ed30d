// Finds what can still be read in the text of a damaged logbook, even if it's no longer JSON.
import json { Json }
import ./lake_id { LakeId }
import ./lakes { LakeNumber }

const field_names = [`"last_lake"`, `"removed"`, `"attempts"`, `"marks"`]
const digits_and_blanks = ascii_set("0123456789 \t\r\n")

// A saved `[id, value]`. Its value is none if only the id can be read.
pub data Saved<T> { id: LakeId, value: T? }

pub fn last_lake(text: Str) -> LakeId? {
  doc = json.parse(text) catch _ { return leading_id(try after_name(text, "last_lake")) }
  saved = doc.at("last_lake")
  if saved.as_text() is some(code) { return made_id(code) }
  LakeId.numbered(try LakeNumber.of(try saved.as_int()))
}

// The entries of the list that has this name, apart from those whose id can't be read.
pub fn entries<T: Json + Owned>(text: Str, name: Str) -> List<Saved<T>> {
  var found = List<Saved<T>>()
  for entry in entry_texts(text, name) {
    id = leading_id(entry.strip_prefix("[") else continue) else continue
    found.push(Saved { id, value: value_of<T>(entry) })
  }

  found
}

fn value_of<T: Json + Owned>(entry: Str) -> T? {
  (_, value) = json.decode_strict<(LakeId, T)>(entry, ignores_unknown_names: true) catch _ {
    return none
  }

  value
}

fn entry_texts(text: Str, name: Str) -> List<Text> {
  doc = json.parse(text) catch _ { return cut_entries(after_name(text, name) else return []) }
  (doc.at(name).as_list() else return []).map(item => item.json())
}

// The text from a field's colon to the next field, or to the end.
fn after_name(text: Str, name: Str) -> Str? {
  var rest = try text.cut_text("\"{name}\"").1
  for other in field_names { rest = rest.cut_text(other).0 }
  rest.trim().strip_prefix(":")
}

// One entry's stray bracket or quote mustn't swallow the next, so this cuts a list wherever an
// entry seems to start. That's at a bracket and a lake's id, which no sound entry has inside
// it.
fn cut_entries(list: Str) -> List<Text> {
  items = list.trim().strip_prefix("[") else list
  var starts = List<Int>()
  for at, byte in items.bytes {
    if byte == '[' and leading_id(items[at + 1..]) is not none and follows_entry(items[..at]) {
      starts.push(at)
    }
  }

  var texts = List<Text>()
  for i, start in starts {
    texts.push(bracketed(items[start..(starts.get(i + 1) else items.size)]))
  }

  texts
}

fn follows_entry(before: Str) -> Bool { before.bytes.trim().last() is none | some(',') | some(']') }

// The text up to the bracket that closes its first, or all of it if none does.
fn bracketed(text: Str) -> Str {
  var depth = 0
  for at, byte in text.bytes {
    if byte == '[' { depth += 1 }
    if byte == ']' { depth -= 1 }
    if depth == 0 { return text[..at + 1] }
  }

  text
}

fn leading_id(text: Str) -> LakeId? {
  quoted = text.trim().strip_prefix("\"") else return LakeId.numbered(try leading_number(text))
  made_id(quoted.cut('"').0)
}

fn made_id(code: Str) -> LakeId? {
  id = LakeId.made(code)
  if id.is_intact() { id } else { none }
}

// A number that runs into the end of the text, or into junk, may have lost digits.
fn leading_number(text: Str) -> LakeNumber? {
  end = text.bytes.skip(0, digits_and_blanks)
  if (try text.bytes.get(end)) is not (',' | '}' | ']') { return none }
  LakeNumber.of(try text[..end].trim().to_int())
}
