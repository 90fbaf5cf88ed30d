// What's kept between visits.
import json { Json }
import unicode
import ./lake_id { LakeId }
import ./lakes { LakeNumber, named_lakes }
import ./maker { Lake }
import ./salvage { Saved }
import ./upwellings { Upwellings }

// The best that the player has done on a lake, from worst to best.
pub table Mark | label: Str {
  unmatched    | "not matched yet"
  helped       | "matched with hints"
  unaided      | "matched"
}

pub Mark is Json

// A lake as the player left it.
pub data Attempt { upwellings: Upwellings, was_helped: Bool = false }
pub Attempt is Json

// Other files can't write these fields, so a mark can only come from `write` or the saved text.
// `has_lost_progress` is true from when something couldn't be read until the next move.
pub type Logbook {
  pub readonly last_lake: LakeId = :numbered(1),
  // The lakes that were taken off the list, and whether a hint still counts against each. They're
  // saved ahead of the marks, so that a text that's cut short can't put one back by its mark.
  removed: Map<LakeId, Bool> = Map(),
  attempts: Map<LakeId, Attempt> = Map(),
  marks: Map<LakeId, Mark> = Map(),
  pub readonly has_lost_progress: Bool = false,
}
  // Playing again never costs a mark, and nothing but `write` earns one.
  claim every method { keeps_marks(old self, self) }
  claim every method except [write] { identical(@marks, old @marks) }
  // A lake that's been played is never forgotten, unless the player removes it.
  claim every method except [remove] {
    every id: LakeId { not (old self).has_played(id) or @has_played(id) }
  }
  // Only removing takes a lake off the list, and only a move puts one on it.
  claim every method except [remove] {
    every id: LakeId { not (old self).is_listed(id) or @is_listed(id) }
  }
  claim every method except [write] {
    every id: LakeId { (old self).is_listed(id) or not @is_listed(id) }
  }

pub Logbook is Json {
  is_saved = true
  version = 2

  fn upgrade(take old: LogbookV1) -> Logbook {
    Logbook {
      last_lake: :numbered(old.last_lake),
      attempts: by_id(old.attempts),
      marks: by_id(old.marks),
      has_lost_progress: old.has_lost_progress,
    }
  }
}

// The logbook as it was saved before there were made lakes.
data LogbookV1 {
  last_lake: LakeNumber = 1,
  attempts: Map<Int, Attempt> = Map(),
  marks: Map<Int, Mark> = Map(),
  has_lost_progress: Bool = false,
}

pub LogbookV1 is Json

// A number that's no lake's gets an id that isn't intact, and so is still found to be damage.
fn by_id<T: Copy + Owned>(entries: Map<Int, T>) -> Map<LakeId, T> {
  claim every number: LakeNumber {
    identical(result.get(:numbered(number)), entries.get(number))
  }

  var converted = Map<LakeId, T>()
  for number, entry in entries {
    id: LakeId = if LakeNumber.of(number) is some(known) { :numbered(known) } else { :made("") }
    converted[id] = entry
  }

  converted
}

spec fn keeps_marks(was: Logbook, now: Logbook) -> Bool {
  every id: LakeId { Int(now.mark(id)) >= Int(was.mark(id)) }
}

pub fn Logbook.new() -> Logbook {
  claim every id: LakeId { result.mark(id) == :unmatched }

  Logbook {}
}

// Keeps all of the text that can be read.
pub fn Logbook.read(text: Str) -> Logbook {
  Logbook.if_sound(text) else Logbook.salvaged(
    salvage.last_lake(text),
    salvage.entries<Bool>(text, "removed"),
    salvage.entries<Attempt>(text, "attempts"),
    salvage.entries<Mark>(text, "marks"),
  )
}

// It's strict, since a misspelled "marks" would otherwise read as a logbook that has none.
pub fn Logbook.if_sound(text: Str) -> Logbook? {
  book = json.decode_strict<Logbook>(text) catch _ { return none }
  ids = [book.last_lake] + book.removed.keys() + book.attempts.keys() + book.marks.keys()
  if ids.all(id => id.is_intact()) { book } else { none }
}

// A lake with two entries has been given another's by damage, and so it keeps the lower mark and
// the layout that fits.
fn Logbook.salvaged(
  last_lake: LakeId?,
  removals: [Saved<Bool>],
  attempts: [Saved<Attempt>],
  marks: [Saved<Mark>],
) -> Logbook {
  claim result.has_lost_progress and result.last_lake == (last_lake else :numbered(1))

  // Each mark that was read is kept, unless a lower one was read too, and there are no others.
  claim every saved in marks {
    if saved.value is some(mark) {
      result.marks.has(saved.id) and Int(result.mark(saved.id)) <= Int(mark)
    }
  }

  claim every id, mark in result.marks {
    (any saved in marks { saved.id == id and saved.value == mark })
      or (mark == :unmatched and every saved in marks { saved.id != id or saved.value is none })
  }

  // Each lake whose layout was read has one, and it's one that was saved for that lake.
  claim every saved in attempts { saved.value is none or result.attempts.has(saved.id) }
  claim every id, attempt in result.attempts {
    any saved in attempts { saved.id == id and saved.value == attempt }
  }

  // A lake whose entry can't be read was still played.
  claim every saved in attempts { result.has_played(saved.id) }
  claim every saved in marks { result.has_played(saved.id) }

  // Each removal that was read is kept, and there are no others.
  claim every saved in removals { saved.value is none or result.is_removed(saved.id) }
  claim every id, owes_hint in result.removed {
    any saved in removals { saved.id == id and saved.value == owes_hint }
  }

  var book = Logbook { last_lake: last_lake else :numbered(1), has_lost_progress: true }
  for saved in removals { book.removed[saved.id] = saved.value else continue }
  for saved in attempts {
    attempt = saved.value else continue
    if not book.attempts.has(saved.id)
        or (saved.id.lake() is some(lake) and book.has_misfit(saved.id, lake)) {
      book.attempts[saved.id] = attempt
    }
  }

  for saved in marks {
    mark = saved.value else continue
    if not book.marks.has(saved.id) or Int(mark) < Int(book.mark(saved.id)) {
      book.marks[saved.id] = mark
    }
  }

  // Being down as unmatched keeps a lake among those that were played.
  for saved in attempts {
    if not book.has_played(saved.id) { book.marks[saved.id] = :unmatched }
  }

  for saved in marks {
    if not book.has_played(saved.id) { book.marks[saved.id] = :unmatched }
  }

  book
}

pub fn Logbook.mark(self, id: LakeId) -> Mark { @marks.get(id) else :unmatched }

fn Logbook.has_played(self, id: LakeId) -> Bool { @attempts.has(id) or @marks.has(id) }

pub fn Logbook.is_removed(self, id: LakeId) -> Bool { @removed.has(id) }

fn Logbook.is_listed(self, id: LakeId) -> Bool { @has_played(id) and not @is_removed(id) }

// Those without a mark come first, and each group is in order of number.
pub fn Logbook.played_wild_lakes(self) -> List<LakeNumber> {
  claim every number: LakeNumber {
    result.has(number)
      == (number >= 13 and (@attempts.has(:numbered(number)) or @marks.has(:numbered(number))))
  }

  claim every i in 1..result.size {
    (a, b) = (result[i - 1], result[i])
    if (@mark(:numbered(a)) == :unmatched) == (@mark(:numbered(b)) == :unmatched) {
      a < b
    } else {
      @mark(:numbered(a)) == :unmatched
    }
  }

  var unmarked = List<LakeNumber>(), marked = List<LakeNumber>()
  for number in named_lakes.size + 1..=lakes.last_lake {
    // Each group has only its own kind of lake, in order of number.
    invariant every each in unmarked { each < number and @mark(:numbered(each)) == :unmatched }
    invariant every each in marked { each < number and @mark(:numbered(each)) != :unmatched }
    invariant every i in 1..unmarked.size { unmarked[i - 1] < unmarked[i] }
    invariant every i in 1..marked.size { marked[i - 1] < marked[i] }

    if @mark(:numbered(number)) != :unmatched {
      marked.push(number)
    } else if @has_played(:numbered(number)) {
      unmarked.push(number)
    }
  }

  unmarked + marked
}

// Their codes. Those without a mark come first, and each group is in order of name.
pub fn Logbook.played_made_lakes(self) -> List<Text> {
  claim every code: Text {
    result.has(code)
      == ((@attempts.has(:made(code)) or @marks.has(:made(code))) and not @removed.has(:made(code)))
  }

  claim every i in 1..result.size {
    (a, b) = (LakeId.made(result[i - 1]), LakeId.made(result[i]))
    if (@mark(a) == :unmatched) == (@mark(b) == :unmatched) {
      alphabetical(a.story().name) <= alphabetical(b.story().name)
    } else {
      @mark(a) == :unmatched
    }
  }

  rows = @made_codes().filter(code => not @is_removed(:made(code))).map(code => {
    id = LakeId.made(code)
    (@mark(id) != :unmatched, alphabetical(id.story().name), code)
  })

  rows.sorted().map(row => row.2)
}

fn Logbook.made_codes(self) -> List<Text> {
  claim every code: Text { result.has(code) == @has_played(:made(code)) }

  ids = @attempts.keys() + @marks.keys().filter(id => not @attempts.has(id))
  ids.filter_map(id => if id is :made(code) { some(code) } else { none })
}

// A name without its case or accents, so that "Åsa" comes between "Amber" and "ash".
fn alphabetical(name: Str) -> Text {
  var letters = ""
  for letter in unicode.nfd(unicode.name_key(name)).chars {
    if letter is not '\u{300}'..='\u{36f}' { letters.push_char(letter) }
  }

  letters
}

pub fn Logbook.has_saved(self, id: LakeId, attempt: Attempt) -> Bool {
  @attempts.get(id) == attempt
}

pub fn Logbook.visit(edit self, id: LakeId) { @last_lake = id }

// It judges the attempt itself, so no caller can have a mark saved for a lake that isn't matched.
pub fn Logbook.write(edit self, id: LakeId, lake: Lake, attempt: Attempt) {
  spec was = (old self).mark(id)
  spec is_helped = attempt.was_helped or (old self).owes_hint(id, lake)
  claim if not lake.is_won_by(attempt.upwellings) {
    @mark(id) == was
  } else if is_helped and was != :unaided {
    @mark(id) == :helped
  } else {
    @mark(id) == :unaided
  }

  // A hint is never forgotten before a win.
  claim if (old @attempts).get(id) is some(saved) and saved.was_helped {
    lake.is_won_by(saved.upwellings) or @attempts.get(id)?.was_helped == true
  }

  claim @last_lake == id and not @has_lost_progress
  claim @attempts.get(id) == Attempt { ..attempt, was_helped: is_helped }
  claim every each: LakeId {
    @is_listed(each) == (each == id or (old self).is_listed(each))
  }

  claim every other: LakeId { other == id or @mark(other) == (old self).mark(other) }
  claim every other: LakeId {
    other == id or @removed.get(other) == (old @removed).get(other)
  }

  claim every other: LakeId {
    other == id or @attempts.get(other) == (old @attempts).get(other)
  }

  was_helped = attempt.was_helped or @owes_hint(id, lake)
  @last_lake = id
  @has_lost_progress = false
  _ = @removed.swap_remove(id)
  @attempts[id] = Attempt { ..attempt, was_helped }
  earned: Mark = if was_helped { :helped } else { :unaided }
  if lake.is_won_by(attempt.upwellings) and Int(earned) > Int(@mark(id)) { @marks[id] = earned }
}

// Takes a made lake off the list, and back to its start. As after Reset, it keeps its mark, and a
// hint still counts against it.
pub fn Logbook.remove(edit self, code: Str) {
  spec gone = LakeId.made(code)
  claim not @is_listed(gone)
  claim if gone.lake() is some(lake) {
    @resume(gone, lake).upwellings == lake.start
      and @owes_hint(gone, lake)
        == ((old self).owes_hint(gone, lake) and not (old self).has_misfit(gone, lake))
  }

  claim every other: LakeId {
    other == gone
      or (@attempts.get(other) == (old @attempts).get(other)
        and @removed.get(other) == (old @removed).get(other))
  }

  claim @last_lake == old @last_lake and @has_lost_progress == old @has_lost_progress

  id = LakeId.made(code)
  is_hint_owed = id.lake() is some(lake) and @owes_hint(id, lake) and not @has_misfit(id, lake)
  @removed[id] = is_hint_owed
  _ = @attempts.swap_remove(id)
}

// A hint counts until the lake is won, even if it was taken in another tab. Its anchor gives it
// away even if damage has cleared `was_helped`.
fn Logbook.owes_hint(self, id: LakeId, lake: Lake) -> Bool {
  saved = @attempts.get(id) else return @removed.get(id) == true
  has_hint_anchor =
    saved.upwellings.all.any(each => each.is_anchored and not lake.start.all.has(each))
  (saved.was_helped or has_hint_anchor) and not lake.is_won_by(saved.upwellings)
}

// Whether the lake has a saved layout that can't be one of its own.
pub fn Logbook.has_misfit(self, id: LakeId, lake: Lake) -> Bool {
  @attempts.get(id) is some(saved) and not fits(saved.upwellings, lake)
}

// The lake starts afresh, and owes no hint.
pub fn Logbook.drop_misfit(edit self, id: LakeId, lake: Lake) {
  claim if (old self).has_misfit(id, lake) {
    @attempts.get(id) == Attempt { upwellings: lake.start }
      and @has_lost_progress
      and not @owes_hint(id, lake)
  } else {
    identical(self, old self)
  }

  claim every other: LakeId {
    other == id or @attempts.get(other) == (old @attempts).get(other)
  }

  if not @has_misfit(id, lake) { return }
  @attempts[id] = Attempt { upwellings: lake.start }
  @has_lost_progress = true
}

// Where the player left off. An attempt that doesn't fit the lake, as one from another version of
// the game may not, is dropped.
pub fn Logbook.resume(self, id: LakeId, lake: Lake) -> Attempt {
  claim result.upwellings.all.size == lake.start.all.size
  claim every each in lake.start.all { not each.is_anchored or result.upwellings.all.has(each) }
  claim result.upwellings == lake.start or every each in result.upwellings.all {
    not each.is_anchored or lake.yesterday.spots().has(each.spot)
  }

  // Starting afresh every time would meet the claims above. This one says that progress is kept.
  claim if @attempts.get(id) is some(left) {
    result == left
      or left.upwellings.all.size != lake.start.all.size
      or (any each in lake.start.all { each.is_anchored and not left.upwellings.all.has(each) })
      or (any each in left.upwellings.all {
        each.is_anchored and not lake.yesterday.spots().has(each.spot)
      })
  }

  if @attempts.get(id) is some(saved) and fits(saved.upwellings, lake) { return saved }
  Attempt { upwellings: lake.start }
}

fn fits(upwellings: Upwellings, lake: Lake) -> Bool {
  homes = lake.yesterday.spots()
  upwellings.count() == lake.start.count()
    and lake.start.all.all(each => not each.is_anchored or upwellings.all.has(each))
    and upwellings.all.all(each => not each.is_anchored or homes.has(each.spot))
}
