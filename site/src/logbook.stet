// What's kept between visits.
import json { Json }
import ./lakes { LakeNumber, named_lakes }
import ./maker { Lake }
import ./salvage { Saved }
import ./upwellings { Upwellings }

// The best that the player has done on a lake, from worst to best.
pub table Mark | label: Str {
  unmatched    | "not matched yet"
  helped       | "matched with hints"
  unaided      | "matched"
}

pub Mark is Json

// A lake as the player left it.
pub data Attempt { upwellings: Upwellings, was_helped: Bool = false }
pub Attempt is Json

// Other files can't write these fields, so a mark can only come from `write` or the saved text.
// `has_lost_progress` is true from when something couldn't be read until the next move.
pub type Logbook {
  pub readonly last_lake: LakeNumber = 1,
  attempts: Map<Int, Attempt> = Map(),
  marks: Map<Int, Mark> = Map(),
  pub readonly has_lost_progress: Bool = false,
}
  // Playing again never costs a mark, and nothing but `write` earns one.
  claim every method { keeps_marks(old self, self) }
  claim every method except [write] { identical(@marks, old @marks) }
  // A lake that's been played is never forgotten.
  claim every method {
    every number: Int { not (old self).has_played(number) or @has_played(number) }
  }

pub Logbook is Json

spec fn keeps_marks(was: Logbook, now: Logbook) -> Bool {
  every number: Int { Int(now.mark(number)) >= Int(was.mark(number)) }
}

pub fn Logbook.new() -> Logbook {
  claim every number: Int { result.mark(number) == :unmatched }

  Logbook {}
}

// Keeps all of the text that can be read.
pub fn Logbook.read(text: Str) -> Logbook {
  Logbook.if_sound(text) else Logbook.salvaged(
    salvage.last_lake(text),
    salvage.entries<Attempt>(text, "attempts"),
    salvage.entries<Mark>(text, "marks"),
  )
}

// It's strict, since a misspelled "marks" would otherwise read as a logbook that has none.
pub fn Logbook.if_sound(text: Str) -> Logbook? {
  book = json.decode_strict<Logbook>(text) catch _ { return none }
  numbers = book.attempts.keys() + book.marks.keys()
  if numbers.all(number => LakeNumber.of(number) is not none) { book } else { none }
}

// A lake with two entries has been given another's by damage, and so it keeps the lower mark and
// the layout that fits.
fn Logbook.salvaged(
  last_lake: LakeNumber?,
  attempts: [Saved<Attempt>],
  marks: [Saved<Mark>],
) -> Logbook {
  claim result.has_lost_progress and result.last_lake == (last_lake else 1)

  // Each mark that was read is kept, unless a lower one was read too, and there are no others.
  claim every saved in marks {
    if saved.value is some(mark) {
      result.marks.has(saved.number) and Int(result.mark(saved.number)) <= Int(mark)
    }
  }

  claim every number, mark in result.marks {
    (any saved in marks { saved.number == number and saved.value == mark })
      or (mark == :unmatched
        and every saved in marks { saved.number != number or saved.value is none })
  }

  // Each lake whose layout was read has one, and it's one that was saved for that lake.
  claim every saved in attempts { saved.value is none or result.attempts.has(saved.number) }
  claim every number, attempt in result.attempts {
    any saved in attempts { saved.number == number and saved.value == attempt }
  }

  // A lake whose entry can't be read was still played.
  claim every saved in attempts { result.has_played(saved.number) }
  claim every saved in marks { result.has_played(saved.number) }

  var book = Logbook { last_lake: last_lake else 1, has_lost_progress: true }
  for saved in attempts {
    attempt = saved.value else continue
    if not book.attempts.has(saved.number)
        or book.has_misfit(saved.number, lakes.lake(saved.number)) {
      book.attempts[saved.number] = attempt
    }
  }

  for saved in marks {
    mark = saved.value else continue
    if not book.marks.has(saved.number) or Int(mark) < Int(book.mark(saved.number)) {
      book.marks[saved.number] = mark
    }
  }

  // Being down as unmatched keeps a lake among those that were played.
  for saved in attempts {
    if not book.has_played(saved.number) { book.marks[saved.number] = :unmatched }
  }

  for saved in marks {
    if not book.has_played(saved.number) { book.marks[saved.number] = :unmatched }
  }

  book
}

pub fn Logbook.mark(self, number: Int) -> Mark { @marks.get(number) else :unmatched }

fn Logbook.has_played(self, number: Int) -> Bool { @attempts.has(number) or @marks.has(number) }

// Those without a mark come first, and each group is in order of number.
pub fn Logbook.played_wild_lakes(self) -> List<LakeNumber> {
  claim every number: LakeNumber {
    result.has(number) == (number >= 13 and (@attempts.has(number) or @marks.has(number)))
  }

  claim every i in 1..result.size {
    (a, b) = (result[i - 1], result[i])
    if (@mark(a) == :unmatched) == (@mark(b) == :unmatched) {
      a < b
    } else {
      @mark(a) == :unmatched
    }
  }

  var unmarked = List<LakeNumber>(), marked = List<LakeNumber>()
  for number in named_lakes.size + 1..=lakes.last_lake {
    // Each group has only its own kind of lake, in order of number.
    invariant every each in unmarked { each < number and @mark(each) == :unmatched }
    invariant every each in marked { each < number and @mark(each) != :unmatched }
    invariant every i in 1..unmarked.size { unmarked[i - 1] < unmarked[i] }
    invariant every i in 1..marked.size { marked[i - 1] < marked[i] }

    if @mark(number) != :unmatched {
      marked.push(number)
    } else if @has_played(number) {
      unmarked.push(number)
    }
  }

  unmarked + marked
}

pub fn Logbook.has_saved(self, number: LakeNumber, attempt: Attempt) -> Bool {
  @attempts.get(number) == attempt
}

pub fn Logbook.visit(edit self, number: LakeNumber) { @last_lake = number }

// It judges the attempt itself, so no caller can have a mark saved for a lake that isn't matched.
pub fn Logbook.write(edit self, number: LakeNumber, lake: Lake, attempt: Attempt) {
  spec was = (old self).mark(number)
  spec is_helped = attempt.was_helped or (old self).owes_hint(number, lake)
  claim if not lake.is_won_by(attempt.upwellings) {
    @mark(number) == was
  } else if is_helped and was != :unaided {
    @mark(number) == :helped
  } else {
    @mark(number) == :unaided
  }

  // A hint is never forgotten before a win.
  claim if (old @attempts).get(number) is some(saved) and saved.was_helped {
    lake.is_won_by(saved.upwellings) or @attempts.get(number)?.was_helped == true
  }

  claim @last_lake == number and not @has_lost_progress
  claim @attempts.get(number) == Attempt { ..attempt, was_helped: is_helped }
  claim every other: Int { other == number or @mark(other) == (old self).mark(other) }
  claim every other: Int {
    other == number or @attempts.get(other) == (old @attempts).get(other)
  }

  was_helped = attempt.was_helped or @owes_hint(number, lake)
  @last_lake = number
  @has_lost_progress = false
  @attempts[number] = Attempt { ..attempt, was_helped }
  earned: Mark = if was_helped { :helped } else { :unaided }
  if lake.is_won_by(attempt.upwellings) and Int(earned) > Int(@mark(number)) {
    @marks[number] = earned
  }
}

// A hint counts until the lake is won, even if it was taken in another tab. Its anchor gives it
// away even if damage has cleared `was_helped`.
fn Logbook.owes_hint(self, number: LakeNumber, lake: Lake) -> Bool {
  saved = @attempts.get(number) else return false
  has_hint_anchor =
    saved.upwellings.all.any(each => each.is_anchored and not lake.start.all.has(each))
  (saved.was_helped or has_hint_anchor) and not lake.is_won_by(saved.upwellings)
}

// Whether the lake has a saved layout that can't be one of its own.
pub fn Logbook.has_misfit(self, number: LakeNumber, lake: Lake) -> Bool {
  @attempts.get(number) is some(saved) and not fits(saved.upwellings, lake)
}

// The lake starts afresh, and owes no hint.
pub fn Logbook.drop_misfit(edit self, number: LakeNumber, lake: Lake) {
  claim if (old self).has_misfit(number, lake) {
    @attempts.get(number) == Attempt { upwellings: lake.start }
      and @has_lost_progress
      and not @owes_hint(number, lake)
  } else {
    identical(self, old self)
  }

  claim every other: Int {
    other == number or @attempts.get(other) == (old @attempts).get(other)
  }

  if not @has_misfit(number, lake) { return }
  @attempts[number] = Attempt { upwellings: lake.start }
  @has_lost_progress = true
}

// Where the player left off. An attempt that doesn't fit the lake, as one from another version of
// the game may not, is dropped.
pub fn Logbook.resume(self, number: LakeNumber, lake: Lake) -> Attempt {
  claim result.upwellings.all.size == lake.start.all.size
  claim every each in lake.start.all { not each.is_anchored or result.upwellings.all.has(each) }
  claim result.upwellings == lake.start or every each in result.upwellings.all {
    not each.is_anchored or lake.yesterday.spots().has(each.spot)
  }

  // Starting afresh every time would meet the claims above. This one says that progress is kept.
  claim if @attempts.get(number) is some(left) {
    result == left
      or left.upwellings.all.size != lake.start.all.size
      or (any each in lake.start.all { each.is_anchored and not left.upwellings.all.has(each) })
      or (any each in left.upwellings.all {
        each.is_anchored and not lake.yesterday.spots().has(each.spot)
      })
  }

  if @attempts.get(number) is some(saved) and fits(saved.upwellings, lake) { return saved }
  Attempt { upwellings: lake.start }
}

fn fits(upwellings: Upwellings, lake: Lake) -> Bool {
  homes = lake.yesterday.spots()
  upwellings.count() == lake.start.count()
    and lake.start.all.all(each => not each.is_anchored or upwellings.all.has(each))
    and upwellings.all.all(each => not each.is_anchored or homes.has(each.spot))
}
