// What's kept between visits, and the rules about marks and hints.
import json { Json }
import unicode
import ./lake { Lake }
import ./lake_id { LakeId, MadeLakeId }
import ./lakes { LakeNumber, named_lakes }
import ./upwellings { Upwellings }

part logbook/first_version, logbook/lists, logbook/reading

// The best that the player has done on a lake, from worst to best.
pub table Mark | label: Str {
  unmatched    | "not matched yet"
  helped       | "matched with hints"
  unaided      | "matched"
}

pub Mark is Json

// A lake as the player left it. `was_helped` is true from a hint until the first move after a win.
pub data Attempt { upwellings: Upwellings, was_helped: Bool = false }
pub Attempt is Json

// An attempt's `was_helped`, which is all that's kept of it once its lake is removed.
type WasHelped = Bool

// Other files can't write these fields, so a mark can only come from `write` or the saved text.
// `has_lost_progress` is true from when something couldn't be read until the next move.
pub type Logbook {
  pub readonly last_lake: LakeId = :numbered(1),
  // The lakes that were taken off the list. They're saved ahead of the marks, so that a text that's
  // cut short can't put one back by its mark.
  removed: Map<LakeId, WasHelped> = Map(),
  attempts: Map<LakeId, Attempt> = Map(),
  marks: Map<LakeId, Mark> = Map(),
  pub readonly has_lost_progress: Bool = false,
}
  // Playing again never costs a mark, and nothing but `write` earns one.
  claim every method { keeps_marks(old self, self) }
  claim every method except [write] { identical(@marks, old @marks) }
  // A lake that's been played is never forgotten, unless the player removes it.
  claim every method except [remove] {
    every id: LakeId { not (old self).has_played(id) or @has_played(id) }
  }
  // Only removing takes a lake off the list, and only a move puts one on it.
  claim every method except [remove] {
    every id: LakeId { not (old self).is_listed(id) or @is_listed(id) }
  }
  claim every method except [write] {
    every id: LakeId { (old self).is_listed(id) or not @is_listed(id) }
  }

spec fn keeps_marks(was: Logbook, now: Logbook) -> Bool {
  every id: LakeId { Int(now.mark(id)) >= Int(was.mark(id)) }
}

pub fn Logbook.new() -> Logbook {
  claim every id: LakeId { result.mark(id) == :unmatched }

  Logbook {}
}

pub fn Logbook.mark(self, id: LakeId) -> Mark { @marks.get(id) else :unmatched }

// Saves a move. It judges the layout itself, so no caller can have a mark saved for a lake that
// isn't matched.
pub fn Logbook.write(
  edit self,
  id: LakeId,
  lake: Lake,
  upwellings: Upwellings,
  is_hint: Bool = false,
) {
  spec was = (old self).mark(id)
  spec is_helped = is_hint or (old self).owes_hint(id, lake)
  claim if not lake.is_won_by(upwellings) {
    @mark(id) == was
  } else if is_helped and was != :unaided {
    @mark(id) == :helped
  } else {
    @mark(id) == :unaided
  }

  // A hint is never forgotten before a win.
  claim if (old @attempts).get(id) is some(saved) and saved.was_helped {
    lake.is_won_by(saved.upwellings) or @attempts.get(id)?.was_helped == true
  }

  claim @last_lake == id and not @has_lost_progress
  claim @attempts.get(id) == Attempt { upwellings, was_helped: is_helped }
  claim every each: LakeId {
    @is_listed(each) == (each == id or (old self).is_listed(each))
  }

  claim every other: LakeId { other == id or @mark(other) == (old self).mark(other) }
  claim every other: LakeId {
    other == id or @removed.get(other) == (old @removed).get(other)
  }

  claim every other: LakeId {
    other == id or @attempts.get(other) == (old @attempts).get(other)
  }

  was_helped = is_hint or @owes_hint(id, lake)
  @last_lake = id
  @has_lost_progress = false
  _ = @removed.swap_remove(id)
  @attempts[id] = Attempt { upwellings, was_helped }
  earned: Mark = if was_helped { :helped } else { :unaided }
  if lake.is_won_by(upwellings) and Int(earned) > Int(@mark(id)) { @marks[id] = earned }
}

// A hint counts until the lake is won, even if it was taken in another tab. Its anchor gives it
// away even if damage has cleared `was_helped`.
fn Logbook.owes_hint(self, id: LakeId, lake: Lake) -> Bool {
  saved = @attempts.get(id) else return @removed.get(id) is some(was_helped) and was_helped
  has_hint_anchor =
    saved.upwellings.all.any(each => each.is_anchored and not lake.start.all.has(each))
  (saved.was_helped or has_hint_anchor) and not lake.is_won_by(saved.upwellings)
}

// Takes a made lake off the list, and back to its start. As after Reset, it keeps its mark, and a
// hint still counts against it.
pub fn Logbook.remove(edit self, id: MadeLakeId) {
  claim not @is_listed(id)
  claim if id.lake() is some(lake) {
    @resume(id, lake).upwellings == lake.start
      and @owes_hint(id, lake)
        == ((old self).owes_hint(id, lake) and not (old self).has_misfit(id, lake))
  }

  claim every other: LakeId {
    other == id
      or (@attempts.get(other) == (old @attempts).get(other)
        and @removed.get(other) == (old @removed).get(other))
  }

  claim @last_lake == old @last_lake and @has_lost_progress == old @has_lost_progress

  was_helped = id.lake() is some(lake) and @owes_hint(id, lake) and not @has_misfit(id, lake)
  @removed[id] = was_helped
  _ = @attempts.swap_remove(id)
}

pub fn Logbook.visit(edit self, id: LakeId) { @last_lake = id }

// Where the player left off. An attempt that doesn't fit the lake, as one from another version of
// the game may not, is dropped.
pub fn Logbook.resume(self, id: LakeId, lake: Lake) -> Attempt {
  claim result.upwellings.all.size == lake.start.all.size
  claim every each in lake.start.all { not each.is_anchored or result.upwellings.all.has(each) }
  claim result.upwellings == lake.start or every each in result.upwellings.all {
    not each.is_anchored or lake.yesterday.spots().has(each.spot)
  }

  // Starting afresh every time would meet the claims above. This one says that progress is kept.
  claim if @attempts.get(id) is some(left) {
    result == left
      or left.upwellings.all.size != lake.start.all.size
      or (any each in lake.start.all { each.is_anchored and not left.upwellings.all.has(each) })
      or (any each in left.upwellings.all {
        each.is_anchored and not lake.yesterday.spots().has(each.spot)
      })
  }

  if @attempts.get(id) is some(saved) and fits(saved.upwellings, lake) { return saved }
  Attempt { upwellings: lake.start }
}

fn fits(upwellings: Upwellings, lake: Lake) -> Bool {
  homes = lake.yesterday.spots()
  upwellings.count() == lake.start.count()
    and lake.start.all.all(each => not each.is_anchored or upwellings.all.has(each))
    and upwellings.all.all(each => not each.is_anchored or homes.has(each.spot))
}

// Whether the lake has a saved layout that can't be one of its own.
pub fn Logbook.has_misfit(self, id: LakeId, lake: Lake) -> Bool {
  @attempts.get(id) is some(saved) and not fits(saved.upwellings, lake)
}

// The lake starts afresh, and owes no hint.
pub fn Logbook.drop_misfit(edit self, id: LakeId, lake: Lake) {
  claim if (old self).has_misfit(id, lake) {
    @attempts.get(id) == Attempt { upwellings: lake.start }
      and @has_lost_progress
      and not @owes_hint(id, lake)
  } else {
    identical(self, old self)
  }

  claim every other: LakeId {
    other == id or @attempts.get(other) == (old @attempts).get(other)
  }

  if not @has_misfit(id, lake) { return }
  @attempts[id] = Attempt { upwellings: lake.start }
  @has_lost_progress = true
}

pub fn Logbook.has_saved(self, id: LakeId, attempt: Attempt) -> Bool {
  @attempts.get(id) == attempt
}

fn Logbook.has_played(self, id: LakeId) -> Bool { @attempts.has(id) or @marks.has(id) }

pub fn Logbook.is_removed(self, id: LakeId) -> Bool { @removed.has(id) }

fn Logbook.is_listed(self, id: LakeId) -> Bool { @has_played(id) and not @is_removed(id) }

pub Logbook is Json {
  is_saved = true
  version = 2

  fn upgrade(take old: LogbookV1) -> Logbook {
    Logbook {
      last_lake: :numbered(old.last_lake),
      attempts: by_id(old.attempts),
      marks: by_id(old.marks),
      has_lost_progress: old.has_lost_progress,
    }
  }
}
