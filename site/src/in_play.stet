// The lake in play, kept in step with the logbook, which other tabs write too.
import ./lake { Lake }
import ./lake_id { LakeId }
import ./logbook { Attempt, Logbook }
import ./navigation
import ./progress
import ./upwellings { Upwellings }

// A lake stays in play while the workshop covers it.
pub live id = navigation.place.lake_id()
pub live story = @id.story()
pub live lake = @id.lake() else panic("a lake is only played if it can be opened")

// What the logbook has for a lake. One that's removed at its start has the same attempt as before.
data Standing { attempt: Attempt, is_removed: Bool }

fn standing_in(book: Logbook, id: LakeId, lake: Lake) -> Standing {
  Standing { attempt: book.resume(id, lake), is_removed: book.is_removed(id) }
}

live saved = standing_in(progress.book, @id, @lake)

// What this tab last read or wrote.
var seen = @saved
pub live attempt = @seen.attempt

// Apart from a drag that's under way, the player sees just what the logbook has.
tested claim @attempt.upwellings == @saved.attempt.upwellings

pub fn read_again() { @seen = @saved }

// What another tab has done to this lake, in words for the player, or none if it's as it was seen.
pub fn news() -> Text? {
  if @saved == @seen {
    none
  } else if @saved.is_removed {
    "This lake was removed from Played lakes in another tab, and is back at its start."
  } else {
    "This lake was played in another tab, and is now as it was left there."
  }
}

// A tab that was frozen may have missed another's saves, and then this saves nothing.
pub fn save_if_current(upwellings: Upwellings, is_hint: Bool) -> Bool {
  (played, puzzle, expected) = (@id, @lake, @seen)
  was_written = progress.change(it => {
    is_current = standing_in(it, played, puzzle) == expected
    if is_current { it.write(played, puzzle, upwellings, is_hint: is_hint) }
    is_current
  })

  if was_written { read_again() }
  was_written
}

// Making every lake would take seconds, so a layout is only held against the lake in play.
task drop_misfit {
  run while progress.book.has_misfit(@id, @lake)
  restart on @id

  progress.drop_misfit(@id, @lake)
}
