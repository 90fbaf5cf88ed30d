// The logbook as the browser keeps it, and the copy of its text if that's damaged.
import storage
import ./game
import ./lake { Lake }
import ./lake_id { LakeId }
import ./logbook { Logbook }

live slot =
  storage.slot("logbook", Logbook(), from_text: read_book, on.outside_change: game.catch_up())

pub live book = @slot.value

fn read_book(text: Str) -> Logbook? { Logbook.read(text) }

// Only a logbook that was written by hand can name an unfair lake.
pub fn last_played() -> LakeId {
  if @book.last_lake.can_open() { @book.last_lake } else { :numbered(1) }
}

// Any save replaces the text, so one that's damaged is copied first.
pub fn change<R: Owned>(make_change: pure fn(edit Logbook) -> R) -> R {
  if Storage.get(:local, "logbook") is some(text) and Logbook.if_sound(text) is none {
    keep_text_aside()
  }

  @slot.change(make_change)
}

fn keep_text_aside() {
  _ = Storage.set(:local, "logbook.unread", Storage.get(:local, "logbook"))
}

pub fn drop_misfit(id: LakeId, lake: Lake) {
  // If there's been a loss already, the text that's kept for that has this layout in it too.
  if not @book.has_lost_progress { keep_text_aside() }
  change(it => it.drop_misfit(id, lake))
}
