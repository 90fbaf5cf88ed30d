// The state of the game, and what the player can do to it.
import extra/undo
import ./crust { Crust }
import ./geometry { Point, Spot, whole_lake }
import ./guides { Guide }
import ./hints { give_hint }
import ./lake_id { LakeId }
import ./logbook { Attempt, Logbook }
import ./maker { Lake }
import ./navigation
import ./progress
import ./sliding { slide }
import ./trails
import ./upwellings { Upwellings }

// `offset` leads from the pointer to the upwelling. `upwellings` isn't saved until the player lets
// go.
data Drag { pointer: Int, index: Int, offset: Point, upwellings: Upwellings }

// What the logbook has for a lake. One that's removed at its start has the same attempt as before.
data Standing { attempt: Attempt, is_removed: Bool }

// The lake that's being played, even while the workshop covers it.
pub live in_play: LakeId = match navigation.place {
  :lake(id) | :workshop(id) => id
}

pub live story = @in_play.story()
pub live lake = @in_play.lake() else panic("a lake is only played if it can be opened")

// Another tab may save this lake too, so `seen` is what this one last read or wrote.
live saved = standing_in(progress.book, @in_play, @lake)
var seen = @saved

// How often the upwellings have come from the logbook, and not from a move in this tab.
pub var times_resumed = 0

pub live upwellings = @drag?.upwellings else @seen.attempt.upwellings
pub live crust = Crust.over(@upwellings)
pub live matched_count = @lake.sketch.matched_count(@crust)

pub live is_untouched = @upwellings == @lake.start

var history = undo.History<Upwellings>.new()
pub live can_undo = @history.can_undo() and not has_won()

// A run of nudges to one upwelling is undone as one move.
var last_nudged: Int? = none

var drag: Drag? = none
pub live is_dragging = @drag is not none

// Apart from a drag that's under way, the player sees just what the logbook has.
tested claim @seen.attempt.upwellings == @saved.attempt.upwellings

// The upwelling that was taken hold of last.
pub var chosen: Int? = none

// A word about the player's last move, such as why it did nothing.
pub var notice = ""

live is_matched = @lake.sketch.is_matched(@crust)

// Sweeping through the answer doesn't count. The player has to let go there.
// This is a function so that it can have claims, which cover the live values that it reads.
pub fn has_won() -> Bool {
  claim result == (@drag is none and @lake.is_won_by(@upwellings))
  claim result == (@drag is none and @matched_count == @lake.sketch.clues.size)

  not @is_dragging and @is_matched
}

pub var shows_guides = false
pub live guide_lines = current_guides()

fn current_guides() -> List<Guide> {
  if has_won() { return guides.for_whole_lake(@lake.sketch, @upwellings) }
  index = @chosen else return []
  if @shows_guides { guides.for_upwelling(@lake.sketch, @upwellings, index) } else { [] }
}

pub fn toggle_guides() {
  @shows_guides = not @shows_guides
  @notice = ""
}

fn standing_in(logbook: Logbook, id: LakeId, puzzle: Lake) -> Standing {
  Standing { attempt: logbook.resume(id, puzzle), is_removed: logbook.is_removed(id) }
}

pub fn put_lake_away() { trails.park(@in_play, @history, @seen.attempt) }

pub fn take_up_lake() {
  resume()
  @history = trails.unpark(@in_play)
}

pub fn resume() {
  @drag = none
  @chosen = none
  @notice = ""
  @seen = @saved
  @times_resumed += 1
  @last_nudged = none
  @history.clear()
}

// Follows another tab that has played or removed this lake, and clears the Undo of any such lake.
pub fn catch_up() {
  trails.forget_stale()
  if @saved == @seen { return }
  resume()
  @notice = if @saved.is_removed {
    "This lake was removed from Played lakes in another tab, and is back at its start."
  } else {
    "This lake was played in another tab, and is now as it was left there."
  }
}

pub fn undo_move() {
  if @is_dragging { return cancel_drag() }
  if not @can_undo { return }
  var earlier = copy @upwellings
  @history.undo(edit earlier)
  @notice = ""
  save(earlier)
}

pub fn take_hint() {
  cancel_drag()
  if has_won() { return }
  var after = copy @upwellings
  @chosen = give_hint(edit after, @lake.yesterday) else return
  @notice = "One of yesterday's upwellings sat in the white circle. It's anchored there now."
  change(after, is_hint: true)
}

pub fn start_over() {
  cancel_drag()
  @chosen = none
  @notice = ""
  if has_won() {
    @history.clear()
    save(@lake.start)
  } else {
    change(@lake.start)
  }
}

// Any part of a plate is a handle for its upwelling, so a finger needn't cover what it moves.
pub fn grab(pointer: Int, point: Point) {
  if @is_dragging or has_won() or not whole_lake.contains(point) { return }
  index = @upwellings.owner(Spot.near(point))
  if not try_to_choose(index) { return }
  offset = @upwellings.all[index].spot.point() - point
  @drag = Drag { pointer, index, offset, upwellings: @upwellings }
}

pub fn pull(pointer: Int, point: Point) {
  if edit @drag is some(held) and held.pointer == pointer {
    slide(edit held.upwellings, held.index, point + held.offset)
  }
}

pub fn let_go(pointer: Int) {
  if @drag?.pointer == pointer and @drag.take() is some(held) { change(held.upwellings) }
}

pub fn lose_pointer(pointer: Int) {
  if @drag?.pointer == pointer { cancel_drag() }
}

pub fn cancel_drag() { @drag = none }

fn try_to_choose(index: Int) -> Bool {
  is_loose = not @upwellings.all[index].is_anchored
  @notice = if is_loose { "" } else { "That plate's upwelling is anchored. Move a bright one." }
  if is_loose { @chosen = index }
  is_loose
}

pub fn choose_next() {
  if @is_dragging or has_won() { return }
  count = @upwellings.count()
  for step in 1..=count {
    if try_to_choose(((@chosen else -1) + step) % count) { return }
  }
}

pub fn nudge(step: Point) {
  index = @chosen else return
  if @is_dragging or has_won() or not try_to_choose(index) { return }
  var after = copy @upwellings
  slide(edit after, index, after.all[index].spot.point() + step)
  if after == @upwellings { return }
  has_moved = if @last_nudged == index { save(after) } else { change(after) }
  if has_moved { @last_nudged = index }
}

// Makes one step for Undo, and returns false if nothing changed.
fn change(after: Upwellings, is_hint: Bool = false) -> ignorable Bool {
  before = copy @upwellings
  if after == before or not save(after, is_hint: is_hint) { return false }
  @history.record(before)
  true
}

// A tab that was frozen may have missed another's saves, and then it gives up its move.
fn save(after: Upwellings, is_hint: Bool = false) -> ignorable Bool {
  // A layout that was reached by playing always fits its lake, so the logbook gives it back.
  tested claim not result or @upwellings == after

  navigation.forget_unread_link()
  @last_nudged = none
  (played, puzzle, expected) = (@in_play, @lake, @seen)
  attempt = Attempt { upwellings: after, was_helped: is_hint }
  was_written = progress.change(it => {
    is_current = standing_in(it, played, puzzle) == expected
    if is_current { it.write(played, puzzle, attempt) }
    is_current
  })

  if was_written { @seen = @saved } else { catch_up() }
  was_written
}
