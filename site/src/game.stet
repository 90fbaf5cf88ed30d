// The moves that the player can make on the lake in play.
import extra/undo
import ./crust { Crust }
import ./geometry { Point, Spot, whole_lake }
import ./guides { Guide }
import ./hints { give_hint }
import ./in_play
import ./navigation
import ./sliding { slide }
import ./trails
import ./upwellings { Upwellings }

// `offset` leads from the pointer to the upwelling. Nothing is saved until the player lets go.
data Drag { pointer: Int, index: Int, offset: Point, upwellings: Upwellings }

// How often the upwellings have come from the logbook, and not from a move in this tab.
pub var times_resumed = 0

pub live upwellings = @drag?.upwellings else in_play.attempt.upwellings
pub live crust = Crust.over(@upwellings)
pub live matched_count = in_play.lake.sketch.matched_count(@crust)

pub live is_untouched = @upwellings == in_play.lake.start

var history = undo.History<Upwellings>.new()
pub live can_undo = @history.can_undo() and not has_won()

// A run of nudges to one upwelling is undone as one move.
var last_nudged: Int? = none

var drag: Drag? = none
pub live is_dragging = @drag is not none

// The upwelling that was taken hold of last.
pub var chosen: Int? = none

// A word about the player's last move, such as why it did nothing.
pub var notice = ""

live is_matched = in_play.lake.sketch.is_matched(@crust)

// Sweeping through the answer doesn't count. The player has to let go there.
// This is a function so that it can have claims, which cover the live values that it reads.
pub fn has_won() -> Bool {
  claim result == (@drag is none and in_play.lake.is_won_by(@upwellings))
  claim result == (@drag is none and @matched_count == in_play.lake.sketch.clues.size)

  not @is_dragging and @is_matched
}

pub var shows_guides = false
pub live guide_lines = current_guides()

fn current_guides() -> List<Guide> {
  if has_won() {
    return guides.for_whole_lake(in_play.lake.sketch, @upwellings)
  }

  index = @chosen else return []
  if @shows_guides {
    guides.for_upwelling(in_play.lake.sketch, @upwellings, index)
  } else {
    []
  }
}

pub fn toggle_guides() {
  @shows_guides = not @shows_guides
  @notice = ""
}

pub fn put_lake_away() { trails.park(in_play.id, @history, in_play.attempt) }

pub fn take_up_lake() {
  resume()
  @history = trails.unpark(in_play.id)
}

// Starts again from what the logbook has for this lake, with nothing to undo.
pub fn resume() {
  in_play.read_again()
  @times_resumed += 1
  @drag = none
  @chosen = none
  @last_nudged = none
  @history.clear()
  @notice = ""
}

// Follows another tab that has played or removed this lake, and clears the Undo of any such lake.
pub fn catch_up() {
  trails.forget_stale()
  news = in_play.news() else return
  resume()
  @notice = news
}

pub fn undo_move() {
  if @is_dragging { return cancel_drag() }
  if not @can_undo { return }
  var earlier = copy @upwellings
  @history.undo(edit earlier)
  @notice = ""
  save(earlier)
}

pub fn take_hint() {
  cancel_drag()
  if has_won() { return }
  var after = copy @upwellings
  @chosen = give_hint(edit after, in_play.lake.yesterday) else return
  @notice = "One of yesterday's upwellings sat in the white circle. It's anchored there now."
  change(after, is_hint: true)
}

pub fn start_over() {
  cancel_drag()
  @chosen = none
  @notice = ""
  if has_won() {
    @history.clear()
    save(in_play.lake.start)
  } else {
    change(in_play.lake.start)
  }
}

// Any part of a plate is a handle for its upwelling, so a finger needn't cover what it moves.
pub fn grab(pointer: Int, point: Point) {
  if @is_dragging or has_won() or not whole_lake.contains(point) { return }
  index = @upwellings.owner(Spot.near(point))
  if not try_to_choose(index) { return }
  offset = @upwellings.all[index].spot.point() - point
  @drag = Drag { pointer, index, offset, upwellings: @upwellings }
}

pub fn pull(pointer: Int, point: Point) {
  if edit @drag is some(held) and held.pointer == pointer {
    slide(edit held.upwellings, held.index, point + held.offset)
  }
}

pub fn let_go(pointer: Int) {
  if @drag?.pointer == pointer and @drag.take() is some(held) { change(held.upwellings) }
}

pub fn lose_pointer(pointer: Int) {
  if @drag?.pointer == pointer { cancel_drag() }
}

pub fn cancel_drag() { @drag = none }

fn try_to_choose(index: Int) -> Bool {
  is_loose = not @upwellings.all[index].is_anchored
  @notice = if is_loose { "" } else { "That plate's upwelling is anchored. Move a bright one." }
  if is_loose { @chosen = index }
  is_loose
}

pub fn choose_next() {
  if @is_dragging or has_won() { return }
  count = @upwellings.count()
  for step in 1..=count {
    if try_to_choose(((@chosen else -1) + step) % count) { return }
  }
}

pub fn nudge(step: Point) {
  index = @chosen else return
  if @is_dragging or has_won() or not try_to_choose(index) { return }
  var after = copy @upwellings
  slide(edit after, index, after.all[index].spot.point() + step)
  if after == @upwellings { return }
  has_moved = if @last_nudged == index { save(after) } else { change(after) }
  if has_moved { @last_nudged = index }
}

// Makes one step for Undo, and returns false if nothing changed.
fn change(after: Upwellings, is_hint: Bool = false) -> ignorable Bool {
  before = copy @upwellings
  if after == before or not save(after, is_hint: is_hint) { return false }
  @history.record(before)
  true
}

// Returns false if another tab got there first.
fn save(after: Upwellings, is_hint: Bool = false) -> ignorable Bool {
  // A layout that was reached by playing always fits its lake, so the logbook gives it back.
  tested claim not result or @upwellings == after

  navigation.forget_unread_link()
  @last_nudged = none
  was_written = in_play.save_if_current(after, is_hint)
  if not was_written { catch_up() }
  was_written
}
