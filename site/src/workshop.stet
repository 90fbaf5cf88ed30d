// The state of the workshop, and what the player can do to the draft.
import storage
import extra/undo
import ./draft { Draft, Name, Pattern, Piece, name_from }
import ./fairness { judge }
import ./geometry { Point, Spot, whole_lake }
import ./reasons { Reason, reasons_for }

// `offset` leads from the pointer to the piece. Nothing is saved until the player lets go.
data Drag { pointer: Int, piece: Piece, offset: Point, pattern: Pattern }

// What Undo leads back to. Only New draft clears a name.
data Step { pattern: Pattern, cleared_name: Name = "" }

live slot = storage.slot("draft", Draft(), on.outside_change: catch_up())
pub live has_lost_draft = @slot.is_unreadable

pub live draft = Draft { name: @slot.value.name, pattern: @drag?.pattern else @slot.value.pattern }
pub live pattern = @draft.pattern
pub live is_new = @draft == Draft()

pub live verdict = judge(@pattern)
pub live reasons: List<Reason> = if @verdict is :unfair(flaws) { reasons_for(flaws) } else { [] }

// Another tab may change the draft too, so `seen` is the pattern that this one last read or wrote.
var seen = @slot.value.pattern

var history = undo.History<Step>.new()
pub live can_undo = @history.can_undo()

var drag: Drag? = none
pub live is_dragging = @drag is not none

// The piece that was taken hold of last, if it's still there.
var last_held: Piece? = none
pub live chosen = @pattern.pieces().first_where(piece => piece == @last_held)

// A run of nudges to one piece is undone as one change.
var last_nudged: Piece? = none

// A word about a change that the player didn't make here.
pub var notice = ""

fn catch_up() {
  if @slot.value.pattern == @seen { return }
  @seen = @slot.value.pattern
  @drag = none
  @last_held = none
  @last_nudged = none
  @history.clear()
  @notice = "The draft was changed in another tab, and is now as it was left there."
}

pub fn rename(typed: Str) {
  name = name_from(typed)
  @slot.change(it => it.name = copy name)
}

pub fn add_upwelling() {
  cancel_drag()
  if change(@pattern.with_upwelling()) { @last_held = :upwelling(@pattern.upwellings.count() - 1) }
}

pub fn add_cloud() {
  cancel_drag()
  if change(@pattern.with_cloud()) { @last_held = :cloud(@pattern.clouds.size - 1) }
}

pub fn remove_chosen() {
  cancel_drag()
  if change(@pattern.without(@chosen else return)) { @last_held = none }
}

pub fn toggle_anchor() {
  cancel_drag()
  some(:upwelling(index)) = @chosen else return
  change(@pattern.with_anchor(index, not @pattern.upwellings.all[index].is_anchored))
}

pub fn show_junctions(shows_junctions: Bool) {
  cancel_drag()
  change(@pattern.with_junctions(shows_junctions))
}

pub fn start_new_draft() {
  cancel_drag()
  if @is_new { return }
  step = Step { pattern: @pattern, cleared_name: @draft.name }
  if not save(Draft().pattern) { return }
  rename("")
  @history.record(step)
  @last_held = none
}

pub fn undo_change() {
  if @is_dragging { return cancel_drag() }
  var step = Step { pattern: @pattern }
  if not @history.undo(edit step) { return }

  // With a piece more or fewer, the chosen place in the list may be another's.
  if step.pattern.pieces() != @pattern.pieces() { @last_held = none }
  if save(step.pattern) and @draft.name.is_empty() { rename(step.cleared_name) }
}

pub fn grab(pointer: Int, point: Point) {
  if @is_dragging or not whole_lake.contains(point) { return }
  piece = @pattern.piece_at(Spot.near(point))
  @last_held = piece
  @drag = Drag {
    pointer,
    piece,
    offset: @pattern.spot_of(piece).point() - point,
    pattern: @pattern,
  }
}

pub fn pull(pointer: Int, point: Point) {
  if edit @drag is some(held) and held.pointer == pointer {
    held.pattern = held.pattern.with_move(held.piece, point + held.offset)
  }
}

pub fn let_go(pointer: Int) {
  if @drag?.pointer == pointer and @drag.take() is some(held) { change(held.pattern) }
}

pub fn lose_pointer(pointer: Int) {
  if @drag?.pointer == pointer { cancel_drag() }
}

pub fn cancel_drag() { @drag = none }

pub fn choose_next() {
  if @is_dragging { return }
  pieces = @pattern.pieces()
  @last_held = pieces[((pieces.find_where(piece => piece == @chosen) else -1) + 1) % pieces.size]
}

pub fn nudge(step: Point) {
  piece = @chosen else return
  if @is_dragging { return }
  after = @pattern.with_move(piece, @pattern.spot_of(piece).point() + step)
  has_moved = if @last_nudged == piece { save(after) } else { change(after) }
  if has_moved { @last_nudged = piece }
}

// Makes one step for Undo, and returns false if nothing changed.
fn change(wanted: Pattern?) -> ignorable Bool {
  after = wanted else return false
  before = copy @seen
  if after == before or not save(after) { return false }
  @history.record(Step { pattern: before })
  true
}

// A tab that was frozen may have missed another's saves, and then it gives up its change.
fn save(after: Pattern) -> Bool {
  expected = copy @seen
  @notice = ""
  @last_nudged = none
  was_written = @slot.change(it => {
    is_current = it.pattern == expected
    if is_current { it.pattern = after }
    is_current
  })

  if was_written { @seen = after } else { catch_up() }
  was_written
}
