// The state of the game, and what the player can do to it.
import router
import storage
import extra/undo
import ./crust { Crust }
import ./geometry { Point, Spot, whole_lake }
import ./guides { Guide }
import ./hints { give_hint }
import ./lakes { LakeNumber }
import ./logbook { Attempt, Logbook }
import ./sliding { slide }
import ./upwellings { Upwellings }

// `offset` leads from the pointer to the upwelling, and `before` is what a canceled drag restores.
data Drag { pointer: Int, index: Int, offset: Point, before: Upwellings }

live slot = storage.slot("logbook", Logbook())
pub live book = @slot.value

pub var number: LakeNumber = number_in_address() else @book.last_lake
pub live entry = lakes.entry(@number)
pub live lake = lakes.lake(@number)

pub var upwellings = @book.resume(@number, @lake).upwellings
pub live crust = Crust.over(@upwellings)
pub live matched_count = @lake.sketch.matched_count(@crust)

pub live is_untouched = @upwellings == @lake.start

// Taking a hint back doesn't make the player forget it, so only a win clears this.
var was_helped = @book.resume(@number, @lake).was_helped

var history = undo.History<Upwellings>.new()
pub live can_undo = @history.can_undo() and not has_won()

// A run of nudges to one upwelling is undone as one move.
var last_nudged: Int? = none

var drag: Drag? = none
pub live is_dragging = @drag is not none

// Apart from a drag that's under way, the player sees just what the logbook has.
tested claim (@drag?.before else @upwellings) == @book.resume(@number, @lake).upwellings

// The upwelling that was taken hold of last.
pub var chosen: Int? = none

// A word about the player's last move, such as why it did nothing.
pub var notice = ""

live is_matched = @lake.sketch.is_matched(@crust)

// Sweeping through the answer doesn't count. The player has to let go there.
// This is a function so that it can have claims, which cover the live values that it reads.
pub fn has_won() -> Bool {
  claim result == (@drag is none and @lake.is_won_by(@upwellings))
  claim result == (@drag is none and @matched_count == @lake.sketch.clues.size)

  not @is_dragging and @is_matched
}

pub var shows_guides = false
pub live guide_lines = current_guides()

fn current_guides() -> List<Guide> {
  if has_won() { return guides.for_whole_lake(@lake.sketch, @upwellings) }
  index = @chosen else return []
  if @shows_guides { guides.for_upwelling(@lake.sketch, @upwellings, index) } else { [] }
}

pub fn toggle_guides() {
  @shows_guides = not @shows_guides
  @notice = ""
}

fn number_in_address() -> LakeNumber? { LakeNumber.of(try router.query("lake")?.to_int()) }

pub fn open(next: LakeNumber) {
  @drag = none
  @chosen = none
  @notice = ""
  @number = next
  attempt = @book.resume(next, @lake)
  @upwellings = attempt.upwellings
  @was_helped = attempt.was_helped
  forget_moves()
  @slot.change(it => it.visit(next))
  router.replace("?lake={next}")
}

// The last lake leads back to the first.
pub fn open_next() { open(LakeNumber.of(@number + 1) else 1) }

pub fn undo_move() {
  if @is_dragging { return cancel_drag() }
  if not @can_undo { return }
  @notice = ""
  @history.undo(edit @upwellings)
  @last_nudged = none
  save()
}

pub fn take_hint() {
  cancel_drag()
  if has_won() { return }
  before = copy @upwellings
  @chosen = give_hint(edit @upwellings, @lake.yesterday) else return
  @was_helped = true
  @notice = "One of yesterday's upwellings sat in the white circle. It's anchored there now."
  finish_move(before)
}

pub fn start_over() {
  cancel_drag()
  (before, is_replay) = (copy @upwellings, has_won())
  @upwellings = @lake.start
  @chosen = none
  @notice = ""
  if is_replay {
    @was_helped = false
    forget_moves()
    save()
  } else {
    finish_move(before)
  }
}

// Any part of a plate is a handle for its upwelling, so a finger needn't cover what it moves.
pub fn grab(pointer: Int, point: Point) {
  if @is_dragging or has_won() or not whole_lake.contains(point) { return }
  index = @upwellings.owner(Spot.near(point))
  if not try_to_choose(index) { return }
  offset = @upwellings.all[index].spot.point() - point
  @drag = Drag { pointer, index, offset, before: @upwellings }
}

pub fn pull(pointer: Int, point: Point) {
  held = drag_by(pointer) else return
  slide(edit @upwellings, held.index, point + held.offset)
}

pub fn let_go(pointer: Int) {
  held = drag_by(pointer) else return
  @drag = none
  finish_move(held.before)
}

pub fn lose_pointer(pointer: Int) {
  if drag_by(pointer) is not none { cancel_drag() }
}

pub fn cancel_drag() {
  if @drag.take() is some(held) { @upwellings = held.before }
}

// Only the pointer that began a drag takes part in it.
fn drag_by(pointer: Int) -> Drag? {
  held = try @drag
  if held.pointer == pointer { held } else { none }
}

fn try_to_choose(index: Int) -> Bool {
  is_loose = not @upwellings.all[index].is_anchored
  @notice = if is_loose { "" } else { "That plate's upwelling is anchored. Move a bright one." }
  if is_loose { @chosen = index }
  is_loose
}

pub fn choose_next() {
  if @is_dragging or has_won() { return }
  count = @upwellings.count()
  for step in 1..=count {
    if try_to_choose(((@chosen else -1) + step) % count) { return }
  }
}

pub fn nudge(step: Point) {
  index = @chosen else return
  if @is_dragging or has_won() or not try_to_choose(index) { return }
  before = copy @upwellings
  slide(edit @upwellings, index, before.all[index].spot.point() + step)
  if @last_nudged == index {
    save()
  } else if @upwellings != before {
    finish_move(before)
    @last_nudged = index
  }
}

fn forget_moves() {
  @history.clear()
  @last_nudged = none
}

fn finish_move(before: Upwellings) {
  if @upwellings == before { return }
  @history.record(before)
  @last_nudged = none
  save()
}

fn save() {
  (played, puzzle) = (@number, @lake)
  attempt = Attempt { upwellings: @upwellings, was_helped: @was_helped }
  @slot.change(it => it.write(played, puzzle, attempt))
}
