// Keeps the Undo steps of each lake that the player has left for another.
import extra/undo
import ./lake_id { LakeId }
import ./logbook { Attempt }
import ./progress
import ./upwellings { Upwellings }

// `end` is the attempt that the steps lead back from.
data Trail { history: undo.History<Upwellings>, end: Attempt }

var parked = Map<LakeId, Trail>()

pub fn park(id: LakeId, history: undo.History<Upwellings>, end: Attempt) {
  if history.can_undo() { @parked[id] = Trail { history, end } }
}

pub fn unpark(id: LakeId) -> undo.History<Upwellings> {
  forget_stale()
  @parked.swap_remove(id)?.history else undo.History<Upwellings>.new()
}

// Undo mustn't lead back over a removal, or over what another tab has done.
pub fn forget_stale() {
  @parked.retain((id, trail) => progress.book.has_saved(id, trail.end))
}
