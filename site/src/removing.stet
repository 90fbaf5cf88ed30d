// Taking a made lake off Played lakes.
import ./game
import ./in_play
import ./lake_id { LakeId, MadeLakeId }
import ./navigation
import ./progress

pub fn remove_lake(id: MadeLakeId) {
  successor: LakeId = if navigation.place is :lake(shown) { shown } else { :numbered(1) }
  progress.change(it => {
    it.remove(id)

    // An address that names no lake mustn't lead back to it, unless it's showing.
    if it.last_lake == id { it.visit(successor) }
  })

  // This comes first, or catching up would announce the removal as another tab's.
  if id == in_play.id { game.resume() }

  // The lake may have Undo steps parked, and saving may have brought in another tab's moves.
  game.catch_up()
}
