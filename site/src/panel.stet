// The words beside the lake.
import ./game

pub view Heading() {
  <hgroup class="heading">
    <p>"Lake {game.number}"</p>
    <h2>{game.entry.name}</h2>
  </hgroup>
}

// How much of the sketch is matched, as a row of lamps and in words.
pub view Tally() {
  live total = game.lake.sketch.clues.size
  live noun = if game.entry.recipe.style == :junctions { "junction" } else { "stroke" }

  <div class="tally">
    <div class="lamps" aria-hidden="true">
      for lamp in 0..@total { <span class.lit={lamp < game.matched_count}></span> }
    </div>
    <p role="status">"{game.matched_count} of {@total.with_noun(@noun, "{@noun}s")} matched"</p>
  </div>
}

pub view Story() {
  <div class="story" aria-live="polite">
    if game.is_won {
      <h3>"Just like yesterday"</h3>
    } else {
      <p>{game.entry.brief}</p>
      if not game.notice.is_empty() { <p class="notice">{game.notice}</p> }
    }
  </div>
}
