// The words beside the lake.
import ./game
import ./in_play
import ./navigation
import ./progress
import ./workshop

pub view Heading() {
  <hgroup id="heading" class="heading" tabindex="-1">
    <p>
      {if navigation.is_in_workshop { "Workshop" } else { in_play.story.label }}
    </p>
    <h2 dir="auto">
      {if navigation.is_in_workshop { workshop.draft.title() } else { in_play.story.name }}
    </h2>
  </hgroup>
}

// How much of the sketch is matched, as a row of lamps and in words.
pub view Tally() {
  live total = in_play.lake.sketch.clues.size
  live noun = if shows_junctions() { "junction" } else { "stroke" }

  <div class="tally">
    <div class="lamps" aria-hidden="true">
      for lamp in 0..@total { <span class.lit={lamp < game.matched_count}></span> }
    </div>
    <p role="status">"{game.matched_count} of {@total.with_noun(@noun, "{@noun}s")} matched"</p>
  </div>
}

pub view StoryAndNotices() {
  <div class="story" aria-live="polite">
    if game.has_won() {
      <h3>"Just like yesterday"</h3>
      <p>{in_play.story.lesson}</p>
    } else {
      <p>{in_play.story.brief}</p>
      if not game.notice.is_empty() {
        <p class="notice">{game.notice}</p>
      } else if game.shows_guides {
        <p class="advice">{guide_advice()}</p>
      }
    }
    if navigation.has_unread_link {
      <p class="notice">"The link couldn't be read, so this is a different lake."</p>
    }
    if progress.book.has_lost_progress {
      <p class="notice">"Some saved progress couldn't be read."</p>
    }
  </div>
}

fn shows_junctions() -> Bool { in_play.story.style == :junctions }

fn guide_advice() -> Str {
  if shows_junctions() {
    "Hold an upwelling near a ring. Its violet circle needs three upwellings on it, and none inside."
  } else {
    "Hold an upwelling, and violet rings show where its neighbors' reflections fall."
  }
}
