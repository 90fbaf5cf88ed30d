// The words and controls beside the draft.
import icons { Icon }
import ./sending { Sending }
import ./workshop

pub view Workbench() {
  <section class="play workbench" aria-label="Workshop">
    <FairOrUnfair/>
    <Chosen/>
    <PatternTools/>
    <div class="notices" aria-live="polite" aria-busy={workshop.is_dragging}>
      if not workshop.reasons.is_empty() {
        <ol class="reasons">
          for i, reason in workshop.reasons key i { <li>{reason.words}</li> }
        </ol>
      }
      if not workshop.notice.is_empty() { <p class="notice">{workshop.notice}</p> }
      if workshop.has_lost_draft {
        <p class="notice">"The saved draft couldn't be read, so this is a new one."</p>
      }
    </div>
    <label>
      "Name"
      <input
        dir="auto"
        autocomplete="off"
        placeholder="Unnamed Lake"
        value="{workshop.draft.name}"
        on.input={workshop.rename(value)}
      />
    </label>
    <Sending/>
  </section>
}

view FairOrUnfair() {
  <p class="verdict" class.unfair={workshop.verdict is :unfair(_)} role="status">
    if workshop.verdict is :fair(lake) {
      noun = if workshop.pattern.shows_junctions { "junction" } else { "stroke" }
      "This draft is fair, with {lake.sketch.clues.size.with_noun(noun, "{noun}s")}."
    } else {
      "This draft is unfair, for {workshop.reasons.size.with_noun("reason", "reasons")}."
    }
  </p>
}

// The piece in the white circle, and what can be done to it.
view Chosen() {
  live is_anchored =
    workshop.chosen is some(:upwelling(i)) and workshop.pattern.upwellings.all[i].is_anchored
  live can_remove = workshop.chosen is some(piece) and workshop.pattern.without(piece) is not none

  <div class="tools chosen">
    <p role="status" aria-busy={workshop.is_dragging}>
      if workshop.chosen is some(piece) {
        spot = workshop.pattern.spot_of(piece)
        noun = if piece is :cloud(_) {
          "Cloud"
        } else if @is_anchored {
          "Anchor"
        } else {
          "Upwelling"
        }
        "{noun} at " <span>"({spot.x}, {spot.y})"</span>
      } else {
        "Drag an upwelling, or tap to choose it."
      }
    </p>
    <button
      disabled={workshop.chosen is not some(:upwelling(_))}
      on.click={workshop.toggle_anchor()}
    >
      if @is_anchored { "Free" } else { "Anchor" }
    </button>
    <button disabled={not @can_remove} on.click={workshop.remove_chosen()}>"Remove"</button>
  </div>
}

view PatternTools() {
  live shows_junctions = workshop.pattern.shows_junctions

  <div class="tools pairs">
    <button
      disabled={workshop.pattern.with_upwelling() is none}
      on.click={workshop.add_upwelling()}
    >
      <Icon name={icons.flame}/>"Add upwelling"
    </button>
    <button disabled={workshop.pattern.with_cloud() is none} on.click={workshop.add_cloud()}>
      <Icon name={icons.cloud}/>"Add cloud"
    </button>
    <button aria-pressed={not @shows_junctions} on.click={workshop.show_junctions(false)}>
      "Sketch cracks"
    </button>
    <button aria-pressed={@shows_junctions} on.click={workshop.show_junctions(true)}>
      "Sketch junctions"
    </button>
    <button disabled={not workshop.can_undo} on.click={workshop.undo_change()}>
      <Icon name={icons.undo_2}/>"Undo"
    </button>
    <button disabled={workshop.is_new} on.click={workshop.start_new_draft()}>
      <Icon name={icons.rotate_ccw}/>"New draft"
    </button>
  </div>
}
