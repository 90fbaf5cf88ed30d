// The buttons under the lake's story.
import icons { Icon }
import ./game

pub view Toolbar() {
  <div class="tools">
    if game.is_won {
      <button class="primary" on.click={game.open_next()}>
        "Next lake"<Icon name={icons.arrow_right}/>
      </button>
    } else {
      <button aria-pressed={game.shows_guides} on.click={game.toggle_guides()}>
        <Icon name={icons.drafting_compass}/>"Guides"
      </button>
    }
  </div>
}
