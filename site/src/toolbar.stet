// The buttons under the lake's story.
import icons { Icon }
import ./game

pub view Toolbar() {
  <div class="tools">
    <button aria-pressed={game.shows_guides} on.click={game.toggle_guides()}>
      <Icon name={icons.drafting_compass}/>"Guides"
    </button>
  </div>
}
