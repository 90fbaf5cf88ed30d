// The buttons under the lake's story.
import icons { Icon }
import ./game
import ./in_play
import ./navigation

pub view Toolbar() {
  <div class="tools">
    if game.has_won() {
      if in_play.id is :numbered(number) {
        <button class="primary" autofocus on.click={navigation.open_after(number)}>
          "Next lake"<Icon name={icons.arrow_right}/>
        </button>
      } else {
        <button class="primary" autofocus on.click={navigation.open_workshop()}>
          <Icon name={icons.hammer}/>"Make a lake"
        </button>
      }
      <button on.click={game.start_over()}><Icon name={icons.rotate_ccw}/>"Play again"</button>
    } else {
      <button aria-pressed={game.shows_guides} on.click={game.toggle_guides()}>
        <Icon name={icons.drafting_compass}/>"Guides"
      </button>
      <button data-tip="Anchor one upwelling in the right place" on.click={game.take_hint()}>
        <Icon name={icons.anchor}/>"Hint"
      </button>
      <button disabled={not game.can_undo} on.click={game.undo_move()}>
        <Icon name={icons.undo_2}/>"Undo"
      </button>
      <button disabled={game.is_untouched} on.click={game.start_over()}>
        <Icon name={icons.rotate_ccw}/>"Reset"
      </button>
    }
  </div>
}
