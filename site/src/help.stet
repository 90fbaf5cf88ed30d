// The button that explains the game, and its dialog.
import icons { Icon }
import widgets/dialog
import widgets/shortcuts
import ./keys
import ./navigation

pub view Help() {
  var is_open = false

  <button
    class="ghost icon"
    aria-label="How to play"
    data-tip="How to play"
    on.click={@is_open = true}
  >
    <Icon name={icons.circle_question_mark}/>
  </button>
  if @is_open {
    <dialog.Dialog class="help" aria-label="How to play" on.close={@is_open = false}>
      <h2 tabindex="-1" autofocus>"How to play"</h2>
      <p>
        "Every bit of crust belongs to the nearest upwelling, and a crack glows wherever two plates meet. "
        "Drag an upwelling, or any part of its plate, until the cracks match the pale sketch of yesterday's."
      </p>
      <ul>
        <li>"A dashed stroke turns solid when one crack runs along all of it."</li>
        <li>"A dashed ring turns solid when three cracks meet inside it."</li>
        <li>"Match them all and let go. It doesn't matter where the upwellings end up."</li>
        <li>"An upwelling that's ringed with rock is anchored, and already in the right place."</li>
      </ul>
      if navigation.is_in_workshop {
        <h3>"Making a lake"</h3>
        <p>
          "Put the upwellings where they belong, and their cracks become the sketch. "
          "Your friend gets the anchors in place and the rest scattered. The lake is 920 units across."
        </p>
        <h3>"Workshop keys"</h3>
        <p>"The arrows nudge what's in the white circle by 1 unit, or by 20 with Shift."</p>
        <shortcuts.Sheet commands={keys.workshop_keys.listed}/>
      } else {
        <h3>"Keys"</h3>
        <p>"The arrows nudge the upwelling in the white circle, and go farther with Shift."</p>
        <shortcuts.Sheet commands={keys.game_keys.listed}/>
      }
      <button class="primary" on.click={@is_open = false}>"Back to the lake"</button>
    </dialog.Dialog>
  }
}
