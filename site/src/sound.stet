// Chimes for each clue that's matched, and a chord for a win.
import icons { Icon }
import storage
import ./game
import ./in_play
import ./speaker { Speaker }

// These are semitones above the lowest note. They're pentatonic, so any run of them sounds well.
const scale = [0, 2, 4, 7, 9, 12, 14, 16, 19, 21, 24]
const lowest_hertz = 220.0

live is_on = storage.slot("sound", true)

pub view SoundButton() {
  <button
    class="ghost icon"
    aria-label="Sound"
    data-tip="Sound"
    aria-pressed={@is_on.value}
    on.click={@is_on.set(not @is_on.value)}
  >
    <Icon name={if @is_on.value { icons.volume_2 } else { icons.volume_x }}/>
  </button>
}

// A browser allows sound only once the player has pressed something, so each press calls this. A
// finger counts only when it lifts.
pub fn wake() {
  if @is_on.value { Speaker.wake() }
}

task chime {
  loop {
    (resumed, matched, was_won) = (game.times_resumed, game.matched_count, game.has_won())
    await until game.times_resumed != resumed
      or game.matched_count != matched
      or game.has_won() != was_won

    // Opening a lake is silent, and so is following another tab.
    if game.times_resumed != resumed { continue }
    if game.has_won() {
      for i, step in [0, 3, 5, 7, 8, 10] { ring(step, 0.09 * F64(i), 2.4) }
    } else if game.matched_count > matched {
      // The pitch climbs as the sketch fills.
      ring(game.matched_count * (scale.size - 1) / in_play.lake.sketch.clues.size, 0.0, 0.6)
    }
  }
}

fn ring(step: Int, delay: F64, length: F64) {
  if not @is_on.value or not Speaker.is_awake() { return }
  Speaker.play(lowest_hertz * (F64(scale[step]) / 12.0).exp2(), delay, length)
}
