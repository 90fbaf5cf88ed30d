// Plays notes. It's a port, so that a test can listen to what the page decides to play.
import browser

pub port Speaker {
  wake()
  is_awake() -> Bool

  // `delay` and `length` are in seconds.
  play(hertz: F64, delay: F64, length: F64)
}

var audio: AudioContext? = none

pub data BrowserSpeaker {}

pub BrowserSpeaker is Speaker {
  fn wake(self) { start_audio() }

  fn is_awake(self) -> Bool { speaker.audio?.state == :running }

  fn play(self, hertz: F64, delay: F64, length: F64) {
    context = speaker.audio else return
    start = context.current_time + delay
    tone = OscillatorNode(context, frequency: hertz, type: :triangle)
    volume = GainNode(context)
    volume.gain.set_value_at_time(0.0, start)
    volume.gain.linear_ramp_to_value_at_time(0.1, start + 0.012)
    volume.gain.exponential_ramp_to_value_at_time(0.001, start + length)
    tone.connect(volume)
    volume.connect(context.destination)
    tone.start(start)
    tone.stop(start + length)
  }
}

action start_audio() {
  overlap if running

  if not window.supports("AudioContext") { return }
  context = @audio else AudioContext()
  @audio = context

  // If the browser refuses, the game goes on in silence.
  if context.state != :running {
    await context.resume() catch _ { return }
  }
}
