import test_tabs
import ./browsing { drag, home_of, is_won, open_lake, start_of }
import ./speaker { Speaker }

test "the sound can be turned off, and stays off" with test_tabs {
  tab = open_lake(1)
  expect tab.attribute("Sound", "aria-pressed") == "true"
  tab.click("Sound")
  tab.reload()
  expect tab.attribute("Sound", "aria-pressed") == "false"
  drag(tab, start_of(1, 1), home_of(1, 1))
  expect is_won(tab)
}

// Like a browser's, it stays awake once it's been woken, even if Sound is then turned off.
shared type FakeSpeaker { was_woken: Bool = false }

FakeSpeaker is Speaker {
  fn wake(edit self) { @was_woken = true }

  fn is_awake(self) -> Bool { @was_woken }

  fn play(self, _hertz: F64, _delay: F64, _length: F64) {}
}

// The pitch of each note so far, in whole hertz.
fn notes() -> List<F64> { Speaker.play.calls.map(call => call.args.hertz.round()) }

test "no note is played while Sound is off, and a win has its chord once it's on again"
    with test_tabs, Speaker = FakeSpeaker {} {
  set_time_limit(120s)
  tab = open_lake(1)
  drag(tab, start_of(1, 1), start_of(1, 1))
  expect Speaker.is_awake()
  tab.click("Sound")
  drag(tab, start_of(1, 1), home_of(1, 1))
  expect is_won(tab) and notes() == []
  tab.click("Sound")
  tab.click("Play again")
  drag(tab, start_of(1, 1), home_of(1, 1))

  // The stroke chimes as it's matched, and the chord follows when the player lets go.
  expect notes() == [880.0, 220.0, 330.0, 440.0, 554.0, 659.0, 880.0]
}
