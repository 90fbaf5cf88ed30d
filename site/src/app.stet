// A puzzle in which the player drags the upwellings under a lava lake to match a sketch.
import widgets/dialog
import widgets/tooltips
import ./help { Help }
import ./keys
import ./lake_picker { LakePicker }
import ./lake_view { LakeView }
import ./navigation
import ./panel { Heading, StoryAndNotices, Tally }
import ./removing
import ./sending { BrowserCopier, Copier }
import ./sound { SoundButton }
import ./speaker { BrowserSpeaker, Speaker }
import ./toolbar { Toolbar }
import ./workbench { Workbench }

with Speaker = BrowserSpeaker {}, Copier = BrowserCopier {}

// Every note has to get past the test of the Sound button.
claim never uses Speaker.play except [sound.ring]

// A lake is only removed once the player has said yes.
claim before removing.remove_lake(_) { dialog.confirm returned true }

view Page() {
  <main
    class="game dark"
    on.keydown={
      keys.press(event)
      sound.wake()
    }
    on.pointerdown={if not event.touch { sound.wake() }}
    on.pointerup={sound.wake()}
  >
    <header>
      <h1>"Plates on a Lava Lake"</h1>
      <SoundButton/>
      <Help/>
    </header>
    <Heading/>
    <div id="stage" class="stage"><LakeView/></div>
    if navigation.is_in_workshop {
      <Workbench/>
    } else {
      <section class="play">
        <Tally/>
        <StoryAndNotices/>
        <Toolbar/>
      </section>
    }
    <LakePicker/>
    <dialog.ConfirmDialog/>
    <tooltips.Tooltips/>
  </main>
}
