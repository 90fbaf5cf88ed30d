// The buttons that send the draft or play it.
import browser
import icons { Icon }
import router
import ./address
import ./lake_id { LakeId }
import ./links { code_of }
import ./navigation
import ./workshop

// It's a port, so that a test can refuse to copy.
pub port Copier {
  write(text: Str) within forever -> copied | refused
}

pub data BrowserCopier {}

pub BrowserCopier is Copier {
  fn write(self, text: Str) -> Copier.write {
    if await Clipboard.write(text) { :copied } else { :refused }
  }
}

data Copying { id: LakeId, link: Text, was_allowed: Bool }

// Only a fair draft has one, and not in the middle of a drag.
live made: LakeId? = if workshop.verdict is :fair(_) and not workshop.is_dragging {
  LakeId.made(code_of(workshop.draft))
} else {
  none
}

pub view Sending() {
  var last_copying: Copying? = none

  action copy_link() {
    restart if running

    id = @made else return
    link = "{window.origin}{router.url.cut('?').0}{address.of_lake(id)}"
    was_allowed = (await Copier.write(link)) is :copied
    @last_copying = Copying { id, link, was_allowed }
  }

  fn play() {
    navigation.open(@made else return)
    Window.focus("heading")
  }

  <div class="tools pairs">
    <button disabled={workshop.verdict is :unfair(_)} on.click={copy_link()}>
      <Icon name={icons.link}/>"Copy link"
    </button>
    <button class="primary" disabled={workshop.verdict is :unfair(_)} on.click={play()}>
      <Icon name={icons.play}/>"Play it"
    </button>
  </div>
  <div class="link-shown" role="status">
    // Once the draft has changed, the link is some other lake's.
    if @last_copying is some(copying) and copying.id == @made {
      <p>
        if copying.was_allowed {
          "Copied. Send it to a friend."
        } else {
          "The browser wouldn't copy it, so copy it from here."
        }
      </p>
      <LinkBox link={copying.link}/>
    }
  </div>
}

// Keys that are pressed here belong to the box, and change neither the draft nor its name.
view LinkBox(link: Str) {
  <textarea
    id="link"
    readonly
    aria-label="Link"
    rows="2"
    value={link}
    on.focus={document.element("textarea#link").select()}
    // The shortcuts leave a text field every key but Escape, but don't see a read-only box as one.
    on.keydown={if event.key != "Escape" { event.stop_propagation() }}
    on.mount={refuse_edits_while_focused()}
  ></textarea>
}

// The browser's own Undo and Redo edit the last field that was typed in, from any other.
fn refuse_edits_while_focused() {
  document.on_beforeinput(input => {
    if document.active_element?.matches("#link") == true { input.prevent_default() }
  })
}
