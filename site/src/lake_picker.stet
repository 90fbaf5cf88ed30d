// The buttons that lead to each lake, and show which have been matched.
import icons { Icon }
import widgets/dialog
import ./in_play
import ./lake_id { LakeId, MadeLakeId }
import ./lakes { LakeNumber, lake_count, named_lakes }
import ./navigation
import ./progress
import ./removing

const chapters = ["Clear air", "Steam", "Junctions"]
const lakes_per_chapter = 4

pub view LakePicker() {
  <nav class="lakes" aria-label="Lakes">
    for row, chapter in chapters key row {
      <div role="group" aria-label={chapter}>
        <span>{chapter}</span>
        for place in 1..=lakes_per_chapter {
          <LakeButton id={:numbered(row * lakes_per_chapter + place)}/>
        }
      </div>
    }
    <div role="group" aria-label="The wilds">
      <span>"The wilds"</span>
      if in_play.id is :numbered(number) and number > named_lakes.size {
        <LakeButton id={in_play.id}/>
      }
      <button class="random-lake" on.click={navigation.open(:numbered(random_wild_lake()))}>
        "Random lake"
      </button>
    </div>
    <div role="group" aria-label="By hand">
      <span>"By hand"</span>
      if navigation.lake_at_hand() is some(id) and id is :made(_) { <LakeButton id={id}/> }
      <button
        class="make-a-lake"
        aria-current={navigation.is_in_workshop}
        on.click={navigation.open_workshop()}
      >
        "Make a lake"
      </button>
    </div>
    <div><PlayedLakes/></div>
  </nav>
}

// The button that lists the made and wild lakes that have been played, and its dialog.
view PlayedLakes() {
  var is_open = false

  <button class="played-lakes" aria-haspopup="dialog" on.click={@is_open = true}>
    "Played lakes"
  </button>
  if @is_open {
    (made_lakes, numbers) = (progress.book.played_made_lakes(), progress.book.played_wild_lakes())
    <dialog.Dialog class="played" aria-label="Lakes you've played" on.close={@is_open = false}>
      <header>
        <h2>"Lakes you've played"</h2>
        <button on.click={@is_open = false}>"Close"</button>
      </header>
      <div class="lists" tabindex="-1">
        if made_lakes.is_empty() and numbers.is_empty() {
          <p>"Each made or wild lake that you make a move in will appear here."</p>
        }
        if not made_lakes.is_empty() {
          <h3>"Made lakes"</h3>
          <ul class="made">
            for row, id in made_lakes key id {
              <li>
                <MadeLakeButton id={id} row={row} on.open={@is_open = false}/>
                <RemoveButton id={id} row={row}/>
              </li>
            }
          </ul>
        }
        if not numbers.is_empty() {
          <h3>"Wild lakes"</h3>
          <ul class="wild">
            for number in numbers {
              <li><LakeButton id={:numbered(number)} on.open={@is_open = false}/></li>
            }
          </ul>
        }
      </div>
    </dialog.Dialog>
  }
}

view MadeLakeButton(id: MadeLakeId, row: Int, on.open) {
  live mark = progress.book.mark(id)
  live story = id.story()

  <button
    id="made-{row}"
    class="mark-{@mark.name}"
    aria-label="{@story.name}, {@mark.label}"
    aria-description={@story.summary()}
    aria-current={is_current(id)}
    on.click={
      navigation.open(id)
      on.open()
    }
  >
    <bdi>{@story.name}</bdi>
    <span>{@story.summary()}</span>
    <small>{@mark.label}</small>
  </button>
}

view RemoveButton(id: MadeLakeId, row: Int) {
  live story = id.story()

  action ask() {
    skip if running

    is_sure = await dialog.confirm(
      "Remove “{@story.name}”?",
      detail: "This lake ({@story.summary()}) starts over, and only its link will lead back to it.",
      accept: "Remove",
      is_destructive: true,
    )

    if not is_sure { return }
    removing.remove_lake(id)

    // The keyboard goes to the row that takes this one's place, or to the last.
    count = progress.book.played_made_lakes().size
    if count > 0 { Window.focus("made-{min(row, count - 1)}") }
  }

  <button
    class="remove"
    aria-label="Remove {@story.name}, {@story.summary()}"
    aria-haspopup="dialog"
    on.click={ask()}
  >
    "Remove"
  </button>
}

view LakeButton(id: LakeId, on.open) {
  live mark = progress.book.mark(id)
  live story = id.story()
  live title = "{@story.label}, {@story.name}, {@mark.label}"

  <button
    class="lake mark-{@mark.name}"
    aria-label={@title}
    data-tip={@title}
    aria-current={is_current(id)}
    on.click={
      navigation.open(id)
      on.open()
    }
  >
    if id is :numbered(number) { "{number}" } else { <Icon name={icons.hammer}/> }
  </button>
}

fn is_current(id: LakeId) -> Bool { navigation.place == :lake(id) }

fn random_wild_lake() -> LakeNumber {
  named_lakes.size + 1 + Random.below(lake_count - named_lakes.size)
}
