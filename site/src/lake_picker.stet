// The buttons that lead to each lake, and show which have been matched.
import ./game
import ./lakes { LakeNumber, last_lake, named_lakes }

const chapters = ["Clear air", "Steam", "Junctions"]
const lakes_per_chapter = 4

pub view LakePicker() {
  <nav class="lakes" aria-label="Lakes">
    for row, chapter in chapters key row {
      <div role="group" aria-label={chapter}>
        <span>{chapter}</span>
        for place in 1..=lakes_per_chapter {
          <LakeButton number={row * lakes_per_chapter + place}/>
        }
      </div>
    }
    <div role="group" aria-label="The wilds">
      <span>"The wilds"</span>
      if game.number > named_lakes.size { <LakeButton number={game.number}/> }
      <button class="wander" on.click={game.open(random_wild_lake())}>"Random lake"</button>
    </div>
  </nav>
}

view LakeButton(number: LakeNumber) {
  live mark = game.book.mark(number)
  live title = "Lake {number}, {lakes.entry(number).name}, {@mark.label}"

  <button
    class="lake mark-{@mark.name}"
    aria-label={@title}
    data-tip={@title}
    aria-current={number == game.number}
    on.click={game.open(number)}
  >
    "{number}"
  </button>
}

fn random_wild_lake() -> LakeNumber {
  named_lakes.size + 1 + Random.below(last_lake - named_lakes.size)
}
