// What names a lake, in an address and in the logbook.
import json { Json }
import ./fairness { judge }
import ./lake { Lake }
import ./lakes { Entry, LakeNumber }
import ./links { draft_in }
import ./sketch { Style }

// A made lake's code holds all of it, so two that differ in anything have different ids.
pub type LakeId = numbered(LakeNumber) | made(Text)
pub LakeId is Json { tag = :untagged }

pub type MadeLakeId = LakeId where it is :made(_)

// This is far quicker than making the lake, and finds any damage that wasn't done on purpose.
pub fn LakeId.is_intact(self) -> Bool { self is not :made(code) or draft_in(code) is not none }

pub fn LakeId.can_open(self) -> Bool { self is :numbered(_) or @lake() is not none }

// Returns none for a code that's damaged, or that holds an unfair lake.
pub fn LakeId.lake(self) -> Lake? {
  claim if self is :made(code) and result is some(lake) {
    fairness.is_fair(lake.yesterday, lake.sketch)
      and not lake.is_won_by(lake.start)
      and draft_in(code) is some(draft)
      and fairness.is_made_from(lake, draft.pattern.sorted())
  }

  match self {
    :numbered(number) => lakes.lake(number)
    :made(code) => if judge(try draft_in(code)?.pattern) is :fair(lake) { lake } else { none }
  }
}

// The words that go with a lake. `label` goes above its name.
pub data Story { label: Text, name: Text, plates: Int, style: Style, brief: Text, lesson: Text }

// What tells apart two lakes that have the same name.
pub fn Story.summary(self) -> Text {
  kind = match @style {
    :cracks => "cracks"
    :steam(_) => "steam"
    :junctions => "junctions"
  }

  "{@plates} upwellings, {kind}"
}

pub fn LakeId.story(self) -> Story {
  match self {
    :numbered(number) => {
      Entry { name, recipe, brief, lesson, .. } = lakes.entry(number)
      Story {
        label: "Lake {number}",
        name,
        plates: recipe.plates,
        style: recipe.style,
        brief,
        lesson,
      }
    }
    :made(code) => {
      draft = draft_in(code) else panic("only an intact code gets this far")
      style = draft.pattern.style()
      Story {
        label: "Made lake",
        name: draft.title(),
        plates: draft.pattern.upwellings.count(),
        style,
        brief: "{lakes.instructions(style)} Someone made this one by hand.",
        lesson: "That's the sketch that its maker drew. Now make one of your own, and send it back.",
      }
    }
  }
}
