// What names a lake, in an address and in the logbook.
import json { Json }
import ./fairness { judge }
import ./lakes { LakeNumber }
import ./links { draft_in }
import ./maker { Lake }

// A made lake's code holds all of it, so two that differ in anything have different ids.
pub type LakeId = numbered(LakeNumber) | made(Text)
pub LakeId is Json { tag = :untagged }

// This is far quicker than making the lake, and finds any damage that wasn't done on purpose.
pub fn LakeId.is_intact(self) -> Bool { self is not :made(code) or draft_in(code) is not none }

// Returns none for a code that's damaged, or that holds an unfair lake.
pub fn LakeId.lake(self) -> Lake? {
  match self {
    :numbered(number) => lakes.lake(number)
    :made(code) => if judge(try draft_in(code)?.pattern) is :fair(lake) { lake } else { none }
  }
}
