// What's kept between visits.
import json { Json }
import ./lakes { LakeNumber }
import ./maker { Lake }
import ./upwellings { Upwellings }

// The best that the player has done on a lake, from worst to best.
pub table Mark | label: Str {
  unmatched    | "not matched yet"
  helped       | "matched with hints"
  unaided      | "matched"
}

pub Mark is Json

// A lake as the player left it.
pub data Attempt { upwellings: Upwellings, was_helped: Bool = false }
pub Attempt is Json

pub data Logbook {
  last_lake: LakeNumber = 1,
  attempts: Map<Int, Attempt> = Map(),
  marks: Map<Int, Mark> = Map(),
}

pub Logbook is Json

pub fn Logbook.mark(self, number: Int) -> Mark { @marks.get(number) else :unmatched }

pub fn Logbook.write(edit self, number: LakeNumber, attempt: Attempt, is_won: Bool) {
  // Playing again never costs a mark, and only a win earns one.
  claim every other: Int { Int(@mark(other)) >= Int((old self).mark(other)) }
  claim every other: Int {
    (is_won and other == number) or @mark(other) == (old self).mark(other)
  }

  claim if is_won { @mark(number) != :unmatched }

  @last_lake = number
  @attempts[number] = attempt
  earned: Mark = if attempt.was_helped { :helped } else { :unaided }
  if is_won and Int(earned) > Int(@mark(number)) { @marks[number] = earned }
}

// Where the player left off. An attempt that doesn't fit the lake, as one from another version of
// the game may not, is dropped.
pub fn Logbook.resume(self, number: LakeNumber, lake: Lake) -> Attempt {
  claim result.upwellings.all.size == lake.start.all.size

  if @attempts.get(number) is some(saved) and fits(saved.upwellings, lake) { return saved }
  Attempt { upwellings: lake.start }
}

fn fits(upwellings: Upwellings, lake: Lake) -> Bool {
  homes = lake.yesterday.spots()
  upwellings.count() == lake.start.count()
    and lake.start.all.all(each => not each.is_anchored or upwellings.all.has(each))
    and upwellings.all.all(each => not each.is_anchored or homes.has(each.spot))
}
