import vectors { vec2 }
import ./crust { Crust }
import ./helpers { loose_at }
import ./lakes { LakeNumber }
import ./sliding { slide }

test "a hint moves the upwelling that's most wrong, and spares one that's nearly right" {
  var upwellings = loose_at([(205, 0), (150, 50)])
  expect give_hint(edit upwellings, loose_at([(-200, 0), (200, 0)])) == 1
  expect upwellings.all[1] == Upwelling { spot: Spot { x: -200, y: 0 }, is_anchored: true }
}

type Near = Int where -50 <= it <= 50

// Each step drops an upwelling close to one of yesterday's places, where it may be in a hint's way.
test "hints always finish a lake" (number: LakeNumber, steps: [(u8, u8, Near, Near)]) {
  lake = lakes.lake(number)
  var upwellings = lake.start
  count = upwellings.count()
  for (index, home, dx, dy) in steps {
    goal = lake.yesterday.all[Int(home) % count].spot.point() + vec2(F64(dx), F64(dy))
    slide(edit upwellings, Int(index) % count, goal)
  }

  for _ in lakes.entry(number).recipe.anchors..count {
    expect give_hint(edit upwellings, lake.yesterday) is not none
  }

  expect lake.sketch.is_matched(Crust.over(upwellings))
  expect give_hint(edit upwellings, lake.yesterday) is none
}
