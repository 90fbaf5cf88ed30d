import random
import vectors { vec2 }
import ./crust { Crust }
import ./helpers { Offset, as_yesterday, crowd, loose_at, thirds }
import ./lake { Lake }
import ./lakes
import ./sliding { slide }

fn images(upwellings: Upwellings, index: Int) -> List<Spot> {
  for_upwelling(Sketch.of_cracks(thirds(), []), upwellings, index).filter_map(guide => {
    :reflection(line) = guide else return none
    Spot.near(line.to)
  })
}

test "an upwelling is shown its neighbor's reflection, even if another in its plate is nearer" {
  upwellings = loose_at([(-70, -150), (300, -200), (30, -190)])
  expect images(upwellings, 1) == [Spot { x: 70, y: -150 }]
  expect images(upwellings, 0) == [Spot { x: -30, y: -190 }]
}

test "an anchor that's in line with a stroke isn't taken for the neighbor across it" {
  // The anchor is at (11, -199), straight on from the stroke between upwellings 2 and 3.
  lake = lakes.lake(635)
  upwellings = as_yesterday(lake)
  for guide in for_upwelling(lake.sketch, upwellings, 2) {
    expect guide is :reflection(line) and Spot.near(line.to) == upwellings.all[2].spot
  }
}

test "nothing is reflected from a plate of the sketch that's still empty" {
  expect images(loose_at([(100, 0), (200, 0)]), 0).is_empty()
}

test "a junction's circle goes through the nearest other upwelling" {
  (sketch, upwellings) =
    (Sketch.of_junctions(thirds()), loose_at([(0, 25), (200, 75), (0, 195), (0, -400)]))
  [:circle(disc)] = for_upwelling(sketch, upwellings, 0) else panic("there should be one")
  expect disc.radius.is_near(120.0, 0.01)
  expect for_upwelling(sketch, upwellings, 3).is_empty()
}

// Each guide passes through its upwelling, and each tie joins mirror images in its own stroke.
fn expect_true_guides(sketch: Sketch, matching: Upwellings) {
  for i, spot in matching.spots() {
    shown = for_upwelling(sketch, matching, i)
    expect not shown.is_empty()
    for guide in shown {
      match guide {
        :reflection(line) | :tie(line) => expect distance(line.to, spot.point()) < 0.1
        :circle(disc) => expect distance(disc.center, spot.point()).is_near(disc.radius, 0.1)
      }
    }
  }

  ties = for_whole_lake(sketch, matching)
  expect ties.size == sketch.clues.size
  for i, clue in sketch.clues {
    if clue is :stroke(line) {
      expect ties[i] is :tie(tie) and distance(line.reflect(tie.from), tie.to) < 0.1
    }
  }
}

test "the guides are true in every lake that's matched" {
  set_time_limit(120s)
  for number in 1..=lakes.lake_count {
    lake = lakes.lake(number)
    expect_true_guides(lake.sketch, lake.yesterday)
    expect_true_guides(lake.sketch, as_yesterday(lake))
  }
}

test "a far stroke that points straight at an upwelling doesn't hide it" {
  // One points through (200, 100), at the middle of that upwelling's shortest stroke.
  upwellings = crowd([(200, 100), (300, -100), (-100, 0), (300, 100), (200, 300), (300, 200)])
  expect_true_guides(Sketch.of_cracks(Crust.over(upwellings), []), upwellings)
}

type Step = Int where -3 <= it <= 3

// On so coarse a grid, upwellings are often in line with a stroke or a junction.
test "they're true when upwellings line up, too" (steps: [(Step, Step)]) {
  upwellings = crowd(steps.map(((x, y)) => (Offset(100 * x), Offset(100 * y))))
  if upwellings.count() > 1 {
    expect_true_guides(Sketch.of_cracks(Crust.over(upwellings), []), upwellings)
  }
}

// How many drags it takes a player with an unsteady hand, who starts with each loose upwelling 60
// from its place and keeps dragging each to the middle of its reflections.
fn drags_to_win(lake: Lake, seed: Int) -> Int? {
  var rng = random.new(seed), upwellings = lake.start, drags = 0
  count = upwellings.count()
  for turn in 0..12 * count {
    index = turn % count
    if upwellings.all[index].is_anchored { continue }
    wobble = vec2(rng.normal(), rng.normal())
    goal = if turn < 2 * count {
      lake.yesterday.all[index].spot.point() + wobble.normalize_or_zero() * 60.0
    } else {
      (middle_of(for_upwelling(lake.sketch, upwellings, index)) else continue) + wobble * 2.0
    }

    slide(edit upwellings, index, goal)
    if turn >= count { drags += 1 }
    if lake.sketch.is_matched(Crust.over(upwellings)) { return drags }
  }

  none
}

fn middle_of(shown: [Guide]) -> Point? {
  var sum = vec2(0.0, 0.0)
  for guide in shown {
    if guide is :reflection(line) { sum = sum + line.to }
  }

  if shown.is_empty() { none } else { sum / F64(shown.size) }
}

test "following the reflections wins each named lake that has strokes" {
  for number in 1..=8 {
    lake = lakes.lake(number)
    for seed in 0..10 { expect drags_to_win(lake, seed) is not none }
  }
}
