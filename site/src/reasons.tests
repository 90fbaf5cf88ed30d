import vectors { vec2 }
import ./fairness { judge }
import ./helpers { anchor, loose, loose_at, pattern_of, triangle }

fn words_for(verdict: fairness.Verdict) -> List<Text> {
  if verdict is :unfair(flaws) { reasons_for(flaws).map(reason => reason.words) } else { [] }
}

test "each kind of flaw is one reason" {
  diamond = pattern_of(loose_at([(-150, 0), (150, 0), (0, -182), (0, 182)]).all)
  expect words_for(judge(diamond.with_junctions(true))) == [
    "A crack is too short, at 58.4 units. Each needs 60 units, even if the sketch doesn't show it.",
    "Two rings are too close, at 58.4 units. Rings have to be 60 units apart.",
  ]

  expect words_for(judge(pattern_of([anchor(0, 0), loose(100, 0), loose(200, 0)])))
    == ["Some upwellings are too close. Upwellings have to be 160 units apart."]
  expect words_for(judge(triangle(), start_tries: 0))
    == ["No start was found that doesn't already win. Free another upwelling, or move one."]
}

test "a length that's just short isn't rounded up to the limit" {
  expect units(Segment { from: vec2(0.0, 0.0), to: vec2(59.99, 0.0) }, 60.0) == "59.9"
}
