import vectors { vec2 }
import ./crust { Plate }
import ./fairness { judge }
import ./geometry { Spot }
import ./helpers { anchor, diamond, loose, pattern_of, triangle }

fn words_for(verdict: fairness.Verdict) -> List<Text> {
  if verdict is :unfair(flaws) { reasons_for(flaws).map(reason => reason.words) } else { [] }
}

test "each kind of flaw is one reason" {
  expect words_for(judge(diamond(182).with_junctions(true))) == [
    "A crack is too short, at 58.4 units. Each needs 60 units, even if the sketch doesn't show it.",
    "Two rings are too close, at 58.4 units. Rings have to be 60 units apart.",
  ]

  expect words_for(judge(pattern_of([anchor(0, 0), loose(100, 0), loose(200, 0)])))
    == ["Some upwellings are too close. Upwellings have to be 160 units apart."]
  expect words_for(judge(triangle(), start_tries: 0))
    == ["No start was found that doesn't already win. Free another upwelling, or move one."]
}

test "flaws of one kind share a reason, even if others come between them" {
  (line, spot) = (Segment { from: vec2(0.0, 0.0), to: vec2(45.0, 0.0) }, Spot { x: 0, y: 0 })
  bare = Flaw.no_clue(Plate { upwelling: spot, corners: [] })
  flaws: List<Flaw> = [:short_stroke(line), bare, :short_stroke(line), :nothing_loose([spot])]
  expect words_for(:unfair(flaws)) == [
    "Some strokes are too short. A cloud has to leave 60 units, or none.",
    "A plate has no clue. Each needs a stroke or a ring on its edge.",
    "Nothing is loose. Free an anchor, so that there's something to move.",
  ]
}

test "a length that's just short isn't rounded up to the limit" {
  expect units(Segment { from: vec2(0.0, 0.0), to: vec2(59.99, 0.0) }, 60.0) == "59.9"
}
