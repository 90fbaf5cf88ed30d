import random { Rng }
import vectors { vec2 }
import ./helpers { anchor, diamond, fullest, loose, pattern_of, triangle }
import ./hints { give_hint }
import ./sliding { slide }

fn flaws(pattern: Pattern) -> List<Flaw> {
  if judge(pattern) is :unfair(found) { found } else { [] }
}

// How many clues the lake has, or none if it's unfair.
fn clue_count(pattern: Pattern) -> Int? {
  if judge(pattern) is :fair(lake) { lake.sketch.clues.size } else { none }
}

test "a new draft is fair, with three upwellings" {
  :fair(lake) = judge(draft.Draft().pattern) else panic("it's unfair")
  expect lake.start.count() == 3
}

test "a cloud that leaves a stub by the shore is unfair" {
  [:short_stroke(stub)] = flaws(triangle(clouds: [(0, 290)])) else panic("there should be one flaw")
  expect (stub.length() - 45.0).abs() < 0.01 and stub.at(0.5).y > 415.0
  expect clue_count(triangle(clouds: [(0, 276)])) is none
  for y in [250, 275] { expect clue_count(triangle(clouds: [(0, y)])) == 4 }
}

test "a short crack is unfair, whether or not the sketch shows it" {
  for pattern in [diamond(182), diamond(182, clouds: [(0, 0)])] {
    [:short_crack(crack)] = flaws(pattern) else panic("there should be one flaw")
    expect crack.length().to_fixed(1) == "58.4" and crack.at(0.5).length() < 0.01
  }

  expect flaws(diamond(182).with_junctions(true)) is [:short_crack(_), :close_rings(_)]
  expect clue_count(diamond(183)) == 5 and clue_count(diamond(183, clouds: [(0, 0)])) == 4
  expect clue_count(diamond(183).with_junctions(true)) == 2
}

test "a plate with no ring is unfair" {
  pattern = pattern_of(triangle().upwellings.all + [loose(0, -400)])
  [:no_clue(plate)] = flaws(pattern.with_junctions(true)) else panic("there should be one flaw")
  expect plate.upwelling == Spot { x: 0, y: -400 }
  expect clue_count(pattern) == 4 and clue_count(triangle().with_junctions(true)) == 1
}

test "upwellings have to be 160 apart, and one has to be loose" {
  expect flaws(pattern_of([anchor(0, 0), loose(159, 0)])) is [:close_upwellings(_)]
  expect clue_count(pattern_of([anchor(0, 0), loose(160, 0)])) == 1
  expect flaws(pattern_of([anchor(0, 0), anchor(160, 0)]).with_junctions(true))
    is [:no_clue(_), :no_clue(_), :nothing_loose(_)]
}

test "a pattern is unfair if no start is found for it" {
  expect judge(triangle(), start_tries: 0) is :unfair([:no_start([_, _])])
}

test "a start is found for any one loose upwelling among eleven anchors" {
  expect clue_count(fullest()) == 20
  for free in 0..12 {
    var pattern = fullest()
    for i in 0..12 { pattern = pattern.with_anchor(i, i != free) }
    expect clue_count(pattern) == 20
  }
}

// Three anchors match the ring by themselves, so most starts would win.
test "four plates may meet at one ring, and the lake still doesn't start won" {
  square = pattern_of([anchor(-80, -80), anchor(80, -80), anchor(-80, 80), loose(80, 80)])
  :fair(lake) = judge(square.with_junctions(true)) else panic("it's unfair")
  expect lake.sketch.clues.size == 1 and not lake.is_won_by(lake.start)
}

// Half are on a grid, where ties are common, and half stray far from an even spread.
fn draw_pattern(edit rng: Rng) -> Pattern {
  grain = if rng.chance(0.5) { 1 } else { 40 }
  stray = if rng.chance(0.5) { 70 } else { 400 }
  var pattern = triangle()
  for _ in 0..rng.below(10) { pattern = pattern.with_upwelling() else pattern }
  for _ in 0..rng.below(4) { pattern = pattern.with_cloud() else pattern }
  for piece in pattern.pieces() {
    spot = pattern.spot_of(piece)
    (x, y) = (spot.x + rng.between(-stray, stray), spot.y + rng.between(-stray, stray))
    pattern = pattern.with_move(piece, vec2(F64(x / grain * grain), F64(y / grain * grain)))
    if piece is :upwelling(i) { pattern = pattern.with_anchor(i, rng.chance(0.4)) }
  }

  pattern.with_junctions(rng.chance(0.3))
}

test "hints finish any fair lake, even with upwellings in their way" {
  set_time_limit(120s)
  var rng = random.new(1), fair_count = 0
  for _ in 0..3000 {
    :fair(lake) = judge(draw_pattern(edit rng)) else continue
    fair_count += 1
    var upwellings = copy lake.start
    count = upwellings.count()
    for _ in 0..rng.below(8) {
      offset = vec2(F64(rng.between(-50, 50)), F64(rng.between(-50, 50)))
      slide(
        edit upwellings,
        rng.below(count),
        lake.yesterday.all[rng.below(count)].spot.point() + offset,
      )
    }

    for _ in lake.yesterday.all.filter(each => not each.is_anchored) {
      expect give_hint(edit upwellings, lake.yesterday) is not none
    }

    expect lake.is_won_by(upwellings)
  }

  expect fair_count >= 300
}

// This goes by the plates' outlines, where the rule goes by distances to the upwellings.
test "the plates with no clue are just those whose outline has none" {
  set_time_limit(120s)
  var rng = random.new(2), bare_count = 0
  for _ in 0..4000 {
    pattern = draw_pattern(edit rng).sorted()
    found = flaws(pattern)

    // Across a tiny crack, a plate is as good as touching a clue.
    if found.any(flaw => flaw is :short_crack(_) | :short_stroke(_)) { continue }
    expect not found.any(flaw => flaw is :no_start(_))
    for plate in Crust.over(pattern.upwellings).plates {
      corners = plate.corners
      sides = List.filled_by(corners.size, i => Segment {
        from: corners[i],
        to: corners[(i + 1) % corners.size],
      })

      is_bare =
        pattern.sketch().clues.all(clue => sides.all(side => side.distance_to(clue.middle()) > 1.0))
      expect found.has(:no_clue(plate)) == is_bare
      if is_bare { bare_count += 1 }
    }
  }

  expect bare_count >= 20
}
