import codec
import sha256
import ./crust { Crust }
import ./geometry { Spot }
import ./helpers { expect_true_strokes }
import ./upwellings { Upwellings }

test "every lake can be made, and follows its recipe" {
  set_time_limit(120s)
  for number in 1..=lake_count {
    (recipe, made) = (entry(number).recipe, lake(number))
    expect made.start.count() == recipe.plates
    anchors = made.start.all.filter(each => each.is_anchored)
    expect anchors.size == recipe.anchors
    expect anchors.all(anchor => made.yesterday.spots().has(anchor.spot))
    expect made.sketch.steam.size == if recipe.style is :steam(clouds) { clouds } else { 0 }
    expect made.sketch.clues.all(clue => (clue is :junction(_)) == (recipe.style == :junctions))
    expect made.sketch.matched_count(Crust.over(made.start)) == 0
  }
}

test "every lake's sketch shows what could be seen of yesterday, and nothing else" {
  set_time_limit(120s)
  for number in 1..=lake_count {
    made = lake(number)
    crust = Crust.over(made.yesterday)
    if entry(number).recipe.style == :junctions {
      expect made.sketch.clues.map(clue => clue.middle()) == crust.junctions
    } else {
      expect_true_strokes(made.sketch, crust)
    }
  }
}

fn place(spot: Spot) -> Text { "{spot.x},{spot.y}" }

// A star marks an anchor.
fn places(upwellings: Upwellings) -> Text {
  upwellings.all.map(each => place(each.spot) + if each.is_anchored { "*" } else { "" }).join(" ")
}

// All that makes a lake the puzzle that it is. Its clues follow from these.
fn portrait(number: LakeNumber) -> List<Text> {
  made = lake(number)
  clouds = made.sketch.steam.map(cloud => "{place(Spot.near(cloud.center))} by {cloud.radius}")
  strokes = made.sketch.clues.count(clue => clue is :stroke(_))
  [
    "yesterday {places(made.yesterday)}",
    "start {places(made.start)}",
    "steam {clouds.join(" and ")}",
    "{strokes} strokes and {made.sketch.clues.size - strokes} junctions",
  ]
}

// Shared addresses and saved progress name a lake only by its number. So if one of the next two
// tests fails, take back the change that moved the lakes, and don't paste in the new answers.
test "lake 413 is the one that was published" {
  expect portrait(413) == [
    "yesterday -216,43 180,-162 -286,-146 5,54 -6,-301 -27,228 319,10 -95,-132",
    "start -216,43* 27,221 -119,-286 218,202 224,-170 -226,210 -6,-1 362,47",
    "steam -109,123 by 125 and -195,-72 by 125",
    "13 strokes and 0 junctions",
  ]
}

fn fingerprint(first: LakeNumber, last: LakeNumber) -> Text {
  var lines = List<Text>()
  for number in first..=last { lines.append(portrait(number)) }
  codec.hex(sha256.sha256(lines.join("\n"))[..8])
}

test "so is every other lake" {
  set_time_limit(120s)
  expect fingerprint(1, 12) == "59eb64892b252002"
  expect fingerprint(13, 999) == "177d9ce1f41381f8"
}
