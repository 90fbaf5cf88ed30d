// Says in plain words why a draft is unfair.
import ./fairness { Flaw }
import ./geometry { Segment }

// All the flaws of one kind.
pub data Reason { words: Text, flaws: List<Flaw> }

pub fn reasons_for(flaws: [Flaw]) -> List<Reason> {
  var by_rule = Map<Text, List<Flaw>>()
  for flaw in flaws { by_rule.get_or_insert(remedy(flaw), []).push(flaw) }
  by_rule.map((advice, alike) => Reason { words: "{complaint(alike)} {advice}", flaws: alike })
}

fn complaint(alike: [Flaw]) -> Text {
  is_alone = alike.size == 1
  match alike[0] {
    :short_crack(line) if is_alone => "A crack is too short, at {units(line, 60.0)} units."
    :short_crack(_) => "Some cracks are too short."
    :short_stroke(line) if is_alone => "A stroke is too short, at {units(line, 60.0)} units."
    :short_stroke(_) => "Some strokes are too short."
    :close_rings(gap) if is_alone => "Two rings are too close, at {units(gap, 60.0)} units."
    :close_rings(_) => "Some rings are too close."
    :close_upwellings(gap) if is_alone =>
      "Two upwellings are too close, at {units(gap, 160.0)} units."
    :close_upwellings(_) => "Some upwellings are too close."
    :no_clue(_) if is_alone => "A plate has no clue."
    :no_clue(_) => "Some plates have no clue."
    :nothing_loose(_) => "Nothing is loose."
    :no_start(_) => "No start was found that doesn't already win."
  }
}

// No two kinds of flaw have the same one.
table remedy(flaw: Flaw) -> Str {
  :short_crack(_)      => "Each needs 60 units, even if the sketch doesn't show it."
  :short_stroke(_)     => "A cloud has to leave 60 units, or none."
  :close_rings(_)      => "Rings have to be 60 units apart."
  :close_upwellings(_) => "Upwellings have to be 160 units apart."
  :no_clue(_)          => "Each needs a stroke or a ring on its edge."
  :nothing_loose(_)    => "Free an anchor, so that there's something to move."
  :no_start(_)         => "Free another upwelling, or move one."
}

// It's never rounded up to the limit that it falls short of.
fn units(line: Segment, limit: F64) -> Text {
  min(line.length(), limit - 0.1).to_fixed(1).replace(".0", "")
}
