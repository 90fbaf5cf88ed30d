// Says in plain words why a draft is unfair.
import ./fairness { Flaw }
import ./geometry { Segment }
import ./lake { ring_spacing, shortest_crack, upwelling_spacing }

type Rule = long_cracks | long_strokes | rings_apart | upwellings_apart | clues | loose | start

table rule_broken_by(flaw: Flaw) -> Rule {
  :short_crack(_)      => :long_cracks
  :short_stroke(_)     => :long_strokes
  :close_rings(_)      => :rings_apart
  :close_upwellings(_) => :upwellings_apart
  :no_clue(_)          => :clues
  :nothing_loose(_)    => :loose
  :no_start(_)         => :start
}

// All the flaws that break one rule.
pub data Reason { words: Text, flaws: List<Flaw> }

pub fn reasons_for(flaws: [Flaw]) -> List<Reason> {
  var by_rule = Map<Rule, List<Flaw>>()
  for flaw in flaws { by_rule.get_or_insert(rule_broken_by(flaw), []).push(flaw) }
  by_rule.map((rule, alike) => Reason { words: "{complaint(alike)} {remedy(rule)}", flaws: alike })
}

fn complaint(alike: [Flaw]) -> Text {
  is_alone = alike.size == 1
  match alike[0] {
    :short_crack(line) if is_alone =>
      "A crack is too short, at {units(line, shortest_crack)} units."
    :short_crack(_) => "Some cracks are too short."
    :short_stroke(line) if is_alone =>
      "A stroke is too short, at {units(line, shortest_crack)} units."
    :short_stroke(_) => "Some strokes are too short."
    :close_rings(gap) if is_alone => "Two rings are too close, at {units(gap, ring_spacing)} units."
    :close_rings(_) => "Some rings are too close."
    :close_upwellings(gap) if is_alone =>
      "Two upwellings are too close, at {units(gap, F64(upwelling_spacing))} units."
    :close_upwellings(_) => "Some upwellings are too close."
    :no_clue(_) if is_alone => "A plate has no clue."
    :no_clue(_) => "Some plates have no clue."
    :nothing_loose(_) => "Nothing is loose."
    :no_start(_) => "No start was found that doesn't already win."
  }
}

fn remedy(rule: Rule) -> Text {
  (length, gap) = (shortest_crack.to_fixed(0), ring_spacing.to_fixed(0))
  match rule {
    :long_cracks => "Each needs {length} units, even if the sketch doesn't show it."
    :long_strokes => "A cloud has to leave {length} units, or none."
    :rings_apart => "Rings have to be {gap} units apart."
    :upwellings_apart => "Upwellings have to be {upwelling_spacing} units apart."
    :clues => "Each needs a stroke or a ring on its edge."
    :loose => "Free an anchor, so that there's something to move."
    :start => "Free another upwelling, or move one."
  }
}

// It's never rounded up to the limit that it falls short of.
fn units(line: Segment, limit: F64) -> Text {
  min(line.length(), limit - 0.1).to_fixed(1).replace(".0", "")
}
