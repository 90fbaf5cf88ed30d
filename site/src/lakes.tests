import ./crust { Crust }

test "every lake can be made, and follows its recipe" {
  set_time_limit(120s)
  for number in 1..=last_lake {
    (recipe, made) = (entry(number).recipe, lake(number))
    expect made.start.count() == recipe.plates
    anchors = made.start.all.filter(each => each.is_anchored)
    expect anchors.size == recipe.anchors
    expect anchors.all(anchor => made.yesterday.spots().has(anchor.spot))
    expect made.sketch.steam.size == if recipe.style is :steam(clouds) { clouds } else { 0 }
    expect made.sketch.clues.all(clue => (clue is :junction(_)) == (recipe.style == :junctions))
    expect made.sketch.matched_count(Crust.over(made.start)) == 0
  }
}
