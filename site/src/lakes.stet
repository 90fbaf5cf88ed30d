// The lakes, by number. Twelve have names and lessons, and the rest are wild.
import ./lake { Lake }
import ./maker { Recipe }
import ./sketch { Style }

pub const lake_count = 999

pub type LakeNumber = Int where 1 <= it <= lake_count

// `seed` picks one of the recipe's patterns. Those of the named lakes were chosen for patterns that
// forgive an unsteady hand. `brief` is shown until the lake is matched, and then `lesson`.
pub data Entry { name: Text, recipe: Recipe, seed: Int, brief: Text, lesson: Text }

pub const named_lakes: List<Entry> = [
  Entry {
    name: "First Light",
    recipe: Recipe { plates: 2, anchors: 1, style: :cracks },
    seed: 1,
    brief: "Drag the bright upwelling until the glowing crack lies along the pale sketch. The one that's ringed with rock is anchored.",
    lesson: "Look at how the two upwellings sit, on either side of their crack. Is that luck?",
  },
  Entry {
    name: "Three Ways",
    recipe: Recipe { plates: 3, anchors: 1, style: :cracks },
    seed: 43,
    brief: "Crust belongs to the nearest upwelling, so one drag moves several cracks. Start beside the anchor.",
    lesson: "It wasn't luck. Neighbors are always mirror images across the crack that they share.",
  },
  Entry {
    name: "Hall of Mirrors",
    recipe: Recipe { plates: 6, anchors: 1, style: :cracks },
    seed: 86,
    brief: "Each upwelling that you settle tells you where its neighbors go. Guides can show you their reflections.",
    lesson: "One anchor was enough. A chain of reflections leads from it to every other upwelling.",
  },
  Entry {
    name: "Adrift",
    recipe: Recipe { plates: 4, anchors: 0, style: :cracks },
    seed: 108,
    brief: "Nothing is anchored here. Put one upwelling in each plate of the sketch, then nudge them by turns until they agree.",
    lesson: "Reflect an upwelling all the way around a junction, and it has to land on itself.",
  },
  Entry {
    name: "A Breath of Steam",
    recipe: Recipe { plates: 5, anchors: 1, style: :steam(1) },
    seed: 133,
    brief: "Steam hid part of the lake yesterday. Match the strokes that were drawn, and do as you like under the cloud.",
    lesson: "The cracks under the steam had to meet somewhere, and the strokes around them said where.",
  },
  Entry {
    name: "Two Plumes",
    recipe: Recipe { plates: 7, anchors: 1, style: :steam(2) },
    seed: 95,
    brief: "A scrap of a crack is as good a mirror as the whole of it.",
    lesson: "A stroke is a mirror along its whole line, even where nothing was drawn.",
  },
  Entry {
    name: "Lost Bearings",
    recipe: Recipe { plates: 5, anchors: 0, style: :steam(1) },
    seed: 29,
    brief: "There's steam, and no anchor. Begin with the plate that has the most strokes around it.",
    lesson: "With so little to go on, your upwellings may sit far from yesterday's. A match is a match.",
  },
  Entry {
    name: "Whiteout",
    recipe: Recipe { plates: 10, anchors: 1, style: :steam(3) },
    seed: 50,
    brief: "Work outward from the anchor, and go around the clouds.",
    lesson: "Ten plates, from one anchor. From here on, the sketch has no strokes at all.",
  },
  Entry {
    name: "One Spark",
    recipe: Recipe { plates: 3, anchors: 1, style: :junctions },
    seed: 12,
    brief: "Only the brightest point was sketched. Make three cracks meet inside the ring.",
    lesson: "The three upwellings around a junction are equally far from it, so they sit on one circle.",
  },
  Entry {
    name: "Compass Work",
    recipe: Recipe { plates: 4, anchors: 1, style: :junctions },
    seed: 111,
    brief: "Two junctions share a crack, so two upwellings have to suit them both. Guides draw circles here.",
    lesson: "Where two circles cross, they cross twice. Those are the mirror images again.",
  },
  Entry {
    name: "Constellation",
    recipe: Recipe { plates: 6, anchors: 2, style: :junctions },
    seed: 72,
    brief: "An anchor fixes the circle around each junction of its plate. Look for where two circles cross.",
    lesson: "Join two neighboring junctions, and you have a crack to reflect in.",
  },
  Entry {
    name: "The Long Night",
    recipe: Recipe { plates: 8, anchors: 3, style: :junctions },
    seed: 90,
    brief: "A handful of sparks is all that's left of yesterday. Imagine the cracks between them first.",
    lesson: "That was the last of the named lakes. There are hundreds of wild ones beyond it.",
  },
]

pub fn entry(number: LakeNumber) -> Entry {
  if number <= named_lakes.size { return named_lakes[number - 1] }
  recipe = wild_recipe(number)
  Entry {
    name: "Wild Lake",
    recipe,
    seed: number,
    brief: "{instructions(recipe.style)} To share this lake, send its address.",
    lesson: "The lake will have shifted again by tomorrow. There's always another.",
  }
}

// What to do with each kind of sketch, for someone who has been sent a lake and has never played.
pub table instructions(style: Style) -> Str {
  :cracks    => "Drag the bright upwellings until a glowing crack lies along each pale stroke."
  :steam(_)  => "Drag the bright upwellings until a glowing crack lies along each pale stroke. Do as you like under the steam."
  :junctions => "Drag the bright upwellings until three glowing cracks meet inside each pale ring."
}

// The three styles take turns. Each runs through its sizes, with and without anchors.
fn wild_recipe(number: LakeNumber) -> Recipe {
  round = number / 3
  size = round % 5
  match number % 3 {
    1 => Recipe { plates: 5 + size + round % 3, anchors: round % 2, style: :cracks }
    2 => Recipe { plates: 6 + size, anchors: min(round % 4, 1), style: :steam(1 + size / 2) }
    else => Recipe { plates: 5 + size, anchors: 1 + (size + 1) / 2, style: :junctions }
  }
}

pub fn lake(number: LakeNumber) -> Lake {
  chosen = entry(number)
  maker.make(chosen.recipe, chosen.seed)
}
