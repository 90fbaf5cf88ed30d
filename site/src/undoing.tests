// Plays three lakes at random, beside a plain model of what Undo should bring back.
import random { Rng }
import test_tabs
import vectors { vec2 }
import ./browsing { drag, is_won, lake_button, open_lake, save_elsewhere, saved_layouts }
import ./geometry { Point }
import ./lakes { LakeNumber }
import ./sliding { slide }
import ./upwellings { Upwellings }

with test_tabs

type Step = move | hint | reset | undo | press(LakeNumber) | move_elsewhere(LakeNumber) | reload

// The steps that make Undo forget have to be rare, or it would never have far to go.
fn draw_step(edit rng: Rng) -> Step {
  match rng.below(40) {
    0..=10 => :move
    11..=12 => :hint
    13..=15 => :reset
    16..=25 => :undo
    26..=35 => :press(rng.between(1, 3))
    36..=38 => :move_elsewhere(rng.between(1, 3))
    else => :reload
  }
}

fn draw_offset(edit rng: Rng) -> Point {
  vec2(F64(rng.between(-30, 30)), F64(rng.between(-30, 30)))
}

test "Undo leads back through a lake's own moves, until a reload, Play again or another tab's move" {
  set_time_limit(400s)
  tab = open_lake(2)
  var rng = random.new(11), showing: LakeNumber = 2, undone = 0

  // For each lake, the layouts that Undo leads back through.
  var earlier = List.filled(3, List<Upwellings>())
  for _ in 0..150 {
    (was_won, before, here) = (is_won(tab), saved_layouts(tab), showing - 1)
    step = draw_step(edit rng)
    var expected = copy before
    match step {
      :move => {
        point = before[here].all[rng.between(1, before[here].count() - 1)].spot.point()
        drag(tab, point, point + draw_offset(edit rng))
      }
      :hint => tab.press("h")
      :reset => if was_won {
        tab.click("Play again")
      } else if tab.is_enabled("Reset") {
        tab.click("Reset")
      }
      :undo => {
        tab.press("ctrl+z")
        if not was_won and earlier[here].pop() is some(layout) {
          expected[here] = layout
          undone += 1
        }
      }
      :press(number) => {
        tab.click(lake_button(number))
        showing = number
      }
      :move_elsewhere(number) => {
        edit layout = expected[number - 1]
        slide(edit layout, 1, layout.all[1].spot.point() + draw_offset(edit rng))
        save_elsewhere(tab, number, layout)
        if layout != before[number - 1] { earlier[number - 1].clear() }
      }
      :reload => {
        tab.reload()
        for edit layouts in earlier { layouts.clear() }
      }
    }

    after = saved_layouts(tab)
    if after != before and step is :move | :hint | :reset {
      expected[here] = after[here]
      if was_won { earlier[here].clear() } else { earlier[here].push(before[here]) }
    }

    expect after == expected
    expect is_won(tab) or tab.is_disabled("Undo") == earlier[showing - 1].is_empty()
  }

  expect undone >= 15
}
