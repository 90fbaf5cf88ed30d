# Plates on a Lava Lake

A puzzle in a web page. Every bit of a lava lake's crust belongs to the nearest upwelling, and a crack glows wherever two plates meet. Drag the upwellings until the cracks match a pale sketch of yesterday's.

There are twelve named lakes. The first four show the whole sketch, steam hides parts of the next four, and the last four show only the junctions. Wild lakes follow, up to number 999, and an address such as `/?lake=412` is the same lake for everyone.

It's written in Stet, whose pages are experimental. It has only been tried in Chromium.

    stet run --watch    # serves it at http://127.0.0.1:8080, and needs Node 22.15 or later
    stet test           # runs the tests, some of them in Chromium
    stet prove          # proves the claims
    stet release        # writes the site to site/dist

## Playing

- Drag an upwelling, or any part of its plate. A clue turns from dashed to solid when it's matched, and you win by letting go with all of them matched.
- An upwelling that's ringed with rock is anchored in one of yesterday's places. Most lakes start with one or more.
- **Guides** draws the reflections or circles that you could draw yourself from what's showing. **Hint** anchors one more upwelling.
- By keyboard, N chooses an upwelling and the arrows move it, farther with Shift. The ? button lists the other keys.
- The browser remembers how you left each lake, and your best result there. A hint counts until the lake is won, even if you undo it.

## The rules, and how each is checked

The lake is 920 units across.

**The plates cover the lake without overlapping, with one for each upwelling.**
- Proved: each whole-numbered spot has one owner, its nearest upwelling, and each upwelling owns its own spot. There's one plate for each upwelling.
- Proved: the border of two plates runs just where no other upwelling is nearer, in steps of under 0.03 units, and every point of it is equally far from both. That's why neighbors are mirror images.
- Proved: upwellings stay in the lake and at least 44 units apart, and neither a drag nor a hint moves an anchored one.
- Only tested: turning those borders into outlines, cracks and junctions, which uses floating point. The outlines are compared with the proved owner all over the lake, for generated layouts.

**A win depends on matching the visible clues, wherever the upwellings sit.**
- Proved: a sketch is matched just when one crack passes within 20 units of both ends of each stroke, and a junction lies within 20 units of each ring's center. The verdict depends only on the cracks and junctions, and agrees with the tally.
- Only tested: measuring those distances, cutting the steam out of a sketch, and that the page paints the clues that it judges.
- The brief doesn't say whether a blank part of the sketch is a clue. Here it isn't, so an extra crack never stops a win.

**The maker discards patterns with cracks too short to see or match.**
- Checked each time that a lake is made, and proved never to be skipped: no crack or stroke is under 60 units, yesterday's upwellings match the sketch, and the starting ones don't.
- Only tested: the maker finds a pattern for each of the 999 lakes, with its anchors in yesterday's places.

It's also proved that recording a result never lowers a lake's mark, and that only a win raises it. That hints always finish a lake is only tested, as are the guides, the controls and saving. No test listens to the sound.

## The code

It's all in site/src.

| Files | What they do |
|-|-|
| geometry, upwellings, border, crust | Divide the lake into plates |
| sketch, maker, lakes | Make the puzzles, and judge a match |
| sliding, hints, guides, logbook | Hold the other rules |
| game | Holds the state, and the moves that change it |
| app, lake_view, panel, toolbar, lake_picker, help, keys, sound | Are the page and its controls |
| paint/ | Paints the canvas |

The page uses Stet's look, icons, dialog, tooltips, shortcuts, extra/undo and extra/perlin. It leaves out extra/gestures, which pans and zooms a whole picture, since here a drag moves one piece. It leaves out toasts, since a notice belongs beside the lake's story until the next move.
