# Plates on a Lava Lake

A puzzle in a web page. Every bit of a lava lake's crust belongs to the nearest upwelling, and a crack glows wherever two plates meet. Drag the upwellings until the cracks match a pale sketch of yesterday's.

There are twelve named lakes. The first four show the whole sketch, steam hides parts of the next four, and the last four show only the junctions. Wild lakes follow, up to number 999, and an address such as `/?lake=412` is the same lake for everyone. You can also make a lake of your own, and send its address to a friend.

It's written in Stet, whose pages are experimental. It has only been tried in Chromium.

    stet run --watch    # serves it at http://127.0.0.1:8080, and needs Node 22.15 or later
    stet test           # runs the tests, some of them in Chromium
    stet test --scripts # also restarts Chromium's graphics, and measures contrast
    stet prove          # proves the claims
    stet release        # writes the site to site/dist

## Playing

- Drag an upwelling, or any part of its plate. A clue turns from dashed to solid when it's matched, and you win by letting go with all of them matched.
- Blank sketch is no clue, so extra cracks and junctions never stop a win.
- An upwelling that's ringed with rock is anchored in one of yesterday's places. Most lakes start with one or more.
- **Guides** draws the reflections or circles that you could draw yourself from what's showing. **Hint** anchors one more upwelling.
- By keyboard, N chooses an upwelling and the arrows move it, farther with Shift. The ? button lists the other keys. The letter keys need a Latin layout.
- On a tall screen, going to a lake brings its name and the whole of it into view. On a wide one, choosing a lake doesn't scroll the page. Large text on a narrow screen may cut buttons off.
- In a high-contrast theme, a button is filled if it's on or is the lake that's showing, and dashed if it's disabled.
- An address that names no lake opens the one that you last played, and then names it. If it was meant to name one, as `/?lake=1000` or a made lake's damaged address was, a notice beside the story says that the link couldn't be read, until you move or go elsewhere.
- The browser remembers how you left each lake, and your best result there. A hint counts until the lake is won, even if you undo it or go on in another tab. Winning without hints after Play again earns the full mark.
- **Played lakes** lists each made or wild lake in which you've made a move or earned a mark, even if the move was taken back or its layout was dropped, unless you've removed it since. Under each heading, those without a mark come first. Wild lakes go by number, and made ones by name, whatever its case and accents. Under a made lake's name are its number of upwellings and its kind of sketch.
- **Remove** takes a made lake off that list, in every tab, once you've confirmed it. The lake goes back to its start with nothing to undo, and goes on showing if it was. Its link and Play it still open it, and only a move there lists it again.
- A removed lake keeps its mark, and a hint that was taken there still counts until it's won, as after Reset. If it was the last lake played, the one that's showing takes its place, or lake 1 if the workshop is showing. The workshop has no button for a removed lake.
- A made lake plays by all the rules of a numbered one. Its story, like a wild lake's, says what to do with its kind of sketch.
- Each lake keeps its own Undo until the page is reloaded or closed. Undo goes back 1,000 steps, here and in the workshop. Play again can't be undone. The button of the lake that's showing changes nothing.
- If some saved progress can't be read, only that is dropped: one lake's layout, one mark, one removal, or which lake was the last. A lake whose layout is dropped starts afresh, owes no hint and keeps its mark. One whose removal is dropped may be listed again. A notice beside the story says so until your next move, even after a reload, and the damaged text stays in the browser, under `logbook.unread`.
- A layout that can be read but doesn't fit its lake is dropped in the same way, when that lake is next shown.
- Tabs that show the same lake follow each other's moves. A move or a removal in one tab clears that lake's Undo in the rest, whether or not they're showing it. If the browser had frozen a tab meanwhile, your first move there is dropped while it catches up, and it says so.

## Making a lake

- **Make a lake** opens the workshop, at `/?workshop`. The workshop's address takes no other tags. There's one draft, which the browser keeps and all its tabs share. Nothing there wins, earns a mark or counts as the last lake played.
- A draft has 2 to 12 upwellings, anchored or loose, which keep to the same limits as in play. Its sketch shows the cracks, under up to three clouds that are centered on the lake, or only the junctions. Choosing junctions removes the clouds.
- Drag an upwelling, its plate or a cloud. By keyboard, N chooses one, and the arrows move it by 1 unit, or by 20 with Shift. The ? button lists the other keys. Keys that are pressed in Name or in the link's box belong to that box.
- Its name has up to 30 characters, counted as Unicode code points, and is kept letter for letter. A name keeps its first 30 characters, wherever the extra ones were typed. Control characters are left out, and a blank name is "Unnamed Lake".
- **Undo** takes back each change to the pattern, and **New draft** too, until the page is reloaded or another tab changes the pattern. It leaves the name alone, apart from bringing back one that New draft cleared. A name that's typed after New draft stays, even if New draft is undone.
- A draft is fair if no crack or stroke is under 60 units, rings are at least 60 apart and upwellings 160, every plate has a clue on its edge, one upwelling or more is loose, and the page finds a start that doesn't already win. Each reason that it isn't has a number, which marks its place on the lake. Only a fair draft can be sent or played.
- On a tall screen, the first reason is right under the lake, and any others are below the pattern's buttons, which stay where they are as reasons come and go.
- A crack's length is worked out from ends that are rounded inward by under 0.03 units, so one of exactly 60 may be called too short. Four cracks that meet exactly are one junction, with no short crack between them.
- A made lake's address holds its name, upwellings, anchors and sketch, and nothing else. So the order in which they were added doesn't change it, and lakes that differ in any of them keep their progress apart. It doesn't show the answer, but isn't a secret from someone who decodes it.
- If the saved draft can't be read, the workshop starts a new one and says so. The next change keeps the damaged text under `draft.unread`.

## The rules, and how each is checked

The lake is 920 units across. The *logbook* is the progress that the browser saves. A made lake's *code* is the part of its address that describes it.

Several rules share these gaps:
- A proof says nothing about a call that panics, or about what the page shows.
- The proofs about progress cover the logbook alone. It's only tested that the page tells it of each move, hint and removal, names the right lake, and saves the result.
- The proofs about cracks and junctions take them as the page works them out. The last step of that is only tested, as the first rule says.

**The plates cover the lake without overlapping, with one for each upwelling.**
- Proved: each whole-numbered spot has one owner, its nearest upwelling, and each upwelling owns its own spot. There's one plate for each upwelling.
- Proved: the border of two plates runs just where no other upwelling is nearer, and every point of it is equally far from both. That's why neighbors are mirror images. It's worked out from shore to shore, in steps of under 0.03 units.
- Proved: upwellings stay within 430 units of the center and at least 44 apart. In play, neither a drag nor a hint moves an anchored one.
- Only tested: turning those borders into outlines, cracks and junctions, which uses floating point. The outlines are compared with the proved owner all over the lake, for generated layouts.

**What's painted is the lake as it stands, whenever the browser can draw.**
- Only tested, by crashing Chromium's GPU process: the lake and the draft come back by themselves, with their rock and shore, and a move can still be undone. That's tried during a drag, a resize, a change of lake and another restart, in a hidden tab, and as the browser gives up on its GPU. The page relies on the browser to say when a canvas is back.

**A win depends on matching the visible clues, wherever the upwellings sit.**
- Proved: a sketch is matched just when one crack passes within 20 units of both ends of each stroke, and a junction lies within 20 units of each ring's center. The verdict depends only on the cracks and junctions.
- Proved: the game counts a lake as won just when no drag is under way and today's upwellings match every clue, and its tally agrees. This rests on Stet's experimental model of a page's state.
- Proved: a sketch's strokes are the cracks with every cloud cut out of them. The cut that one cloud makes in one crack is only tested, and so is measuring distances. Both are compared with a walk along generated lines.
- Only tested: that each of the 999 sketches shows all that could be seen of yesterday, and nothing under the steam.
- Only tested, on a few lakes: that the page announces the win, and paints each ring, stroke and cloud at the size that's judged, with just the matched clues solid.

**The maker discards patterns with cracks too short to see or match.**
- Checked each time that a lake is made, and proved never to be skipped: no crack or stroke is under 60 units, yesterday's upwellings match the sketch, and the starting ones don't.
- Only tested: the maker finds a pattern for each of the 999 lakes, with its anchors in yesterday's places.

**A lake's number always leads to the same lake,** since shared addresses and saved progress hold nothing else about it.
- Only tested: all 999 are pinned by fingerprints in lakes.tests, and two wild ones are checked in a browser too. A change to a seed, a recipe or the maker that moves a lake fails there.
- Only tested, after each event of every page test: the address names the lake that's showing, or the workshop.

**Any made lake that opens is fair, and doesn't start won.**
- Checked each time that a code is made into a lake, and proved never to be skipped: it meets each rule of fairness, its answer wins and its start doesn't.
- Proved: that lake's answer is the upwellings that were read from its code, and it starts with just their anchors, in their places. That its sketch has the right kind and clouds is only tested.
- Proved: the workshop's judge calls a draft unfair only if it breaks one of those rules, or if no start was found. A draft always keeps to its limits on upwellings and clouds.
- Only tested: telling whether a plate has a clue on its edge, that a start is found for an otherwise fair draft, and that the page opens and sends only fair lakes.
- Only tested: the words and marks for each reason, and that the first shows with the whole lake at 320 by 640 pixels.

**A link opens exactly the lake that was made, or says that it can't.**
- Checked on every read, and proved never to be skipped: the lake that's read from a code has that very code, so no two codes are read as the same draft.
- Only tested: that a draft's code reads back as that draft, and that one that's cut short or has any one character changed is refused. The longest address has 275 characters after the site's name.
- Only tested: two codes and their starts are pinned in links.tests, and one is checked in a browser too. A change to the format or the scattering fails there.

**Making or playing one lake never changes your progress on another.**
- Proved: saving a move changes no other lake's layout or mark, whether it's numbered or made.
- Only tested: that the workshop saves nothing but the draft, and that a tab never saves or undoes over a pattern that it hasn't seen.

**Keys that are pressed in a text box never change the draft's pattern.**
- Only tested, with each of the workshop's shortcuts and the usual editing keys, in every box that it has. In the link's box, they change neither the name nor the link.

**Only a win earns a mark, and playing never lowers one.**
- Proved: saving a layout that matches the sketch marks that lake. No other change to the logbook touches a mark, and none lowers one.
- Proved: no move clears a saved hint before a win, and that win can't earn the full mark.
- Only tested: that a win without hints earns the full mark, the first time or after Play again.

**A lake is as you left it.**
- Proved: the logbook gives a lake back as it was saved, if that fits. To fit, it needs the right number of upwellings and all of its starting anchors, with any other anchor in one of yesterday's places. One that doesn't fit is never resumed.
- Only tested: that a layout which you reached by playing always fits, and is never dropped as damaged.
- Only tested: that a tab shows what the logbook has, and never saves over moves that it hasn't seen. The browser has no lock on its storage, so of two saves within a few milliseconds, one may be lost.
- Only tested: that progress from the first version still loads. One step of that is proved: converting its layouts and marks keeps each lake's own.
- Going back to an earlier version of the page loses progress. It forgets the removals, and if it's from before the workshop, it keeps only the numbered lakes.

**Undo only leads to a layout that you had on this lake, and never over another tab's move.**
- Only tested, against a plain model over random play on three lakes. A tab knows of another's move by what's saved, so one that was frozen keeps its Undo if the lake was put back exactly as it had been.

**Damage to one saved entry never costs another, and never gives a mark.**
- Proved, of the entries that were found in a damaged logbook: each lake keeps a layout and a mark if it had one that could be read, and gets none that wasn't saved for it. Each removal that could be read is kept, and no other lake is removed.
- Proved: a layout that's dropped for not fitting leaves its lake at the start with no hint owed, and changes no mark and no other layout.
- Only tested: finding those entries in a text that's garbled or cut short. So are the notice, the copy of the text, and that a hint's anchor counts as a hint whatever else was saved.
- The rule doesn't hold if damage turns one lake's number into another's. A mark whose 46 has become 45 goes to lake 45, and if that has a mark already, it keeps the lower of the two.
- A field that this version doesn't know counts as damage, and is dropped whole. So a slip in the word "marks" costs every mark.

**Every made or wild lake that you've played can be found again, unless you remove it.**
- Proved: the list holds just the wild and made lakes that have a saved layout or mark, apart from those that were removed. Those without a mark come first, and then they go by number or name.
- Proved: no change to the logbook but a removal takes a lake off the list. A damaged entry still lists its lake, if it was found with its number or code.
- Only tested: that no made lake is listed twice, and that the order of names ignores case and accents.
- Only tested: that the page shows that list, by keyboard and at 320 pixels too, and that a look or a tap saves no entry. How fast it opens was measured by hand, at under 0.1 s with all 987 wild lakes, and under 0.5 s with 500 made ones.

**Removing a lake changes no other, and it stays off the list until you next move in it.**
- Proved: a removal takes that made lake off the list and back to its start. It changes no mark, and no other lake's layout or place on the list. A hint still counts afterward, unless the layout didn't fit.
- Proved: no change to the logbook but a move puts a lake on the list, and a move lists only its own lake. Damage to the saved removal can list it again, and so can an earlier version of the page.
- Proved: the page's action for removing a lake only runs after you've answered a question with yes.
- Only tested: that the question and the button are about the same lake, that the draft is left alone, that a removal outlasts a reload, and that every tab follows it and clears that lake's Undo. So is removing by mouse, touch and keyboard at 320 pixels.
- Only tested: which lake takes its place as the last one played, and that no tab's workshop has a button for it.

**Hints finish a lake.**
- Proved: a hint that's given anchors one loose upwelling in one of yesterday's places, and moves no other.
- Only tested: that there's always one to give, and that the last one wins, on numbered lakes and on hundreds of generated made ones.

**Sound off means silence.**
- Checked by the compiler: only one function asks the speaker for a note.
- Only tested, with a fake speaker: that function asks for none while Sound is off, and a win gets its chord while it's on.
- The check stops at what the page decides to play. No test listens to speaker.stet, which hands each note to the browser. A chime or chord that has begun rings out, for under 3 seconds.

The guides and the controls are only tested, the guides on all 999 lakes once they're matched. So is what's in view after going to a lake, and that every button has a contrast of 4.5 to 1 in the light and dark high-contrast themes that Chromium emulates.

## The code

It's all in site/src. The scripts in test/ drive the built site in Chromium, for what a page test can't do.

| Files | What they do |
|-|-|
| geometry, upwellings, border, crust | Divide the lake into plates |
| sketch, maker, lakes | Make the puzzles, and judge a match |
| draft, fairness, reasons, links | Hold a player's draft, judge it, and write it as a code |
| lake_id, address | Name a numbered or made lake, and read an address |
| sliding, hints, guides, logbook, salvage | Hold the other rules |
| game, workshop | Hold the state, and the moves that change it |
| app, lake_view, panel, toolbar, lake_picker, workbench, sending, help, keys, scrolling, sound, speaker | Are the page and its controls |
| paint/ | Paints the canvas |

The page uses Stet's look, icons, dialog, tooltips, shortcuts, extra/undo and extra/perlin. It leaves out extra/gestures, which pans and zooms a whole picture, since here a drag moves one piece. It leaves out menus and extra/data_table for the played lakes, which are buttons in a fixed order, with no columns to sort. It leaves out toasts, since a notice belongs beside the lake's story until the next move.
