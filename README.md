# Plates on a Lava Lake

This is a puzzle that you play in a web page. Every bit of a lava lake's crust belongs to the nearest upwelling, and a crack glows wherever two plates meet. You drag the upwellings until the cracks match a pale sketch of yesterday's.

There are twelve named lakes. The first four show the whole sketch, steam hides parts of the next four, and the last four show only the junctions. Wild lakes follow, up to number 999, and an address such as `/?lake=412` is the same lake for everyone. You can also make a lake of your own, and send it to a friend.

## Win your first lake

You need Stet, the language that the page is written in, and Node 22.15 or later. Run this in the project's folder:

    stet run --watch

Then open <http://127.0.0.1:8080/?lake=1>. The page says "0 of 1 stroke matched". The stroke is the dashed line across the lake, and the upwelling below it is ringed with rock, which means that it's anchored.

Drag the bright upwelling until it's straight above the anchored one, and as far above the line as that one is below it. When the line turns solid, let go. Or make the same move by keyboard:

1. Press N, which chooses the bright upwelling.
2. Press Shift+Right 20 times.
3. Press Shift+Up 7 times.

The page now says "1 of 1 stroke matched" and "Just like yesterday". Press **Next lake** to go on.

## Playing

- You can drag an upwelling by any part of its plate. By keyboard, N chooses one and the arrows move it, farther with Shift. The ? button lists the other keys.
- Each stroke or ring in the sketch is a *clue*, which turns solid when it's matched. You win by letting go with all of them matched. Extra cracks and junctions never stop a win.
- An anchored upwelling is already in one of yesterday's places, and can't be moved. Most lakes start with one or more.
- **Guides** draws the reflections or circles that you could draw yourself from what's showing. **Hint** anchors one more upwelling.
- **Undo** takes back a move, and **Reset** takes the lake back to its start.
- The browser remembers how you left each lake, and marks it with your best result. A win without hints earns the full mark, the first time or after **Play again**.
- **Played lakes** leads back to the wild and made lakes that you've played, and **Remove** takes a made one off that list.

## Make and send a lake

1. Press **Make a lake**, which opens the workshop with a draft of three upwellings.
2. Type "Ash" in **Name**.
3. Press **Copy link** to send it, or **Play it** to try it yourself.

That gives the link <http://127.0.0.1:8080/?lake=mAAMAAwUoBkAABdwFFAEGkAZAAEFzaBoJnFg>. Whoever opens it gets the anchors in place and the other upwellings scattered, and plays by all the rules of a numbered lake. For a friend to reach it, the page has to be on a public site. `stet release` writes the files for one to site/dist.

To make the lake your own, drag an upwelling, its plate or a cloud. By keyboard, N chooses one, and the arrows move it by 1 unit, or by 20 with Shift. The lake is 920 units across. A draft has 2 to 12 upwellings, anchored or loose. Its sketch shows the cracks, under up to three clouds whose centers are on the lake, or else only the junctions, which removes the clouds.

Only a *fair* draft can be sent or played. If yours isn't, the workshop numbers each reason and marks its place on the lake. A draft is fair when all of these hold:

- No crack or stroke is under 60 units long.
- Rings are at least 60 units apart, and upwellings at least 160.
- Every plate has a clue on its edge.
- At least one upwelling is loose, and the page finds a start that doesn't already win.

## Finer points

**Undo and hints**
- Each lake has its own Undo, and so does the workshop. It goes back 1,000 steps, and lasts until the page is reloaded or closed. Play again can't be undone.
- In the workshop, Undo takes back each change to the pattern, and New draft too. It leaves the name alone, except that it brings back one that New draft cleared, if no other has been typed since.
- A hint counts until the lake is won, even if you undo it, reset or remove the lake, or go on in another tab.

**Addresses**
- An address that names no lake opens the one that you last played, and then names it. If it was meant to name one, as `/?lake=1000` or a damaged link was, a notice says that the link couldn't be read, until you move or go elsewhere.
- The button of the lake that's showing changes nothing.
- A made lake's address holds just its name, upwellings, anchors and sketch. The order in which they were added doesn't change it, and lakes that differ in any of them keep their progress apart.
- The story beside a made or wild lake says what to do with its kind of sketch.

**The workshop**
- It's at `/?workshop`, and has one draft, which the browser keeps. Nothing there wins, earns a mark or counts as the last lake played. Its upwellings keep to the same limits as in play.
- A name keeps its first 30 characters letter for letter, wherever any extra ones were typed. They're counted as Unicode code points. Control characters are left out, and a blank name is "Unnamed Lake".
- Keys that are pressed in Name or in the link's box belong to that box.
- Four cracks that meet exactly are one junction, with no short crack between them.

**Played lakes**
- It lists each made or wild lake in which you've made a move or earned a mark, even if the move was taken back or its layout was dropped. Under each heading, those without a mark come first. Wild lakes go by number, and made ones by name, whatever its case and accents. Under a made lake's name are its number of upwellings and its kind of sketch.
- Remove asks first. The lake then goes back to its start with nothing to undo, keeps its mark, and goes on showing if it was. Its link and Play it still open it, but the workshop has no button for it, and only a move there lists it again.
- If a removed lake was the last one played, the one that's showing takes its place, or lake 1 if the workshop is showing. Play it makes it the last one played again.

**Several tabs**
- Tabs share the draft and the progress, and follow each other's changes. A change to the pattern clears the workshop's Undo in the other tabs. A move or a removal clears that lake's Undo there, whether or not they're showing it.
- If the browser had frozen a tab meanwhile, your first move there is dropped while it catches up, and it says so.

**Damaged saves**
- If some saved progress can't be read, only that is dropped: one lake's layout, one mark, one removal, or which lake was the last. A layout that can be read but doesn't fit its lake is dropped when that lake is next shown.
- A lake whose layout is dropped starts afresh, owes no hint and keeps its mark. One whose removal is dropped may be listed again.
- A notice tells of the loss until your next move, even after a reload. The damaged text stays in the browser, under `logbook.unread`.
- If the saved draft can't be read, the workshop starts a new one and says so. The next change keeps the damaged text under `draft.unread`.

**Screens**
- Going to a lake on a tall screen brings its name and the whole of it into view. Choosing one leaves the keyboard's focus where it was, and on a wide screen doesn't scroll the page.
- On a tall screen, a draft's first reason is right under the lake. Any others are below the pattern's buttons, which stay put as reasons come and go.
- In a high-contrast theme, a button is filled if it's on or is the lake that's showing, and dashed if it's disabled.

## Known limits

- Stet's pages are experimental, and this one has only been tried in Chromium.
- The letter keys need a Latin layout, and large text on a narrow screen may cut buttons off.
- The workshop's address takes no other tags, so `/?workshop&from=mail` opens the last lake played.
- A made lake's address doesn't show the answer, but someone could decode it.
- A crack's ends are rounded inward by under 0.03 units, so one of exactly 60 may be called too short.
- The browser has no lock on its storage, so of two saves within a few milliseconds, one may be lost. A tab knows of another's move only by what's saved, so one that was frozen keeps its Undo if the lake was put back exactly as it had been.
- Damage that turns one lake's number into another's can move a mark. One whose 46 has become 45 goes to lake 45, and if that has a mark already, it keeps the lower of the two.
- A saved field that this version doesn't know counts as damage, and is dropped whole. So a slip in the word "marks" costs every mark.
- Going back to an earlier version of the page loses progress. It forgets the removals, and if it's from before the workshop, it keeps only the numbered lakes.
- A chime or chord that has begun rings out after Sound is turned off, for under 3 seconds.

## What's proved, and what's only tested

The *logbook* is the progress that the browser saves, and a made lake's *code* is the part of its address that describes it. All the proofs leave these gaps:

- They say nothing about a call that panics, or about what the page shows.
- Those about progress cover the logbook alone. It's only tested that the page tells it of each move, hint and removal, names the right lake, and saves the result.
- Those about cracks and junctions take them as the page works them out, and the last step of that is only tested.

**The plates cover the lake without overlapping, with one for each upwelling.**
- It's proved that each whole-numbered spot belongs to its nearest upwelling alone, and that each upwelling has one plate and owns its own spot.
- It's proved that the border of two plates runs just where no other upwelling is nearer, and is equally far from both, which is why neighbors are mirror images. It's worked out in steps of under 0.03 units.
- It's proved that upwellings stay within 430 units of the center and at least 44 apart, and that in play neither a drag nor a hint moves an anchored one.
- Turning the borders into outlines, cracks and junctions uses floating point, and is only tested.

**A win depends on matching the visible clues, wherever the upwellings sit.**
- It's proved that a sketch is matched just when one crack passes within 20 units of both ends of each stroke, and a junction lies within 20 units of each ring's center. Nothing else counts.
- It's proved that the game counts a lake as won just when no drag is under way and every clue is matched, and that its tally agrees. This rests on Stet's experimental model of a page's state.
- It's proved that a sketch's strokes are the cracks with every cloud cut out of them. Cutting one cloud out of one crack is only tested, and so is measuring distances.
- It's only tested that each of the 999 sketches shows all that could be seen of yesterday, and nothing under the steam. Tests on a few lakes check that the page announces a win, and paints each clue and cloud at the size that's judged, with just the matched clues solid.

**The maker discards patterns with cracks too short to see or match, and a number always leads to the same lake.**
- Each lake is checked as it's made: no crack or stroke is under 60 units, yesterday's upwellings match the sketch, and the starting ones don't. It's proved that this check is never skipped.
- It's only tested that the maker finds a pattern for all 999 lakes, with their anchors in yesterday's places. Addresses and saved progress hold only a lake's number, so lakes.tests pins them all.

**A link opens exactly the lake that was made, which is fair and doesn't start won, or it says that it can't.**
- Each code is checked as it's read: the draft has that very code and is fair, its answer wins, and its start doesn't. It's proved that these checks are never skipped, so no two codes are read as the same draft.
- It's proved that the lake's answer is the upwellings in its code, and that it starts with just their anchors, in their places. That its sketch has the right kind and clouds is only tested.
- It's proved that a draft keeps to its limits on upwellings and clouds, and is called unfair only if it breaks a rule of fairness or no start was found.
- Telling whether a plate has a clue on its edge is only tested. So are finding a start for an otherwise fair draft, each reason's words and marks, and that the page opens and sends only fair lakes.
- It's only tested that a draft's code reads back as that draft, and is refused if it's cut short or has any one character changed. The longest address has 275 characters after the site's name. Two codes and their starts are pinned in links.tests.

**Only a win earns a mark, playing never lowers one, and hints finish a lake.**
- It's proved that saving a layout that matches the sketch marks that lake. No other change to the logbook touches a mark, and none lowers one.
- It's proved that no move clears a saved hint before a win, and that this win can't earn the full mark. That a win without hints does earn it is only tested.
- It's proved that a hint anchors one loose upwelling in one of yesterday's places, and moves no other. It's only tested that there's always one to give, and that the last one wins.

**A lake is as you left it, whatever you do on another.**
- It's proved that saving a move changes no other lake's layout or mark.
- It's proved that the logbook gives a lake back as it was saved if that fits, and never if it doesn't. To fit, a layout needs the right number of upwellings and all of its starting anchors, with any other anchor in one of yesterday's places. That a layout which you reached by playing always fits is only tested.
- It's only tested that a tab shows what the logbook has, and never saves or undoes over a move or a pattern that it hasn't seen. The same goes for Undo leading just to layouts that you had on this lake, and the workshop saving nothing but the draft.
- It's proved that converting the first version's layouts and marks keeps each lake's own. The rest of loading that version is only tested.

**Damage to one saved entry never costs another or gives a mark, apart from the known limits.**
- Of the entries that are found in a damaged logbook, it's proved that each lake keeps a layout, a mark and a removal if it had one that could be read, and gets none that wasn't saved for it.
- It's proved that dropping a layout that doesn't fit leaves its lake at the start with no hint owed, and changes no mark and no other layout.
- Finding the entries in a text that's garbled or cut short is only tested. So are the notice, the copy of the text, and that a hint's anchor counts as a hint whatever else was saved.

**Every made or wild lake that you've played can be found again, until you remove it.**
- It's proved that the list holds just the wild and made lakes that have a saved layout or mark and weren't removed, in the order given above. A damaged entry still lists its lake, if it was found with its number or code.
- It's proved that no change to the logbook but a removal takes a lake off the list, and none but a move in that lake puts it on. Damage to a removal can still list it again.
- It's proved that a removal takes its lake off the list and back to the start, and changes no mark and no other lake's layout or place on the list. A hint still counts afterward, unless the layout didn't fit.
- It's proved that the page only removes a lake after you've answered a question with yes. That the question and the button are about the same lake is only tested.
- It's only tested that no made lake is listed twice, that the order ignores case and accents, and that a look or a tap saves no entry. So is the rest of what Remove does, including that it leaves the draft alone and outlasts a reload.
- Timed by hand, the list opens in under 0.1 s with all 987 wild lakes, and 0.5 s with 500 made ones.

**Sound off means silence.**
- The compiler checks that only one function asks the speaker for a note. It's only tested, with a fake speaker, that it asks for none while Sound is off, and that a win gets its chord while it's on. No test listens to speaker.stet, which hands each note to the browser.

**The rest of the page is only tested.**
- After each event of every page test, the address has to name the lake that's showing, or the workshop.
- The guides are tried on all 999 lakes once they're matched. No shortcut or editing key in a text box may change the pattern, or in the link's box, the name or the link.
- Tests check what's in view after going to a lake, and that the first reason shows with the whole lake at 320 by 640 pixels. They use Played lakes and Remove by mouse, touch and keyboard, at 320 pixels too.
- Every button needs a contrast of 4.5 to 1, in the light and dark high-contrast themes that Chromium emulates.
- When Chromium's GPU process crashes, the lake and the draft have to come back by themselves, with their rock and shore, and a move can still be undone. The page relies on the browser to say when a canvas is back.

## Working on the code

    stet prove                     # proves the claims
    stet test                      # runs the tests, many of them in Chromium
    stet test site/src/tabs.tests  # runs one file of them
    stet test --scripts            # also runs the scripts in test/

The scripts drive the built site in Chromium, to restart its graphics and to measure contrast. To run one alone, build the site and say where it is. A script prints nothing if it passes.

    stet build
    SITE=site/tmp/site test/restart.mjs

The code is all in site/src, and a file's tests lie beside it under the same name.

| Files | What they do |
|-|-|
| geometry, upwellings, border, crust | They divide the lake into plates. |
| sketch, lake | They say what a puzzle is, and judge a match. |
| maker, lakes | They make the numbered lakes. |
| draft, fairness, reasons, links | They hold a player's draft, judge it, and write it as a code. |
| lake_id, address | They name a numbered or made lake, and read an address. |
| sliding, hints, guides | They work out a drag, a hint and the guides. |
| logbook, logbook/ | The first has the rules of marks and hints. Its parts order the lists, read damaged text, and convert the first version. |
| progress, in_play | They keep the logbook in the browser, and the lake in play in step with it. |
| navigation, removing | They say where the player is, go elsewhere, and remove a lake. |
| game, trails, workshop | They make the moves on a lake or a draft, and keep their Undo. |
| app, lake_view, panel, toolbar, lake_picker, workbench, sending, help | They are the page and its controls. |
| keys, scrolling, sound, speaker | They take the keys, scroll the page and play the chimes. |
| paint/ | It paints the canvas. |
| tabs.tests, damage.tests, made.tests, undoing.tests | They test several tabs, damaged saves, playing a made lake, and Undo. |
| helpers.tests, browsing.tests, listing.tests | They hold what the tests share, for the rules, the page and Played lakes. |

The page uses Stet's look, icons, dialog, tooltips, shortcuts, extra/undo and extra/perlin. It leaves out extra/gestures, which pans and zooms a whole picture, since here a drag moves one piece. It leaves out menus and extra/data_table for the played lakes, which are buttons in a fixed order, with no columns to sort. It leaves out toasts, since a notice belongs beside the lake's story until the next move.
