# Reviews

## 2027-01-09, at 09b9354

Two small bugs were found. Neither costs a mark or a layout, and no proved rule was seen to fail.

### Bugs, worst first

**1. A lake that's removed from the workshop is still where "/" leads.**
- Input: with nothing saved, make a move on lake 3. Press Make a lake, name the draft "Ash", press Play it and make a move. Press Make a lake and New draft. In Played lakes, remove Ash and confirm. Then open "/".
- Right answer: any lake but Ash. The question says "only its link will lead back to it". The ticket's one exception is the lake that's showing, and here the workshop was showing. README.md too says that a removed lake gives up its place as the last one played.
- What it did: "/" opened Ash, and so did the bad link `/?lake=1000`. Until the reload, the workshop also kept a button "Made lake, Ash, not matched yet" under By hand. "/" opens Ash too if it's removed from a freshly opened `/?workshop`. Ash did stay off the list.

**2. Undoing New draft doesn't bring back the old name once another has been typed.**
- Input: in the workshop, name the draft "Ash" and press Add upwelling. Press New draft, type the name "Basalt", and press Undo.
- Right answer: the four upwellings, named "Ash". README.md says that Undo takes back New draft, and brings back a name that New draft cleared. The name matters, since the same pattern under another name is another lake, with its own link and progress.
- What it did: it showed the four upwellings as "Basalt", and no further Undo brought "Ash" back. If the newer name is meant to win, README.md should say so.

### For the owner to decide

Each of these was seen. README.md names the first four as gaps.
- **An older version of the page loses progress.** Win the made lakes Ash and Basalt, remove Ash, and then make one move on lake 3 in an older build, as after a rollback. With the build at 6b05f75, Ash is listed again. With 0927095, from before the workshop, every made lake's layout and mark is gone. The older page says that some progress couldn't be read, and keeps a copy of the text, but today's page doesn't restore it.
- **Damage to a lake's number can cost or give a mark,** though the rule says never. Take the marks `[1,"unaided"],[2,"helped"]`. With the 2 changed to 1, lake 1 drops to "matched with hints". With it changed to 3, lake 3 gains a mark, and there's no notice.
- **One slip in a list's name costs the whole list.** With `"marks"` changed to `"masks"`, every mark is dropped, with the usual notice.
- **A crack of exactly 60 units is refused.** The draft (-224, 0), (224, 0), (0, -256), (0, 256) is called unfair: "A crack is too short, at 59.9 units."
- **Typing inside a full name silently drops its last letters.** Adding "Very " to "The Great Lake of Fire and Ash" leaves "The Very Great Lake of Fire an".
- **Anything after `?workshop` leads to a lake, with no notice,** as in `/?workshop&fbclid=1`. A lake's own link survives such a tag.
- **The workshop's Undo goes back only 1,000 steps,** where README.md gives no limit.

### What was tried, and held

All of it was done on the built page, in Chromium.
- 1,500 generated drafts, many on a grid so that they have ties, against a separate model of the cracks and of fairness. Every verdict and count of clues agreed. On 150 of the fair ones, the link opened unwon, the tally and the win agreed for 577 layouts near the answer, and hints finished the lake.
- 18 odd names, such as a byte-order mark, half a surrogate pair and right-to-left text, from the workshop to a link and the list. 26 odd addresses.
- Double clicks and double taps on Next lake, a held Enter on Hint, keys behind a dialog, and a drag that ends off the lake.
- A removal in another tab during a drag, during the question, and while the first tab was frozen or in the back-forward cache. A hint across Undo, Remove and Play again.
- Storage that's blocked or full, and damaged logbooks. With 987 wild and 500 made lakes, whether sound or damaged, the page loaded in under 1 s, and a move or the list took under 0.3 s.
- The first reason at 320 by 640 pixels, under names of 30 wide characters.

Sound and other browsers weren't tried.

## 2027-01-09, at 90d6428

A second review of the same code, which looked where the first didn't. Three small bugs were found. None costs a mark or a lake's layout, and no proved rule was seen to fail. The two bugs above are still open.

### Bugs, worst first

**1. Keys pressed in the link's box change the draft, and the link vanishes.**
- Input: in the workshop, drag the upwelling at (180, 100) to (200, 120). Press Copy link, click or Tab into the box that holds the link, and press Shift+Right, as if to select some of it.
- Right answer: the draft stays as it is, and so does the link. Keys in a text box belong to the box, as they do in Name. If the browser refuses to copy, the page itself sends the player there, with "copy it from here".
- What it did: the upwelling moved to (220, 120), and that was saved. The box and its link went. Left moved it by 1 unit, which is too little to see but makes another lake, with another link. Backspace or Delete removed the upwelling, and C added a cloud. Undo takes the change back, and Ctrl+A and Ctrl+C do no harm.

**2. Once the browser has restarted its graphics, the lake is painted wrongly until a reload.**
- Input: open lake 3 in a Chromium whose canvas is drawn by the GPU, and have it restart its GPU process, as it does after a fault in a driver. Here that was SwiftShader, and DevTools' `Browser.crashGpuProcess`. The canvas gets `contextlost` and then `contextrestored`.
- Right answer: the lake as it was, with its plates covering it, as SPEC.md says they always do.
- What it did: the plates and the shore vanished, leaving the cracks, upwellings and sketch. With reduced motion on, the canvas was wholly blank. After a move, only one plate was painted, bright red and running out past the shore, and the rock and boulders were still missing. Lake 6 then had just one plate painted too. Moves were still saved, and a reload mended the picture.

**3. In a high-contrast theme, the Sound button is invisible while sound is on.**
- Input: open any lake with `forced-colors: active`, which Windows' contrast themes set. Here DevTools emulated it.
- Right answer: a button that can be seen, like the ? beside it. Sound starts on, and this is the page's only way to turn it off.
- What it did: its icon and border were white on white in the light theme, and black on black in the dark one.

### For the owner to decide

Each of these was seen.
- **On a phone, choosing a lake leaves it mostly off the screen.** At 320 by 640 pixels, scroll to the bottom and tap lake 10. Its name and the top two thirds of it stay above the screen. Make a lake and Play it do bring the lake into view.
- **Large text pushes buttons off the side.** At 360 pixels wide, with the browser's font at 24 pixels, about half of Reset and of lakes 4, 8 and 12 is cut off. The same happens at 240 pixels wide with the usual font, and the page doesn't scroll sideways. All of them fit at 280.
- **The letter keys do nothing on a Russian layout.** N is the only way to choose an upwelling without a pointer or a hint, so a keyboard player has to switch layouts. Ctrl+Z does work.

### What was tried, and held

All but the last was done on the built page, in Chromium.
- 2,520 random steps in two tabs, on three numbered and three made lakes: drags, canceled drags, hints, Undo, Reset, Play again, links, the workshop and removals. They included 366 wins and 64 removals. After each, both tabs' painted upwellings, Undo, mark and address agreed with a separate model, and so did the list whenever it was opened. The model took the page's word for what wins.
- Sound, by recording the notes that reached Web Audio. A win had its chord even on the first drag, tap or key. There was none with Sound off, even if another tab turned it off, nor on opening a won lake or following another tab.
- A second finger, a canceled touch, a turned phone, the right mouse button and an opened dialog, each during a drag.
- Double clicks and double taps on Played lakes, Remove, and both answers to its question.
- The workshop's keys while typing a name, and Japanese composition at the limit of 30 characters. The keys after the focused button was disabled.
- A win while storage was full. The page said that it couldn't save, and saved the win once there was room.
- Three minutes of animation, in which memory stayed level. 600 presses of Random lake, of which the slowest took 0.2 s.
- No wild lake has a ring that reaches past the shore, where a junction inside it wouldn't count.

Other browsers, a real phone and a screen reader weren't tried, and nobody listened to the sound.
