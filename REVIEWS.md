# Reviews

## 2027-01-09, at 09b9354

Two small bugs were found. Neither costs a mark or a layout, and no proved rule was seen to fail.

### Bugs, worst first

**1. A lake that's removed from the workshop is still where "/" leads.**
- Input: with nothing saved, make a move on lake 3. Press Make a lake, name the draft "Ash", press Play it and make a move. Press Make a lake and New draft. In Played lakes, remove Ash and confirm. Then open "/".
- Right answer: any lake but Ash. The question says "only its link will lead back to it". The ticket's one exception is the lake that's showing, and here the workshop was showing. README.md too says that a removed lake gives up its place as the last one played.
- What it did: "/" opened Ash, and so did the bad link `/?lake=1000`. Until the reload, the workshop also kept a button "Made lake, Ash, not matched yet" under By hand. "/" opens Ash too if it's removed from a freshly opened `/?workshop`. Ash did stay off the list.

**2. Undoing New draft doesn't bring back the old name once another has been typed.**
- Input: in the workshop, name the draft "Ash" and press Add upwelling. Press New draft, type the name "Basalt", and press Undo.
- Right answer: the four upwellings, named "Ash". README.md says that Undo takes back New draft, and brings back a name that New draft cleared. The name matters, since the same pattern under another name is another lake, with its own link and progress.
- What it did: it showed the four upwellings as "Basalt", and no further Undo brought "Ash" back. If the newer name is meant to win, README.md should say so.

### For the owner to decide

Each of these was seen. README.md names the first four as gaps.
- **An older version of the page loses progress.** Win the made lakes Ash and Basalt, remove Ash, and then make one move on lake 3 in an older build, as after a rollback. With the build at 6b05f75, Ash is listed again. With 0927095, from before the workshop, every made lake's layout and mark is gone. The older page says that some progress couldn't be read, and keeps a copy of the text, but today's page doesn't restore it.
- **Damage to a lake's number can cost or give a mark,** though the rule says never. Take the marks `[1,"unaided"],[2,"helped"]`. With the 2 changed to 1, lake 1 drops to "matched with hints". With it changed to 3, lake 3 gains a mark, and there's no notice.
- **One slip in a list's name costs the whole list.** With `"marks"` changed to `"masks"`, every mark is dropped, with the usual notice.
- **A crack of exactly 60 units is refused.** The draft (-224, 0), (224, 0), (0, -256), (0, 256) is called unfair: "A crack is too short, at 59.9 units."
- **Typing inside a full name silently drops its last letters.** Adding "Very " to "The Great Lake of Fire and Ash" leaves "The Very Great Lake of Fire an".
- **Anything after `?workshop` leads to a lake, with no notice,** as in `/?workshop&fbclid=1`. A lake's own link survives such a tag.
- **The workshop's Undo goes back only 1,000 steps,** where README.md gives no limit.

### What was tried, and held

All of it was done on the built page, in Chromium.
- 1,500 generated drafts, many on a grid so that they have ties, against a separate model of the cracks and of fairness. Every verdict and count of clues agreed. On 150 of the fair ones, the link opened unwon, the tally and the win agreed for 577 layouts near the answer, and hints finished the lake.
- 18 odd names, such as a byte-order mark, half a surrogate pair and right-to-left text, from the workshop to a link and the list. 26 odd addresses.
- Double clicks and double taps on Next lake, a held Enter on Hint, keys behind a dialog, and a drag that ends off the lake.
- A removal in another tab during a drag, during the question, and while the first tab was frozen or in the back-forward cache. A hint across Undo, Remove and Play again.
- Storage that's blocked or full, and damaged logbooks. With 987 wild and 500 made lakes, whether sound or damaged, the page loaded in under 1 s, and a move or the list took under 0.3 s.
- The first reason at 320 by 640 pixels, under names of 30 wide characters.

Sound and other browsers weren't tried.
