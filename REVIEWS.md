# Reviews

## 2027-01-09, at a054119

Two bugs, both small and both in saving. None in the rules, the guide or one tab's Undo.

### What was tried

All of it was on the built page, in Chromium.

- 150 random games of 160 steps, at all three levels, against a model written for this review. It checked flags, crosses, Undo, ranges, arcs, the flags' lines and the guide's odds, and then a reload, the score and every junction's sums. Nothing differed, and no puzzle took a second to open.
- 3,001 presses and as many Undos. Ctrl+Z with Caps Lock, on a Cyrillic layout, and under each dialog. A double click on Reveal. The whole descent. Undo's button at six sizes of screen.
- Two tabs, a frozen tab, Back to a cached page, storage that's full or refused, a twenty-first game, twelve damaged journals and ten odd links.

### Bugs

**1. Flags and crosses that were taken back return, if another tab slept through it.**

- *Input.* On glacier 9's trek, with nothing saved, cross off blue at the foot. Open the puzzle in a second tab, and let that tab be frozen, as browsers do in the background (here by DevTools' `Page.setWebLifecycleState`). In the first, Undo, and set out for glacier 12. Wake the second, count Owl there, and reload.
- *Right answer.* No crosses. TICKET.md says that what Undo does "is saved, and reaches my other tabs", and README.md that "a tab that missed another's moves takes them up before it makes its own". The saves don't cross.
- *What it did.* The second tab woke with all 30 crosses, and its count saved them again: 29 stand after the reload, since Owl's arc has gone. If the first tab stays on glacier 9, the second rightly shows none.
- *In one tab.* Flag Jay blue. Go to `?glacier=9&level=trek&from=mail`, take the flag back by its own button, and set out for glacier 12. Press Back, count Owl, and reload. Jay is flagged again.

**2. One wrong letter in the journal loses every game, and the page says nothing.**

- *Input.* Count Jay on glacier 9's trek, and Owl on glacier 12's. In the stored `journal`, change `"games"` to `"gamez"`, and open either puzzle.
- *Right answer.* The games open, since both are whole, or else the page says that they couldn't be read. README.md says "Only a saved game that can't be read is lost, and the page says how many were."
- *What it did.* Both open unplayed, with 10 stops and no message. The next move saves over them, leaving only the copy under `journal.replaced`.
- *Within one game* it's as quiet: `"stopz"` loses that game's counts, and `"is_ovez"` puts a revealed game back in play.

### For the owner to decide

Each was seen, and each may be what's wanted.

- **An undone slip can still cost a saved game.** With twenty games saved, open a new puzzle, press Cross off, and Undo. The oldest game is gone for good, though Undo is "as if I'd never made it".
- **After a failed save, Undo can take another tab's flag.** With storage full, flag Jay blue. With room again, flag Vole red in a second tab. Undo in the first, and neither tab has any flag. README.md says both that "this tab's flags stand if it moved one" and that Undo leaves "another tab's moves elsewhere".
- **After a failed save, counts beyond the stops vanish without a word.** On a trek, make six counts with storage full, and then six others in a second tab with room. The first tab's last two leave its notebook, and the player has seen twelve. README.md says that "the counts of both are kept".
- **On a zoomed map, Undo may change something out of sight.** Flag Alder blue, zoom in twice, and Undo. Alder was selected already, so the map doesn't move to it. TICKET.md selects the place "so that I can see what changed".

## 2027-01-09, again, at ac5c3de

Two small bugs, both where a phone's zoom buttons cover the map. No lost data or wrong answer was found. The code hasn't changed since the review above, so its bugs and questions stand.

### What was tried

That review took the rules, Undo and saving. This one took touch, keys and what's drawn, on the built page in Chromium. Phones were emulated.

- Whether anything covers a place: 1,000 glaciers at 375 by 740, and 200 of them at widths of 320, 390 and 1366.
- 180 games at all three levels, following the guide to the end. Her answer won each, in the number of stops that the verdict gives her, and no tag hid another place.
- The card of every place on 40 surveys at 1366 by 800, in play and afterward. Each showed whole.
- Double taps on Reveal, Next glacier and the dialogs' buttons, Enter held on Reveal, swipes on the map, a phone on its side, and forced colors.
- Seventeen odd glacier numbers in the dialog, counting with the notebook sorted, the year's slider by mouse and key, and storage cleared under two tabs.
- puzzles.tests as JavaScript, which deals the same puzzles as the native code that the gate tests.

### Bugs

**1. On a phone, about one glacier in forty has a place that a tap can't select.**

- *Input.* On a touch screen of 375 by 740, open `?glacier=897&level=trek`. Tap Jay, then the middle of Zephyr's circle, and then "Flag blue".
- *Right answer.* Zephyr is selected, and gets the flag. "How to play" says to pick a valley and flag it, and Zephyr holds one of this puzzle's three outcrops.
- *What it did.* Zephyr shows through the grayed-out zoom buttons, which take the tap and do nothing. Jay stays selected, and gets the flag.
- *How often.* A tap on some place's middle fails on 25 of the first 1,000 glaciers, such as 22, 97 and 182. None of the first 200 has a place covered at 1366 by 800. On glacier 22, zooming in and dragging the map gets round it.

**2. On a phone, a zoomed map pans the selected place to a spot under the zoom buttons.**

- *Input.* At 375 by 740, on glacier 9's trek, flag Elk red and Yarrow blue. Press "Zoom in" once, tap Elk's flag in the kit, and Undo.
- *Right answer.* Yarrow is in plain view. TICKET.md selects it "so that I can see what changed", and says that Undo "works on a phone".
- *What it did.* "Show all" covers most of Yarrow's circle, with its number and arcs. Tap Elk's flag again and ask the guide, and her stop, Lark to Yarrow, lands under "Zoom in". It's the same at 390 by 844, but not at 1366 by 800.

### For the owner to decide

- **A refused glacier number isn't explained.** Type 100000 in "New glacier", and press Enter. The field turns red and "Set out" is disabled, but nothing in the dialog says that numbers go from 1 to 99,999.
- **Another tab's Undo or cross takes the guide's words down.** Flag Jay in one tab, ask the guide in a second, and Undo in the first. Her words and fans go from the second, though no count has changed. README.md says that Undo "leaves the guide's words up", which holds in its own tab.
