# Reviews

## 2027-01-09, at a054119

Two bugs, both small and both in saving. None in the rules, the guide or one tab's Undo.

### What was tried

All of it was on the built page, in Chromium.

- 150 random games of 160 steps, at all three levels, against a model written for this review. It checked flags, crosses, Undo, ranges, arcs, the flags' lines and the guide's odds, and then a reload, the score and every junction's sums. Nothing differed, and no puzzle took a second to open.
- 3,001 presses and as many Undos. Ctrl+Z with Caps Lock, on a Cyrillic layout, and under each dialog. A double click on Reveal. The whole descent. Undo's button at six sizes of screen.
- Two tabs, a frozen tab, Back to a cached page, storage that's full or refused, a twenty-first game, twelve damaged journals and ten odd links.

### Bugs

**1. Flags and crosses that were taken back return, if another tab slept through it.**

- *Input.* On glacier 9's trek, with nothing saved, cross off blue at the foot. Open the puzzle in a second tab, and let that tab be frozen, as browsers do in the background (here by DevTools' `Page.setWebLifecycleState`). In the first, Undo, and set out for glacier 12. Wake the second, count Owl there, and reload.
- *Right answer.* No crosses. TICKET.md says that what Undo does "is saved, and reaches my other tabs", and README.md that "a tab that missed another's moves takes them up before it makes its own". The saves don't cross.
- *What it did.* The second tab woke with all 30 crosses, and its count saved them again: 29 stand after the reload, since Owl's arc has gone. If the first tab stays on glacier 9, the second rightly shows none.
- *In one tab.* Flag Jay blue. Go to `?glacier=9&level=trek&from=mail`, take the flag back by its own button, and set out for glacier 12. Press Back, count Owl, and reload. Jay is flagged again.

**2. One wrong letter in the journal loses every game, and the page says nothing.**

- *Input.* Count Jay on glacier 9's trek, and Owl on glacier 12's. In the stored `journal`, change `"games"` to `"gamez"`, and open either puzzle.
- *Right answer.* The games open, since both are whole, or else the page says that they couldn't be read. README.md says "Only a saved game that can't be read is lost, and the page says how many were."
- *What it did.* Both open unplayed, with 10 stops and no message. The next move saves over them, leaving only the copy under `journal.replaced`.
- *Within one game* it's as quiet: `"stopz"` loses that game's counts, and `"is_ovez"` puts a revealed game back in play.

### For the owner to decide

Each was seen, and each may be what's wanted.

- **An undone slip can still cost a saved game.** With twenty games saved, open a new puzzle, press Cross off, and Undo. The oldest game is gone for good, though Undo is "as if I'd never made it".
- **After a failed save, Undo can take another tab's flag.** With storage full, flag Jay blue. With room again, flag Vole red in a second tab. Undo in the first, and neither tab has any flag. README.md says both that "this tab's flags stand if it moved one" and that Undo leaves "another tab's moves elsewhere".
- **After a failed save, counts beyond the stops vanish without a word.** On a trek, make six counts with storage full, and then six others in a second tab with room. The first tab's last two leave its notebook, and the player has seen twelve. README.md says that "the counts of both are kept".
- **On a zoomed map, Undo may change something out of sight.** Flag Alder blue, zoom in twice, and Undo. Alder was selected already, so the map doesn't move to it. TICKET.md selects the place "so that I can see what changed".
