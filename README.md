# Where the Blue Boulders Began

Blue boulders litter the foot of a glacier that thirty valleys feed. You have a few stops in which to find the outcrops that they came from.

1. **Count.** Pick a circle on the ice, and spend a stop to see what share of its rubble is blue, red or plain. Each valley that joins dilutes the trail, so a weak trace may be a small outcrop nearby or a rich one far up.
2. **Flag** the valleys that you suspect, and cross off those that you don't. The page does the sums, and checks your flags against your counts. If you're stuck, ask the guide.
3. **Reveal** the outcrops, and watch seven centuries of stones come down. Any junction then shows its sums.

Each glacier number gives its own map, at three levels. The address names the puzzle, so it can be shared, and the browser keeps your latest twenty games. "How to play" has the keys.

    stet run --watch                  # serves it at http://127.0.0.1:8080
    stet prove --thorough
    stet test --thorough --scripts    # some tests need Chromium
    stet release                      # writes the site to site/dist

It's written in Stet, whose pages are experimental. It has only been tried in Chromium.

## Sums, crosses and flags

None of these costs a stop or counts as a question. Ranges and crosses go at the reveal, as the arcs do.

- **Ranges.** A junction or the foot shows the fewest and most stones of each color that could pass it. That takes each color by itself, and uses just three facts: each count's range, that loads add up, and that a valley sheds from none to 80% of its stones in a color. A valley lists which of none and its three yields are in its range, and loses its arc just when only none is left.
- **Crosses.** "Cross off" acts on the valleys at or above a place that have that color's arc and no flag of that color. If they're all crossed, it rubs their crosses out. A cross goes for good when its arc does. A flag of its color rubs it out too, and only Undo brings it back, not taking the flag back by its own button. Crosses are guesses, and change nothing else. The keys are Shift+B and Shift+R. Crosses are saved and shared between tabs as flags are, and are fixed once the game is over.
- **Checking flags.** While all of a color's flags are planted, a line says whether some sizes of outcrop there would give every count. If not, it names the first count that none would give together with those before it. The verdict has a line for each such color that has a miss.

## Undo

Undo, or Ctrl+Z (⌘Z on a Mac), takes back the latest press of Flag or Cross off that changed something, and selects the place where it was made. It goes back through every such press made in this tab since the puzzle was opened in it. It's free, leaves the guide's words up in its own tab, and is saved and shared as a flag's move is. There's no redo, and the key does nothing under a dialog.

- **It puts back only what that press changed.** Counts, questions and another tab's moves elsewhere all stay, and none of them shortens the way back. Nor does setting out for the puzzle that's already open. "Limits" has what Undo can't put back, and what it may take after a failed save.
- **The game's rules come first.** A cross doesn't come back if a count has since taken its arc, or if another tab has put a flag of its color there. A flag doesn't come back if another tab has since flagged that valley, or planted the last of that color. The rest of the press is still taken back, and it takes one Undo even if nothing is left of it.
- **The reveal ends it,** since a finished game stays finished. The button goes with Flag and Cross off.

## Limits

- The guide chooses her stop one color at a time, so about one stop in sixty tells less than the best. Weighing both together would change what links and saved games open.
- The map moves to a place, but the page doesn't scroll to the map, which would take Undo or the guide's words from under the finger. So where the map doesn't stay on the screen, as on a short phone or one on its side, you may have to scroll back to it.
- All games are saved under one key, and browsers don't lock it. Two saves that cross may lose a move of a flag or a cross, or the last move of a tab that closes just then.
- A twenty-first game's first move drops the oldest game, even if that move is undone.
- After a failed save in which this tab moved a flag, its flags stand over another tab's, even through Undo. So Undo may then take the other tab's flag too. The two tabs' counts are kept only up to the level's stops: the saved ones come first, and the rest go without a word.
- Another tab's flag, cross or Undo takes the guide's words down, though no count has changed.
- **A game of only flags and crosses that's no longer saved counts as taken back,** and a tab that still shows it rubs those marks out. The page can't tell that from a game that was cleared, damaged or dropped as the oldest, so those go the same way. The tab keeps any move that it couldn't save, and keeps the whole of a game with a count, a question or a reveal. But if none of its counts or questions was ever saved, and other games still are, the marks that it had saved go. While nothing can be made out of the saved text, a tab goes by what it last read.
- **Damage goes unnoticed if it leaves what could have been saved.** That's a value changed to another of its kind, such as a digit in a count's place or a glacier's number, `"blue"` for `"red"` or `false` for `true`. It's also a key that has gone with its value, a game or an item that has gone from its list, or a list that has become `null`. A saved move that the rules refuse is passed over without a word.

## The rules that it keeps

### Proved

These hold for every glacier and every way to place outcrops on it. No proof says that the page won't hang or panic.

The proofs are of the game's rules, and **the page around them is only tested**: that each button and key makes the right move at the right place, that the words and the map show what the rules worked out, and that games are saved, reopened and shared between tabs. REVIEWS.md has the faults that reviews found there, which have since been mended or are under "Limits".

- **Loads add up.** Below a junction, the whole-number load of blue, of red and of plain is the sum of the two that enter it. A place's total is the sum of what its valleys shed, wherever the outcrops are.
- **Stones travel only downstream.** A color is at a place just when an outcrop of that color is upstream of it. In the descent, a boulder never moves back along its path.
- **Counts are true.** Blue and red are the real shares, rounded up to a whole percent, so a trace is never missed or made up. The range of stones for a share is just those that would round to it.
- **The guide doesn't look at the outcrops.** Two games in play on the same map and level, with the same counts in the same order, get the same advice. She never suggests a place that has been counted.
- **The guide considers just the answers that fit.** Each would give every count, and none that would is left out, so the true one is always among them. Once she's down to one answer, it's the true one.
- **If your stops run out first, her guess could be true, and is her likeliest.** It would give every count, and has no valley in both colors. No answer on her list fits the counts with more choices of outcrop size. That her list has no repeats is only tested.
- **The sums never rule out the truth.** Each place's real load is in its range, and an outcrop's valley keeps its arc and lists its yield. A valley lists just the amounts in its range that it could shed, and has an arc just when one of them is more than none. A count with none of a color takes that arc from every valley above it. That a range is as narrow as it could be is only tested.
- **A flag's line is right.** There's one just when all of a color's flags are planted. If it says that they fit, some sizes of outcrop there give every count. If it names a count, that's the first that no sizes give along with those before it. Flags on just a color's real outcrops always fit.
- **Ranges, arcs and lines don't look at the outcrops.** Two games on the same map and level, with the same counts and flags, get the same ones, whatever is crossed off.
- **Crosses are only notes.** Crossing off changes nothing but the crosses of the valleys that "Crosses" above describes, and neither the guide nor the score depends on them. A cross is always on an arc with no flag of its color. A count removes just the crosses whose arcs go, and a flag just its own valley's cross of that color.
- **Undo puts back what a press changed.** It takes the latest press that changed something, and does nothing once the game is over. Straight after a press, it leaves every flag and cross as it was before. Later on, it still changes no count or stop, and keeps the flags and crosses that the press had no part in, except a cross under a flag that comes back. That a later Undo puts back all that it should is only tested.
- **The game is fair.** A game starts with its level's outcrops and stops, and no flags. The foot is counted for free, and any other place costs one stop, once. No move shifts an outcrop, adds a stop or rubs out a count. You can't count more often than you have stops, or plant more flags of a color than it has outcrops. The score is the number of outcrops with a flag of their own color. The answer is handed to the page only when the game is over, though that nothing else gives it away rests on reading expedition.stet.
- **The same question counts once.** Asking the guide again with no stop spent adds nothing, and saving doesn't forget when she was last asked. A game's first question counts, and its second does if a stop came between. That each later one counts after a stop is only tested.
- **A finished game stays finished.** No move changes it. For as long as it's kept, no save replaces its moves, and it opens finished. Nor does a save rub out a count of a game that's kept, unless two tabs' saves cross (see "Limits"). The latest twenty games with a move in them are kept, but telling which games have a move is only tested.
- **A game that's waiting for room follows what other tabs take back.** When its tab reads what's saved, it drops each cross that had been saved and has since been rubbed out, and takes the saved flags unless the tab has moved one. That holds for a game of only marks that has gone from the saved ones, too. It keeps its own flags if it moved one, and its own new crosses unless a flag rubs them out. This leaves out a game that has ended, and one that "Limits" says is kept whole. That a tab with nothing waiting does the same is only tested.
- **A damaged game takes no other with it.** While the saved text is still a JSON list of games, each one that can be read comes out of it unchanged, whatever the others hold, and a loss is counted if any can't. Telling which can be read is only tested, and so is damage to the list itself. Some damage goes unnoticed (see "Limits").
- **A broken link doesn't pass for a good one.** A link that isn't called broken either gives no glacier and no level, or stands for just the glacier and level that it gives. Capitals don't matter, and no level means the trek. Each puzzle's own number and level make a good link to it.

### Checked by the compiler

- **The page doesn't peek at a copy of the game.** Only the Reveal button and the replay of a saved game can finish one. Only those replays, the player's count and the guide's trial runs can count in one. Only game.stet can deal, and only the dealer can make a game. These rules are at the top of app.stet and in package.stet. They trust the few functions that they name, and can't stop someone from writing a second dealer.

### Checked on every deal

- Following the guide leaves one answer, with two stops to spare. A deal that fails this is thrown back. That some deal always passes isn't proved, though every puzzle has been dealt once. The function that makes the check is only tested.

### Only tested

- **A link or a saved game opens the same puzzle.** The junctions, supplies and outcrops of about sixty glaciers are recorded at all three levels, in puzzles.tests. A change that moved only other glaciers would get by.
- **The guide's odds count every way that both colors could lie, and her stop is the one that tells most, taking each color by itself.** Those, her answers and her guess are compared with a slow guide that tries every layout, at all three levels, on a crowded seven-valley glacier and on real ones.
- **Ranges are as narrow as the three facts allow, and no narrower.** Their ends are compared with a slow model that lists every load, on a five-valley glacier and on real ones.
- What she shows is about the game as it now stands. That's checked after every event in the page's tests.
- The ice on the map joins up as the rules say, and doesn't cross itself. Each lane leads downstream, and drawn boulders are followed from their outcrop until they rest.
- Each dot in the descent is five stones, in its outcrop's proportion, and none is lost.
- A tab that missed another's moves takes them up before it makes its own, even if they took back a game's last mark and so left it unsaved. Two saves within a few milliseconds may cross. A tab that still shows the game then puts back its counts, its questions and its end, but not a flag or a cross that it had just moved.
- If a save fails, the page says so and the game goes on. The tab still hears other tabs, and once there's room its next move saves every game that it couldn't, beside what they saved. In a game that both played, the counts of both are kept up to the level's stops, and this tab's flags stand if it moved one. Each cross is as the tab that changed it left it, unless a flag rubs it out.
- A game that both lacks a key and has an unknown one can't be read. One that only lacks keys, as older saves do, or only has extra ones, opens. If `"games"` itself is misspelled, the games in it open as they were. So whichever letter of a newly saved text is wrong, each game opens as it was left, or is said to be lost.
- Only a saved game that can't be read is lost, and the page says how many were. The next save leaves them out, and keeps the damaged text under `journal.replaced` if there's room. A text of which nothing can be made out goes under `journal.unread`, and saves fail until there's room for that. If the text is no longer JSON, each game that's still whole is picked out of it, and the number lost may be wrong: it's at least one, even if every game was whole.
- A game that an earlier version saved keeps its number of questions, and its next one counts. The number stops at 2^56, the most that can be saved.
- A broken link opens its glacier's trek if only its level is wrong, and otherwise the latest game. The page says which puzzle that is. That message and the one about lost games stay until they're dismissed or the puzzle changes, and cover nothing.
- Undo's button and key, the place that it selects, the guide's words staying up in that tab, saving and sharing what it does, and forgetting the presses at a reload or another puzzle. Its button stays in one spot whichever place it selects, on a phone too.
- The zoom buttons are beside the map or under it, never over it, in eleven windows from 320 pixels wide up. A zoomed map brings the whole circle of a place into its frame each time that the place is selected, even if it was already, and can then be dragged or zoomed away.
- At 1366 by 800 the selected place's card shows whole, in play and afterward, and the map stays in view down to the notebook's last line.
- A crossed arc is dotted and has an ×, and a valley's description tells a screen reader whether each color is open, crossed off or ruled out. The flags' lines are status messages. No real screen reader has been tried.
- All else that the page shows and does: its figures, tray, tags, notebook, keys, zoom, saving, links and phone layout.

## Choices that the brief left open

- A count has no sampling noise, so the puzzle is one of reasoning. The doubt comes from dilution and rounding.
- An outcrop is at the head of a valley, and colors 20%, 50% or 80% of its stones. No valley has two.
- A puzzle is dealt again from its number each time it's opened. So a change to how maps are grown, how outcrops are dealt or how the guide chooses may change what old links and saved games open, and mustn't be made if it does.
- The answer is worked out in the browser, so it's hidden from the guide and the screen, but not from a debugger.

## The code

| In site/src | |
|-|-|
| rules/ | Stones, loads, one game, the sums, the check of flags, the presses to undo, the guide, the count of questions and the descent, with the claims. It has no vars or views. explanations.stet and truth.stet are only for proofs. |
| land/ | Plain functions that grow a glacier's map, its lanes of ice and its mountains. |
| briefing.stet | The guide's words, fans and beacon, as plain values. |
| game.stet, playback.stet, link.stet | The page's state, and the puzzle that an address names. |
| journal.stet, reading.stet, backlog.stet, saves.stet | What's saved, how it's read, what's waiting for room, and the browser's storage. |
| map/, panel/ and the rest | The views. |

It uses Stet's look, zoomable (with its buttons moved out of the frame), data_table, dialog, toasts, shortcuts and icons. It leaves out tooltips, since hovering over a place already tints the ice above it, and a tip would cover that. It leaves out extra/undo, which brings back a whole earlier value, and so would take later counts and another tab's moves with it. The messages about lost games and broken links aren't toasts, which would cover buttons or the map on a phone, and can't be taken down when the puzzle changes.
