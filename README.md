# Where the Blue Boulders Began

This is a puzzle for one player, in a web page. Thirty valleys feed a glacier, and a few of them hide an *outcrop*, a patch of blue or red rock that sheds stones onto the ice. You count stones at a few places, and reason out which valleys they came from. Every valley that joins adds plain stones, so a weak trace may be a small outcrop nearby or a rich one far up.

To start it, run this in the project's folder, and open http://127.0.0.1:8080.

    stet run --watch

It's written in Stet, whose pages are experimental, and it has only been tried in Chromium.

## How to play

Each circle on the map is a *place*: a valley, a junction where two streams of ice have met, or the *foot*, where all the ice ends. A place's *load* is the stones that pass it in a century. A valley's load is the number in its circle, and an outcrop colors 20%, 50% or 80% of it. Those three amounts are the valley's *yields*. No valley has two outcrops.

A *count* tells you what share of a place's load is blue, red and plain, and costs one of your *stops*. Plant a flag in each valley that you suspect, and then reveal the outcrops. You score one for each outcrop that has a flag of its own color.

A puzzle is a glacier, numbered from 1 to 99,999, at one of three levels. "New glacier" chooses one, and a newcomer starts on glacier 9's trek.

| Level | Blue outcrops | Red outcrops | Stops |
|-|-|-|-|
| Stroll | 1 | 1 | 9 |
| Trek | 2 | 1 | 10 |
| Survey | 3 | 2 | 12 |

### An example

Open http://127.0.0.1:8080/?glacier=12&level=stroll, where there's one outcrop of each color to find.

1. The foot has been counted for free. Of its 1,910 stones, 1% are blue and 2% are red.
2. Pick "Owl to Sedge", the circle just below where Owl's ice joins, and press "Count stones here". Of its 310 stones, 4% are blue and 7% are red, which the page gives as "10–12 stones" and "19–21 stones". So both outcrops are in the five valleys above it.
3. Pick each of those valleys to see its yields. Only Raven, with 10, 25 or 40, could shed 10 to 12 stones, so it has the blue. Owl and Sedge both have 8, 20 or 32, so either could have the red.
4. Count Owl. It's 50% red, which is "20 stones".
5. Press "Flag red" at Owl, and "Flag blue" at Raven. The page says "Blue fits every count." and "Red fits every count."
6. Press "Reveal the outcrops". The page says "You found every outcrop!" and "You made 2 stops, with no help. The guide would have made 3." Seven centuries of stones then come down the ice, and any junction shows how its true load adds up.

### Help along the way

None of this costs a stop. Ranges, arcs, crosses, the guide and Undo all go at the reveal. "How to play", on the page, lists the keys.

- **The sums** give each place a *range*: the fewest and most stones of each color that could pass it. They take each color by itself, and use just three facts: each count's range, that loads add up, and that a valley sheds from none to 80% of its stones in a color. A valley lists which of none and its yields are in its range. It has a blue *arc* on its left and a red one on its right, and loses an arc just when only none is left.
- **Crosses** note your own guesses, and change nothing else. "Cross off" puts one on each valley at or above a place that has that color's arc and no flag of that color. If those are all crossed, it rubs their crosses out. A cross goes for good when its arc does. A flag of its color rubs it out too, and only Undo brings it back, not taking the flag back by its own button. Flags and crosses together are *marks*.
- **Your flags are checked** while all of a color's are planted. A line says whether some sizes of outcrop there would give every count. If not, it names the first count that none would give together with those before it. After the reveal, there's a line for each such color that has a miss.
- **The guide** sees only your counts, and suggests the stop that should tell the most. She draws a *fan*, a half disc, beside each valley that she suspects, and it's wider the more she does. When one answer is left she gives it, and if your stops run out first she guesses. At the end the page says how often you asked her, counting the first question and each that follows a stop.
- **Undo,** or Ctrl+Z (⌘Z on a Mac), takes back the latest press of Flag or Cross off that changed something, and selects its place. It goes back through every such press in this tab, until a reload or another puzzle makes it forget them. There's no redo, and the key does nothing under a dialog.
  - It puts back only what that press changed. Counts, questions, the guide's words and another tab's moves elsewhere all stay, and none of them shortens the way back.
  - The game's rules come first. A cross doesn't come back if its arc has gone, or under another tab's flag of its color. A flag doesn't come back if another tab has since flagged that valley, or planted the last of that color. The rest of the press is still taken back, and it takes one Undo even if nothing is left of it.

## The other rules

### Puzzles and links

- **A link or a saved game must always open the same puzzle.** It's dealt again from its number each time, so no change to the maps, the dealer or the guide may alter any puzzle.
- Every puzzle can be solved: following the guide leaves one answer, with two stops to spare. A count has no sampling noise, but its blue and red are rounded up to a whole percent.
- The address names the puzzle, so it can be shared. Capitals don't matter, and no level means the trek. A broken link opens its glacier's trek if only its level is wrong, and otherwise the latest game, and a message says which puzzle that is.

### Saving

- **The browser keeps the latest twenty games** that have a move in them. A twenty-first game's first move drops the oldest, even if that move is undone. A finished game stays finished.
- **Tabs share their games,** with every mark and Undo. A tab that missed another's moves takes them up before it makes its own, and taking up any move takes the guide's words down. Browsers don't lock their storage, so two saves within a few milliseconds may cross. A tab that still shows the game then puts back its counts, its questions and its end, but may lose a mark that it had just moved. One that closes just then may lose its last move.
- **If a save fails,** the page says so, and the game goes on and waits for room. The tab still hears other tabs, and once there's room its next move saves every waiting game beside what they saved. In a game that both played:
  - The counts of both are kept up to the level's stops. The saved ones come first, and the rest go without a word.
  - If this tab has a flag's move that it couldn't save, all of its flags stand over the other's, even through Undo, which may then take the other's flag too. Otherwise it takes the saved flags.
  - Each cross is as the tab that changed it left it, unless a flag rubs it out.
- **If a tab's game is no longer saved,** and it had only marks, they count as taken back, and the tab rubs them out. That's so even if the game was really cleared, damaged or dropped as the oldest, since the page can't tell. A game with a count, a question or a reveal has *vanished* instead, and the tab keeps the whole of it. The tab also keeps any moves that it couldn't save. But if those are the game's only counts or questions, its saved marks go, unless no game at all is saved.
- **A saved game that can't be read is *lost*,** and takes no other with it. A message says how many were lost, whenever that's found. The next save leaves them out, and keeps the damaged text under `journal.replaced` if there's room.
  - A game that both lacks a key and has an unknown one can't be read. One that only lacks keys, as older saves do, or only has extra ones, opens. If `"games"` itself is misspelled, the games in it open. So whichever letter of a newly saved text is wrong, each game opens as it was left, or is said to be lost.
  - If the text is no longer JSON, each game that's still whole is picked out of it. The number lost may then be wrong, and is always at least one.
  - If nothing can be made out, a tab goes by what it last read. The text goes under `journal.unread`, and saves fail until there's room for that.
  - Damage goes unnoticed if it leaves what could have been saved. That's a value changed to another of its kind, such as a digit or `"blue"` for `"red"`, a key that has gone with its value, an item that has gone from its list, or a list that has become `null`. A saved move that the rules refuse is passed over without a word.
- A game that was saved with only its number of questions goes on from that number, and its next question counts. The number stops at 2^56, the most that can be saved.

### The page

- What the guide shows is always about the game as it now stands.
- The messages about a lost game and a broken link cover nothing, and stay until they're dismissed or the puzzle changes.
- The zoom buttons are never over the map, in windows from 320 pixels wide up. A zoomed map brings a place's whole circle into its frame each time that the place is selected, even if it was already, and can then be moved away.
- Undo's button stays in one spot whichever place it selects, on a phone too. At 1366 by 800 the selected place's card shows whole, and the map stays in view down to the last line of the *notebook*, which lists your counts.
- A crossed arc is dotted and has an ×. A screen reader is told whether each of a valley's colors is open, crossed off or ruled out, which means that its arc has gone. The flags' lines are status messages.
- The ice on the map joins up as the rules say, and doesn't cross itself. After the reveal, each dot on it is five stones, in its outcrop's proportion, and none goes missing.

### Limits

- The guide chooses her stop one color at a time, so about one stop in sixty tells less than the best. Weighing both together would change the puzzles.
- The page doesn't scroll to the map, which would take Undo or the guide's words from under the finger. So where the map doesn't stay on the screen, as on a short phone or one on its side, you may have to scroll back to it.
- "New glacier" refuses a number outside 1 to 99,999 without giving the range.
- The answer is worked out in the browser, so it's hidden from the guide and the screen, but not from a debugger.

## What is proved

These hold for every glacier and every way to place outcrops on it. No proof covers the page itself, or says that it won't hang or panic.

- **Loads add up.** Below a junction, the whole-number load of each kind of stone is the sum of the two that enter it, and outcrops don't change a place's total.
- **Stones travel only downstream.** A color is at a place just when an outcrop of it is upstream, and a dot never moves back along its path.
- **Counts are true.** Blue and red are the real shares, rounded up, so a trace is never missed or made up. A share's range is just the stones that would round to it.
- **The game is fair.** It starts with its level's outcrops and stops, and no flags. Each place but the foot costs one stop, once. No move shifts an outcrop, adds a stop or rubs out a count. You can't overspend your stops or flags, and the score is right.
- **No help looks at the outcrops.** Two games in play on the same map and level, with the same counts in the same order, get the same advice, ranges and arcs, and the same lines for the same flags.
- **The guide considers just the answers that fit** every count, so when one is left, it's the true one. Her guess is one of them, and none on her list fits with more choices of outcrop size. She never suggests a counted place.
- **The sums never rule out the truth.** Each real load is in its range, and an outcrop's valley keeps its arc and lists its yield. Lists and arcs follow from the ranges, and a count with none of a color takes that arc from every valley above it.
- **A flag's line is right,** and flags on just a color's real outcrops always fit.
- **Crosses are only notes,** on which neither the guide, the sums, the lines nor the score depends. "Cross off", a count and a flag each change just the crosses told above, and a cross is always on an arc with no flag of its color.
- **Undo takes the latest press that changed something.** Straight after the press, it leaves every mark as it was before. Later on, it still changes no count, and keeps the marks that the press had no part in, except a cross under a flag that comes back.
- **The same question counts once,** even after a save. A game's first question counts, and its second does if a stop came between.
- **The latest twenty games are kept.** No move or save changes a finished one, and it opens finished. No save rubs out a kept game's count, unless two saves cross.
- **A waiting game revives no mark that another tab took back,** unless it has ended or vanished, or its own flags stand. It keeps its own counts, questions, end and moved flags, and any new cross that no flag rubs out.
- **A lost game takes no other with it,** and is counted, while the saved text is still a JSON list of games. A sound text with no games is read, with none lost.
- **A link that isn't called broken** stands for just the puzzle that it names, if any. Each puzzle's number and level make a good link to it.
- **The game hands over its answer only when it's over.** That nothing else gives it away rests on reading site/src/rules/expedition.stet, whose first lines say where to look.

The compiler checks that the page doesn't peek at a copy of the game: only the few functions and files that app.stet and package.stet name may make a game, deal it, count in it or finish it. That trusts them, and can't stop someone from writing a second dealer.

That a puzzle can be solved is checked on every deal, and one that fails is thrown back. That some deal always passes isn't proved, though every puzzle has been dealt once.

## What is only tested

Every other rule is only tested. That includes all that the page shows, what each button and key does, and that games are saved, reopened and shared between tabs. No real screen reader has been tried. These are the gaps nearest to the proofs:

- puzzles.tests records about sixty glaciers at all three levels, so a change that moved only others would get by.
- A slow guide that tries every layout checks that the real one's odds count every way that both colors could lie, that her list has no repeats, and that her stop tells the most.
- A slow model that lists every load checks that ranges are as narrow as the three facts allow.
- Only tests show that a later Undo puts back all that it should, and that a third question counts after a stop.
- The proofs also trust the code that checks a deal, lists a saved game's flags, and tells whether one has a move in it, has the right keys or can be read.

## The code

    stet prove --thorough
    stet test --thorough --scripts    # some tests need Chromium
    stet release                      # writes the site to site/dist

| In site/src | What it has |
|-|-|
| rules/ | The game's rules and their claims, with no vars or views. expedition.stet is one game. expedition_proofs.stet, explanations.stet and truth.stet are only for proofs. |
| land/ | Plain functions that grow a glacier's map. |
| game.stet, playback.stet, link.stet, briefing.stet | The page's state, the puzzle that an address names, and what the guide shows. |
| journal.stet, reading.stet, saves.stet | What's saved, how it's read, and the browser's storage. |
| backlog.stet, merging.stet | The games that wait for room, and how two tabs' games come together. |
| map/, panel/ and the other .stet files | The views. |
| saving, two_tabs, missed_saves, failed_saves, vanishing and damage.tests | The tests of "Saving", by rule. |
| playing.tests, staging.tests, rules/samples.tests | The helpers that tests share. |

It uses Stet's look, zoomable (with its buttons moved out of the frame), data_table, dialog, toasts, shortcuts and icons. It leaves out tooltips, since hovering over a place already tints the ice above it, and a tip would cover that. It leaves out extra/undo, which brings back a whole earlier value, and so would take later counts and another tab's moves with it. The messages about lost games and broken links aren't toasts, which would cover buttons or the map on a phone, and can't be taken down when the puzzle changes.
