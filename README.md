# The Spring That Keeps Descending

This is a puzzle toy that runs in a web page. You nudge a coiled spring, and it walks end over end down a field of linked pistons, which it reshapes as it goes. With only a few nudges, it has to reach a flag that began above it.

There are eighteen puzzles, five of which hide an endless walk. There's also a daily field, and as many wild ones as you like, each with a link to share. In the workshop, you can build a field of your own, learn whether it works, and send it to a friend.

## Win your first puzzle

The page is written in Stet, so you need the `stet` command. Start it from this folder:

    stet run --watch

1. Open http://127.0.0.1:8080/?puzzle=hairpin. The spring is on a step at height 4, the flag is at 5, and you have two nudges.
2. Press the up arrow. The spring walks down onto a piston at 1, which throws it up. The page says "The spring took 2 steps, and rests at 6. Which way now?"
3. Press the right arrow. When the walk ends, the page says "You reached the flag!" and "It took 10 steps, every one of them down, to reach a flag that began 1 level higher."

You can also nudge with the buttons, or with one click or tap on a step next to the spring. Point at any other piston, or tap it, to see its partner. Z undoes a nudge for free, H gives a hint, W goes to the workshop, and ? lists the other keys.

## The rules

1. The spring only steps onto a step that's exactly one level lower than its own, and walks on for as long as there's one ahead. A nudge is no exception. One that can't be taken costs nothing.
2. Landing on a piston pushes it down a level and lifts its partner. Heights run from 1 to 6, and every pair always adds up to 7.
3. **A piston at 1 can't sink, so it rebounds to 6** with the spring on top, and its partner drops to 1.
4. Gray stones never move. A pointed step turns a spring that lands on it.
5. The flag begins higher than the spring, and landing on it ends the walk. A win is reported with every step that was taken.
6. A walk that comes back to an identical board is stopped as endless, and celebrated. The board is every height, with the spring's place and heading. The walk is reported by its lap, which is the count of steps between the two boards, and play can go on from there.

Rules 3 and 4 aren't in SPEC.md. Without a rebound, the spring could never reach a higher flag or repeat a board, and the pointed steps let a single walk close a loop.

### Medals and addresses

- The browser keeps your medals, the workshop's draft and the sound's switch. A reload starts the puzzle over.
- A medal is earned and saved at the nudge whose walk ends at the flag or as endless, so leaving that walk doesn't lose it.
- Nothing gives a walk's ending away. Until it ends or is skipped, its puzzle's medals, their count and the picture's description stay as they were before the nudge. The celebration comes then too, and not at all for a walk that was left.
- An address that names no puzzle opens the first one that's still to be won. So does a bad link, which says so. Like any message, that stays until a nudge, a hint, Start over, another puzzle or an Undo that takes back a nudge.

### The workshop

The workshop is at `?workshop`. It has one draft, on 5 rows and 6 columns, which all your tabs share. The draft begins as a copy of One Good Push, and goes back to that if what's saved can't be read. Only an edit, Undo or "Edit a copy" changes it.

You choose a spot, by a click, a tap or the arrow keys, and then a tool. A refused edit says why, and changes nothing. No message, verdict or link moves the buttons, at any size of window.

- **Steps.** Add makes a stone at 3, and a height that's pressed on a gap makes a stone at that height. A step can be removed, or given a height from 1 to 6 or an arrow. Nothing rebounds here, and a piston's partner always moves with it.
- **The spring and the flag** stand on two different steps, which can't be removed.
- **Link** makes two stones into pistons of the first free color. The first keeps its height, and the second becomes 7 minus that. A ninth pair is refused. Unlinking, or removing one of a pair, leaves stones with their heights and arrows.
- **Stairs** lays a flight from the chosen step, which keeps its height and stays chosen. It runs the way that step points, or else right, and straight past any other arrow. Each spot is set one level lower than the one before, until height 1 or the edge. A gap becomes a plain stone, and a step keeps all but its height. Stairs is refused on a gap, on a step at 1, when the next spot is over the edge, and when a pair wouldn't add up to 7.
- **Undo** takes back each edit since the page was loaded, including another tab's. A flight of stairs is one edit, and so is "Edit a copy". An edit that changes nothing leaves nothing to undo.
- **The verdict** says that the flag isn't higher than the spring, or that 7 nudges can't reach it, or else the fewest nudges that win and how many sequences of that many do. The field's allowance is that fewest number, or 7. The verdict adds whether the allowance can set off an endless walk.
- **Try it** plays a draft whose flag is higher than its spring, with its allowance and for no medals. Its address is `?workshop=try`, which opens the workshop if the draft can't be tried. A trial keeps the field that it began with, and has "Back to the workshop" in place of "Edit a copy" and "Next puzzle". If it has no hint to give, Hint says "The flag can't be reached in 7 nudges."
- **Share** gives a link to a draft that can be won, even if the browser won't copy it. The link is shown until the draft changes or the workshop is left. It's under the tools in a large window, and otherwise under the picture, which shrinks.
- **A shared link** holds the whole field in at most 100 letters, digits and hyphens, and the same field always gives the same link. It opens as "A Handmade Field", with its allowance and medals of its own, and the next puzzle is a wild one. It's a bad link if it's cut short, has one character changed, or holds a field that couldn't have been shared.
- **Edit a copy** makes the open puzzle the draft. It first asks "Replace your draft?", unless the draft is One Good Push or is already that field. Only "Replace it" then replaces the draft, and it's never where "Edit a copy" was. "Keep my draft" has the focus, and it and Escape leave the game as it was. Back and Forward keep the draft too, and a walk goes on behind the question.

## Known limits

- There's no Redo. A second press on "Back to the workshop", after a trial is won, can land on Undo or Remove.
- Undo during a half-made link also takes back the edit before it. To give up only the link, press Escape, or click or tap the picture off the base.
- A browser that's killed within seconds of a save can lose that medal, or that edit.
- A shared link with two characters swapped can open another field, with no warning.
- The canvas is painted in every frame, even at rest, so an open page keeps the processor busy.
- A verdict usually takes about 10 ms. The slowest that a search has found takes 230 to 240 ms in Chromium, and a hint in its trial takes as long. That draft's code is `k45pq1i5l8fskpejq6ai8h491s7cc4010203201004000505000004000300apg`.
- The spring may cover part of the arrow under it, and a nudge button part of the flag.
- The page has only been tried in Chromium. Letter keys need a Latin layout, and the smallest phones scroll.

## What's proved

The proofs say that an answer is right when one is given, and don't rule out a crash.

**Every walk moves as the six rules say,** in any field, and every flag begins higher than its spring. A walk always stops, and it's called endless exactly when a board has come back. Such a walk really would have gone on for ever, and its lap is the shortest way back.

**A game takes exactly the nudges that the rules allow,** and never more than it has. It's won exactly when a walk has ended at the flag, and Undo takes back just the last nudge. A hint's nudge can still win, and undoes no more than it has to. There's a hint unless the game is won or never could be. A puzzle is marked as hiding an endless walk exactly when its nudges can set one off.

**Each edit of a draft is refused exactly when the rules above say,** and otherwise changes what they say and nothing else. So a draft always fits the grid, keeps its pairs, and has its spring and flag on two steps. The verdict has the right allowance and count of ways, and is right about an endless walk.

**A draft's code reads back as the same draft.** The same draft always has the same code, a code with one character changed is refused, and a link keeps to its length and its characters. If a shared link opens, it's the field that was built, and it can be won with its nudges and no fewer.

**A few things are proved of the page's state,** on Stet's model of a page, which is experimental:

- An allowed nudge is spent and its walk begins, unless it comes during a walk. No other nudge changes the game, and nor does a hint, Skip or the passing of time.
- Undo takes back the last nudge, and Start over and opening a puzzle begin a fresh game. Each stops any walk or celebration.
- The board that's kept for reading out doesn't change until a walk is finished or skipped. A celebration begins then, just if the walk ended at the flag or as endless.
- The page asks to save a medal only when the open puzzle's game has earned it, and never in a trial.
- It asks to save the draft only from a tool, Undo or "Edit a copy". A copy replaces the draft only after a yes, unless the draft is One Good Push or is already that field.

That a daily or wild field can be won is checked on every call, since the generator runs the solver on each one before it hands it out.

## What's only tested

Everything else is only tested. That includes the way from a key, a click or a tap to the proved code, and all that's drawn, said, sounded or saved.

- **The puzzles.** Tests show that each of the eighteen can be won with no nudge to spare, and that its tip is true.
- **Links.** That a link opens at all is only tested, and so is which field a wild or daily one opens.
- **What's kept.** It's only tested that you end up with just the medals that you earned, that playing never changes the draft, and that the workshop's Undo and two tabs work as above.
- **The picture and the layout.** Tests record whole frames, and look at what's on top and what a press there picks. Others read pixels and the places of buttons in Chromium, on screens of many sizes. The shapes of the digits were only checked by eye.
- **The sound.** Tests hear which notes are asked for, and when. Nobody has listened to the real thing.

## The code

    stet prove          # proves the claims
    stet test           # runs the tests, some of them in Chromium, which takes several minutes
    stet release        # writes the site to site/dist

| In site/src | What it has |
|-|-|
| rules/ | The field, the walk, the game, the solver and the puzzles, with their claims. It has no vars or views |
| rules/draft.stet | The draft, whose edits are in its parts, edits.stet and stairs.stet. Beside it are bench_grid.stet, verdict.stet and code.stet |
| scene/ | The drawing. play_scene.stet and bench_scene.stet each make a frame around pieces.stet, through the port in canvas.stet, so that tests can record it |
| easel.stet | The painting of either scene on a real canvas |
| play.stet, journey.stet, progress.stet | The game in progress, which puzzle is open, and the medals |
| toy.stet, panel.stet | The game's screen |
| workshop.stet, sharing.stet, bench.stet | The draft and its Undo, its link, and the workshop's screen |
| app.stet and the rest | The page, its dialogs, its words, its keys and its sound |

The tests of x.stet are in x.tests, and trial.tests and copying.tests cover "Try it" and "Edit a copy". A test names a spot by `at(row, column)`, counted from 1, and a puzzle by its id. Those helpers are in rules/samples.tests. helpers.tests drives a page, builder.tests drives the workshop, and scene/frame.tests reads a frame back. Spec functions and the tests' slow models repeat the code on purpose, so never merge one with what it checks.

Progress is saved under each puzzle's title, and a generated field depends on every detail of rules/generator.stet. So renaming a puzzle loses its medals, and changing the generator changes what old links open. rules/catalog.tests fails on either. A saved draft and a shared link both depend on rules/code.stet, and so on the order of the colors and the directions, which rules/code.tests pins.

The page uses Stet's look, icons, dialogs, tooltips and shortcuts, and extra/undo for the draft. It leaves that out of play, since a game is already a list of its walks. It leaves out toasts, since the messages belong beside the nudges or the tools, where they stay until the next move.
