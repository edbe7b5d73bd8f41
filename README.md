# The Spring That Keeps Descending

A puzzle toy on a 2D canvas. Nudge a coiled spring, and it walks end over end down a field of linked pistons, which it reshapes as it goes. With only a few nudges, it has to reach a flag that began above it.

There are eighteen puzzles, five of which hide an endless walk. There's also a daily field, and as many wild ones as you like, each with a link to share. In the workshop, you can build a field of your own, learn whether it works, and send it to a friend.

Nudge with the arrow keys or the buttons, or click a step next to the spring. Point at a piston, or tap it, to see its partner. Z undoes, H gives a hint, and ? lists the other keys. Progress is kept in the browser.

    stet run --watch    # serves it at http://127.0.0.1:8080
    stet prove          # proves the claims
    stet test           # runs the tests, some of them in Chromium
    stet release        # writes the site to site/dist

It's written in Stet, whose pages are experimental. It has only been tried in Chromium. Letter keys need a Latin layout, and the smallest phones scroll.

## The rules

1. The spring only steps onto a step that's exactly one level lower than its own, and walks on for as long as there's one ahead. A nudge is no exception. One that can't be taken costs nothing.
2. Landing on a piston pushes it down a level and lifts its partner. Heights run from 1 to 6, and every pair always adds up to 7.
3. **A piston at 1 can't sink, so it rebounds to 6** with the spring on top, and its partner drops to 1.
4. Gray stones never move. A pointed step turns a spring that lands on it.
5. The flag begins higher than the spring, and landing on it ends the walk.
6. A walk that comes back to an identical board is stopped as endless, and celebrated. The board is every height, with the spring's place and heading. Play can go on from there.

Rules 3 and 4 aren't in SPEC.md. If a landing could only ever lower the spring, it could never reach a higher flag or repeat a board. The spec doesn't say what happens at the bottom of a piston's travel, so that's where the way up is. The pointed steps let a single walk close a loop.

## How the page behaves

- A tap on a step that the spring can reach nudges at once. Undo is free.
- The spring may cover part of the arrow under it, and a nudge button part of the flag.
- A reload starts the puzzle over, since a game is only a few nudges. Only medals, the workshop's draft and the sound's switch are kept.
- A medal is earned and saved at the nudge whose walk ends at the flag, or as endless, in any puzzle but a trial of the draft. It's kept however that walk is left.
- While a walk is being shown, its puzzle's medals look as they did before the nudge, beside the title and in the list of puzzles and its count. The celebration comes at the walk's end, and not at all for a walk that was left.
- During a walk, the picture's description gives the board as it was before that nudge. It gives the new board when the walk ends or is skipped.
- An endless walk is reported by its lap, which is the count of steps between the two identical boards. The total after a win counts every step taken.
- An address with no puzzle in it, or an empty one, opens the first puzzle that's left. So reloading that address after a winning nudge opens the next one.
- A link that leads to no puzzle opens the first that's left too, and says so. Like any message, that stays until a nudge, a hint, Start over or another puzzle replaces it. Z leaves it there, when there's no nudge to take back.

## The workshop

- There's one draft, on 5 rows and 6 columns, and it's kept in the browser. The first is a copy of One Good Push. Only an edit, Undo or "Edit a copy" changes it, and playing never does.
- You choose a spot, by a click, a tap or the arrow keys, and then a tool. Add makes a stone at 3, and a height that's pressed on a gap makes a stone at that height.
- A stone can be added, and a step removed, given a height from 1 to 6, or given an arrow. Nothing rebounds here, and a piston's partner moves with it.
- Linking two stones makes them pistons of the first free color. The first keeps its height, and the second becomes 7 minus that. A ninth pair is refused. Unlinking, or removing one of a pair, leaves stones with their heights and arrows.
- Stairs lays a flight from the chosen step, which keeps its height and stays chosen. It runs the way that step points, or right if it has no arrow, and straight past any other arrow. Each spot is set one level lower than the one before, until height 1 or the edge.
- In a flight, a gap becomes a stone with no arrow. A step keeps its arrow, its color, and the spring or the flag, and a piston's partner moves with it. The whole flight is one edit.
- Stairs is refused on a gap, on a step at 1, and on a step whose next spot is over the edge. A flight that would put a pair at heights that don't add up to 7 is refused whole.
- The spring and the flag stand on two different steps, which can't be removed. A refused edit says why, and changes nothing.
- "Edit a copy" first asks "Replace your draft?", unless the draft is One Good Push or is already the open field. Only "Replace it" replaces the draft, and it's never where "Edit a copy" was.
- "Keep my draft" has the focus. It and Escape leave the game as it was, and a walk goes on behind the question as it does behind any dialog. The browser's Back and Forward keep the draft too, and go where they always do.
- Undo takes back each edit since the page was loaded, including "Edit a copy".
- The verdict says that the flag isn't higher than the spring, or that 7 nudges can't reach it, or else the fewest nudges that win and how many sequences of that many do. The field's allowance is that fewest number, or 7. The verdict adds whether the allowance can set off an endless walk.
- "Try it" plays a draft whose flag is higher than its spring, with its allowance, for no medals. Where a trial has no hint to give, Hint says "The flag can't be reached in 7 nudges."
- "Share" gives a link to a draft that can be won. It holds the whole field, in at most 100 letters, digits and hyphens, and the same field always gives the same link. It opens as "A Handmade Field", with its allowance and medals of its own.
- A link that's cut short, has one character changed, or holds a field that couldn't have been shared, is a bad link.
- An edit that would change nothing, such as stairs that are already in place or a copy of the field that's already the draft, leaves nothing to undo.
- Two tabs show the same draft. An edit in one is a step in the other's Undo too. A trial keeps the field that it began with.
- The workshop is at `?workshop`, and a trial at `?workshop=try`, which opens the workshop if the draft can't be tried. W goes to the workshop from any puzzle.
- A trial has "Back to the workshop" in place of "Edit a copy" and "Next puzzle". After a handmade field, the next puzzle is a wild one.
- A shared link stays on show until the draft changes or the workshop is left. It's shown even if the browser won't copy it.
- No message, verdict or link moves the workshop's buttons, at any size. The link is under the tools in a large window, and otherwise under the picture, which shrinks to make room.
- A saved draft that can't be read gives way to the first one.

## Known limits

- There's no Redo.
- Undo during a half-made link gives up the link, and also takes back the edit before it.
- A second press on "Back to the workshop", after a trial is won, can land on Undo or Remove.
- A browser that's killed within seconds of a save can lose that medal, or that edit.
- A handmade link with two characters swapped can open another field, with no warning.
- The canvas is painted in every frame, even at rest, so an open page keeps the processor busy.

## What's proved

The proofs cover the rules, and a few changes to the page's state. The way from a key or a click to those is only tested, and so is all that's drawn, said, sounded or saved. The proofs say that an answer is right when one is given, and don't rule out a crash.

### In every field

- Every piston has just one partner, and their heights add up to 7.
- A landing moves that piston and its partner as rules 2 and 3 say, and nothing else.
- The spring can take a step exactly when the one ahead is one level lower. It never gains height except by a rebound.
- Every walk is stopped: at the flag, at the first board that comes back, or where there's no step to take. It's called endless exactly when a board has come back, and such a walk really would have gone on for ever.
- An endless walk's lap is the fewest steps after which its last board would come back.
- Every puzzle's flag begins higher than its spring.
- A game never uses more than its nudges, or spends one without moving. It offers and accepts exactly the nudges that the rules allow, and Undo takes back just the last one.
- A game is won exactly when a walk has ended at the flag, and no nudge follows that.
- The solver finds a nudge that can still win whenever there is one, and never offers one that can't.
- A hint's nudge can still win, and it undoes no more nudges than it has to. There's a hint unless the game is won or never could be.
- A puzzle is marked as hiding an endless walk exactly when its nudges can set one off.

### In every draft

- The draft fits in 5 rows and 6 columns, its pistons make pairs that add up to 7, and its spring and flag are on two different steps.
- Each edit is refused exactly when the workshop's rules say, and otherwise changes what they say and nothing else. The reason that's given, and the workshop's Undo, are only tested.
- Once stairs are laid, their first step is as it was, and each of the others is exactly one level lower than the one before it, whichever pistons they cross.
- The verdict has the right allowance and the right count of ways. It reports an endless walk exactly when the allowance can set one off.
- A draft is saved and shared as a short code, which reads back as the same draft. The same draft always has the same code, and a code with one character changed is refused.
- A shared link has at most 100 letters, digits and hyphens after `?puzzle=`.
- If a shared link opens, it's exactly the field that was built, and it can be won with its nudges and not with fewer. That it does open, with the allowance that the workshop gave, is only tested.

### On the page

These rest on Stet's model of a page, which is experimental.

- A nudge that the rules allow is spent, and its walk begins to play. That it plays to the end is only tested. Any other nudge changes nothing in the game, and nor does one that comes during a walk.
- Undo takes back the last nudge. Start over and opening a puzzle begin a fresh game. Each of those stops any walk or celebration.
- A hint, Skip and the passing of time never change the game.
- From a nudge until its walk is finished or skipped, the board that's kept for reading out stays as it was, and then it's the game's. That the picture's description gives that board is only tested.
- When a walk is finished or skipped, a celebration begins if it ended at the flag or as endless, and not otherwise.
- The page asks to save a medal only when the game has earned it, only for the open puzzle, and never in a trial. That you end up with just the medals that you earned is only tested.
- The page asks to save the draft only from a tool, Undo or "Edit a copy". That nothing else changes the draft, and that playing never does, is only tested.
- A copy replaces the draft only after a yes to a question, unless the draft is One Good Push or is already that field. The question's words, its focus and where its buttons are, and that it isn't asked needlessly, are only tested.

## What's checked as it runs

The generator runs the solver on every field that it grows, and hands out only one that can be won. So a daily or wild link never opens a field that can't be. That a link opens a field at all is only tested.

## What's only tested

- Each of the eighteen puzzles can be won, and not with fewer nudges. The same goes for a hundred generated ones.
- What each tip says of its puzzle, for every way to win it.
- What links open: 500 wild fields, every daily field of 2027 and 2028, and the ids of the eighteen puzzles. Three links are also opened in Chromium, to see that the page grows the same fields.
- That a damaged link opens the puzzle that it still names, or says that it couldn't, for written, wild and daily links that are damaged at random.
- That a handmade link is bad after every cut and every change of one character, in its first word too, for one link. One link and two codes are pinned.
- That the message for an endless walk gives its lap, for every one in the eighteen puzzles.
- The verdict against playing out every game, for puzzles that are edited at random, and wherever the eighteen puzzles' flags are put.
- The workshop's tools, each by mouse, by touch and by keys, and its Undo, saving, trials and sharing, with two tabs as well.
- That the workshop's buttons stay put and its words overlap nothing, on sixteen sizes of screen, for its longest words and for keys that are pressed at random. On the same screens, that "Replace it" isn't where "Edit a copy" was, and that a dialog's Close is at its top right.
- That a trial's hint rules the flag out just when the verdict does, for puzzles that are edited at random.
- That a flight of stairs is one edit, which is saved, judged and shared, and that stairs which are already in place leave nothing to undo.
- What the workshop's canvas shows, and that each spot can be picked, even a gap among the tallest steps.
- What the canvas shows in play. Tests record whole frames, and look at what's on top: each step's number, color and arrow, the spring and its number, the flag and the nudge buttons. They do that along every puzzle's solution, on wild fields, and for a low step among the tallest ones. They let the spring hide the arrow that it stands on, and a nudge button cover part of the flag. A few frames are read for the lit pair, the pipes, a step in motion and the celebrations.
- That pointing picks the step that's seen there, with the spring or the flag on it, all over a frame of each puzzle. A nudge button also takes a press that's just beside it.
- That a real canvas shows those frames, by some of its pixels in Chromium. Its digits are compared with each other, and their shapes were only checked by eye.
- The animation, in which each pair adds up to 7 in every frame.
- That the game is of the open puzzle, that the walk on show is its latest, and that every medal which it has earned is already saved, unless it's a trial. That's checked after each event of every page test.
- That the picture's description waits for each walk, along every puzzle's solution.
- That a new medal is hidden during its walk, and kept after each way of leaving it, in a written, a wild and a daily puzzle.
- The page's words, keys, clicks, taps, links, saved progress and fit on a phone, and reading fields from their notation.

A verdict usually takes about 10 ms. The slowest draft that a search has found takes 230 to 240 ms in Chromium. Those times were measured by hand.

The moment of each sound is tested, as are one walk's notes, that a walk which was left isn't cheered, and that no note begins while the sound is off. Those tests stop at the port in speaker.stet, and nobody has listened to the real thing.

## The code

| In site/src | What it has |
|-|-|
| rules/ | The field, the walk, the game, the solver, the puzzles, and the draft with its verdict and its code, with their claims. It has no vars or views |
| scene/ | The camera, the animation and the drawing, which goes through the port in canvas.stet so that tests can record it |
| play.stet, journey.stet, progress.stet | The game in progress, which puzzle is open, and what's saved |
| workshop.stet, sharing.stet, bench.stet | The draft and its Undo, its link, and the workshop's screen |
| app.stet and the rest | The views, the words, the keys and the sound |

Progress is saved under each puzzle's title, and a generated field depends on every detail of rules/generator.stet. So renaming a puzzle loses its medals, and changing the generator changes what old links open. rules/catalog.tests fails on either. A saved draft and a handmade link both depend on rules/code.stet, and so on the order of the colors and the directions, which rules/code.tests pins.

The page uses Stet's look, icons, dialogs, tooltips and shortcuts, and extra/undo for the draft. It leaves that out of play, since a game is already a list of its walks. It leaves out toasts, since the messages belong beside the nudges or the tools, where they stay until the next move.
