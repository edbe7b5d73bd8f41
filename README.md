# The Spring That Keeps Descending

A puzzle toy on a 2D canvas. Nudge a coiled spring, and it walks end over end down a field of linked pistons, which it reshapes as it goes. With only a few nudges, it has to reach a flag that began above it.

There are eighteen puzzles, five of which hide an endless walk. There's also a daily field, and as many wild ones as you like, each with a link to share.

Nudge with the arrow keys or the buttons, or click a step next to the spring. Point at a piston, or tap it, to see its partner. Z undoes, H gives a hint, and ? lists the other keys. Progress is kept in the browser.

    stet run --watch    # serves it at http://127.0.0.1:8080
    stet prove          # proves the claims
    stet test           # runs the tests, some of them in Chromium
    stet release        # writes the site to site/dist

It's written in Stet, whose pages are experimental. It has only been tried in Chromium.

## The rules

1. The spring only steps onto a step that's exactly one level lower than its own, and walks on for as long as there's one ahead. A nudge is no exception. One that can't be taken costs nothing.
2. Landing on a piston pushes it down a level and lifts its partner. Heights run from 1 to 6, and every pair always adds up to 7.
3. **A piston at 1 can't sink, so it rebounds to 6** with the spring on top, and its partner drops to 1.
4. Gray stones never move. A pointed step turns a spring that lands on it.
5. The flag begins higher than the spring, and landing on it ends the walk.
6. A walk that comes back to an identical board is stopped as endless, and celebrated. The board is every height, with the spring's place and heading. Play can go on from there.

Rules 3 and 4 aren't in SPEC.md. If a landing could only ever lower the spring, it could never reach a higher flag or repeat a board. The spec doesn't say what happens at the bottom of a piston's travel, so that's where the way up is. The pointed steps let a single walk close a loop.

## What's proved

These hold for every field, in calls that return.

- Every piston has just one partner, and their heights add up to 7.
- A landing moves that piston and its partner as rules 2 and 3 say, and nothing else.
- The spring takes a step exactly when the one ahead is one level lower. It never gains height except by a rebound.
- Every walk is stopped: at the flag, at the first board that comes back, or where there's no step to take. It's called endless exactly when a board has come back, and equal boards lead to equal boards, so it really would have gone on for ever.
- Every puzzle's flag begins higher than its spring.
- A game never uses more than its nudges, or spends one without moving. It accepts every nudge that the rules allow, and Undo takes back just the last one.
- The solver finds a nudge that can still win whenever there is one, and never offers one that can't. The generator runs it on every field, and hands out only those that can be won.

## What's only tested

- Each of the eighteen puzzles can be won, and not with fewer nudges. The same goes for a hundred generated ones. That a seed gives a puzzle at all is tested, and not proved.
- How far a hint says to undo, which puzzles are marked ∞, and reading fields from their notation.
- The animation, in which each pair adds up to 7 in every frame. Pixels are read back for the pistons' heights, the spring, the flag's ring and the celebration. The digits and arrows on the canvas were only checked by eye.
- The page's words, keys, clicks, taps, links, saved progress and fit on a phone.

The moment of each sound is tested, but nobody has listened to them.

## The code

| In site/src | What it has |
|-|-|
| rules/ | The field, the walk, the game, the solver and the puzzles, with their claims. It has no vars or views |
| scene/ | The camera, the animation and the canvas drawing |
| play.stet, journey.stet, progress.stet | The game in progress, which puzzle is open, and what's saved |
| app.stet and the rest | The views, the words, the keys and the sound |

Progress is saved under each puzzle's title, and a generated field depends on every detail of rules/generator.stet. So renaming a puzzle loses its medals, and changing the generator changes what old links open.

The page uses Stet's look, icons, dialogs, tooltips and shortcuts. It leaves out extra/undo, since a game is already a list of its walks, and toasts, since the messages belong beside the nudges, where they stay until the next move.
