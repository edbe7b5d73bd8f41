# Reviews

## 2027-01-09, second review, at d5d3bc6

This one looked where the review below didn't. It found two small bugs, both in the layout on a small phone, and none in the rules, the generator, the links or what's saved. The code hasn't changed since that review, so its bug and its questions still stand.

### Bugs

| Input | The right answer | What it did |
|-|-|-|
| 1. By touch at 360 by 640, open `?workshop` with nothing saved. Choose (2, 2), and press Spring and Point right. Then press − (Lower) twice, a second apart, 5 pixels below its middle | Both presses are refused, since the piston is at 1. README.md says that a refused edit changes nothing | The first is refused, and **the tools jump 21 pixels** as the message goes from three lines to one. The second lands on "Point up", so **the piston's arrow turns**, and that's saved |
| 2. By touch at 375 by 667 or 360 by 640, press Puzzles | Close is at the top right, as it is at 390 wide and in How to play | Close is at the left, on a line of its own under the title. It still works |

The first is like the bug below, but **it needs no Share**, so mending only that case would leave it. It was also seen at 375 by 553 and 320 by 568. The tools move 11 pixels at 1280 by 800, where no press went astray. Undo takes the edit back.

### For the owner to decide

Each of these was seen, and I count none as a bug.

1. **On a phone, a dialog's Close lies right over "Edit a copy".** That makes the first question below more pressing, since a player needn't mean to copy anything. Build a draft, and open `?puzzle=hairpin` at 390 by 844. Open How to play, and tap Close twice, 0.7 seconds apart. The workshop opens, with Hairpin saved over the draft. Undo brings it back, but after Back and a reload it's gone for good. A quick double tap does no harm.
2. **Undo during a half-made link takes back the edit before it.** Lay stairs from a 6 at (4, 1), press Link, think better of it, and press Undo. The link is given up, but the stairs go too, and there's no Redo. The only way out that How to play gives is Escape, which a phone doesn't have.
3. **A trial's hint says more than is known.** It says "The flag can't be reached in this field.", where the verdict rightly adds "in 7 nudges". To see it, set `spring-draft` in the browser's storage to `"0032a000q26000j5h00081f00055o00006200017300037500054200061408rm"`, with the quotes, and press T and H in the workshop. Eight nudges would win that field: down, right, up, right, down, down, left, down.
4. **A browser that's killed loses the last few seconds.** A flag and a flight of stairs were both lost when Chromium was killed a second later, and both kept after ten. README.md says that a medal is kept whatever happens during its walk.
5. **The canvas is painted in every frame, even when nothing moves.** With reduced motion, The Last Stair at rest kept the page's thread busy 43% of the time. That was with no graphics card, and its cost to a phone's battery wasn't measured.

### What was tried

The first was run natively, in a scratch copy, and the rest on the built site, in Chromium.

- All 100,000 fields that "A wild field" can pick. Each opens, takes 3 to 5 nudges, and is the same puzzle after it's copied and shared. Every daily field from 2027 to the end of 2099 opens too. None of the first 12,000 wild fields hides an endless walk.
- 26 random handmade links against a separate model, one of them with an endless walk. The allowance, the board, the counts of steps and the saved medals all agreed, over 109 nudges, of which 22 were watched to the end.
- 2,100 random keys, clicks, taps, resizes, reloads, Backs and Forwards. Nothing panicked, the screen matched the address, no flag was lost, and playing never changed the draft.
- Keys after the focused button is disabled or removed, inside dialogs, with Ctrl, Alt or Meta, and with no pause across a change of screen. A win behind a dialog, and a tap outside one.
- Storage that's denied or damaged, Share over plain HTTP and from other paths, and taps on a scrolled page and at odd pixel densities.
- The real sound, after a key and after a tap. All of a winning walk's notes began, and the output was neither silent nor clipped. Still nobody has listened to it.
- 260 changes of screen in a few seconds, which leaked no memory or painting. At that pace, which no player could reach, the address stopped following the screen.

## 2027-01-09, at c1c3cf1

One small bug was found, in the workshop's screen. None was found in the rules, the verdict, the links or what's saved. A spot is (row, column), counted from 1.

### Bug: the tools jump when Share's link comes or goes, so a second press makes another edit

Both cases begin at `?workshop` with nothing saved. Press twice in the same place, about a second apart.

| Input | The right answer | What it did |
|-|-|-|
| Choose (4, 1), and press 2, Point right and Share. Then press + (Raise) twice | The stone is at 4 and still points right, as it is without the Share. Raise only changes a height | The stone is at 3, and **its arrow is gone**. The second press landed on "No arrow" |
| Choose (4, 1) and press 2. Then press Share twice. With a mouse, press a little above the button's middle | The same link, and the same draft. README.md says that only an edit, Undo or "Edit a copy" changes it | **The spring moves from (2, 1) to (4, 1)**, and the link goes away. The second press landed on "Spring" |

Both were seen with a mouse at 1280 by 800, where the buttons move 29 pixels, and by touch at 375 by 667, where they move 53. They also move at 1920 by 1080 and at 740 by 360, but not at 390 by 844. The unwanted edit is saved, and Undo takes it back. In a quick double click the second press is lost instead, so Raise gives 3 and keeps the arrow.

### For the owner to decide

Each of these was seen, and none breaks a written rule.

1. **"Edit a copy" can lose a draft for good, without asking.** Build something. Later, open `?puzzle=hairpin`, press "Edit a copy" and reload. The old draft is gone, since Undo only goes back to when the page was loaded. A draft that can't be won yet has no link to keep it by.
2. **There's no Redo, and a stray press can be an Undo.** Lay stairs from a 6 at (4, 1), try the draft, win it, and press "Back to the workshop" twice, a second apart. At 1280 by 800 the second press lands on Undo, and the flight has to be laid again. On a phone it lands on Remove. A quick double click does no harm.
3. **Stairs has a refusal that the ticket doesn't list.** In the first draft, point (1, 2) down and press Stairs. This is README.md's open question, and it behaves as described there.
4. **A link with two characters swapped can open another field, with no warning.** Only a cut or one changed character is promised to be caught. `?puzzle=handmade-0624602153150000006000000000000164300164300000000000000000006bo` has a stone at (4, 1). With the lone 6 and the 0 after it swapped, it opens with that stone at (4, 2).
5. **A verdict can take longer than the 100 ms in README.md.** The slowest draft that a search found takes about 240 ms after each edit, and as long for a hint in its trial. To see it, set `spring-draft` in the browser's storage to `"k45pq1i5l8fskpejq6ai8h491s7cc4010203201004000505000004000300apg"`, with the quotes. Nobody is likely to build one by chance.

### What was tried

All of it was on the built site, in Chromium.

- The page against a separate model of the rules, on the eighteen puzzles and 60 wild fields. There were 1,950 random presses of tools and Undo, with the verdict after each. They laid 112 flights of stairs. There were also 469 nudges with hints and Undo among them, trials, reloads and 5 shared links. Nothing differed.
- 26 odd addresses, such as huge seeds, far dates, broken escapes and codes with other alphabets, and today's field in three time zones.
- Two tabs, a frozen tab, Back to a cached page after edits elsewhere, and full storage. No edit was overwritten, and a failed save says so.
- Pressing buttons twice, by mouse and by touch, at six sizes of screen. Caps Lock, digits typed with Shift, reduced motion, and a field that's one column wide.
- Searches for the slowest verdict and the longest walk, which found one of 42 steps.
- Three slips, planted in a scratch copy, which `stet prove` let through: an endless walk saves Hairpin's flag, no shared link opens, and choosing a spot wipes the saved draft. The program has none of them, but README.md read as though the proofs ruled them out.
