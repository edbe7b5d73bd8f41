# Reviews

## 2027-01-09, at c1c3cf1

One small bug was found, in the workshop's screen. None was found in the rules, the verdict, the links or what's saved. A spot is (row, column), counted from 1.

### Bug: the tools jump when Share's link comes or goes, so a second press makes another edit

Both cases begin at `?workshop` with nothing saved. Press twice in the same place, about a second apart.

| Input | The right answer | What it did |
|-|-|-|
| Choose (4, 1), and press 2, Point right and Share. Then press + (Raise) twice | The stone is at 4 and still points right, as it is without the Share. Raise only changes a height | The stone is at 3, and **its arrow is gone**. The second press landed on "No arrow" |
| Choose (4, 1) and press 2. Then press Share twice. With a mouse, press a little above the button's middle | The same link, and the same draft. README.md says that only an edit, Undo or "Edit a copy" changes it | **The spring moves from (2, 1) to (4, 1)**, and the link goes away. The second press landed on "Spring" |

Both were seen with a mouse at 1280 by 800, where the buttons move 29 pixels, and by touch at 375 by 667, where they move 53. They also move at 1920 by 1080 and at 740 by 360, but not at 390 by 844. The unwanted edit is saved, and Undo takes it back. In a quick double click the second press is lost instead, so Raise gives 3 and keeps the arrow.

### For the owner to decide

Each of these was seen, and none breaks a written rule.

1. **"Edit a copy" can lose a draft for good, without asking.** Build something. Later, open `?puzzle=hairpin`, press "Edit a copy" and reload. The old draft is gone, since Undo only goes back to when the page was loaded. A draft that can't be won yet has no link to keep it by.
2. **There's no Redo, and a stray press can be an Undo.** Lay stairs from a 6 at (4, 1), try the draft, win it, and press "Back to the workshop" twice, a second apart. At 1280 by 800 the second press lands on Undo, and the flight has to be laid again. On a phone it lands on Remove. A quick double click does no harm.
3. **Stairs has a refusal that the ticket doesn't list.** In the first draft, point (1, 2) down and press Stairs. This is README.md's open question, and it behaves as described there.
4. **A link with two characters swapped can open another field, with no warning.** Only a cut or one changed character is promised to be caught. `?puzzle=handmade-0624602153150000006000000000000164300164300000000000000000006bo` has a stone at (4, 1). With the lone 6 and the 0 after it swapped, it opens with that stone at (4, 2).
5. **A verdict can take longer than the 100 ms in README.md.** The slowest draft that a search found takes about 240 ms after each edit, and as long for a hint in its trial. To see it, set `spring-draft` in the browser's storage to `"k45pq1i5l8fskpejq6ai8h491s7cc4010203201004000505000004000300apg"`, with the quotes. Nobody is likely to build one by chance.

### What was tried

All of it was on the built site, in Chromium.

- The page against a separate model of the rules, on the eighteen puzzles and 60 wild fields. There were 1,950 random presses of tools and Undo, with the verdict after each. They laid 112 flights of stairs. There were also 469 nudges with hints and Undo among them, trials, reloads and 5 shared links. Nothing differed.
- 26 odd addresses, such as huge seeds, far dates, broken escapes and codes with other alphabets, and today's field in three time zones.
- Two tabs, a frozen tab, Back to a cached page after edits elsewhere, and full storage. No edit was overwritten, and a failed save says so.
- Pressing buttons twice, by mouse and by touch, at six sizes of screen. Caps Lock, digits typed with Shift, reduced motion, and a field that's one column wide.
- Searches for the slowest verdict and the longest walk, which found one of 42 steps.
- Three slips, planted in a scratch copy, which `stet prove` let through: an endless walk saves Hairpin's flag, no shared link opens, and choosing a spot wipes the saved draft. The program has none of them, but README.md read as though the proofs ruled them out.
