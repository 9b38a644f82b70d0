# Reviews

## 2027-01-09, of 736c42b

Three bugs were found, and none is in the search, the eggs' colors or which nudges are offered. All
were seen in the built site, in headless Chromium. Rows and columns count from 1.

### 1. A second tab that nobody touches can wipe out a cut, and its tray's Undo

- **Input.** With nothing saved, open the page in two windows that are both in view, and leave the
  second alone. In the first, drag from row 3, column 2 to row 3, column 1, which gives the winning
  `AABB-A.BB-CCCC`. About 255 ms later, as its search ends, tap row 1, column 1.
- **Right answer.** The cut is `.ABB-D.BB-CCCC`, and Undo has two steps. README.md says that cuts are
  kept, and that a history is emptied by a reload or when another tab changes that tray's cut. Nobody
  cut anything in the second tab.
- **What it did.** The board went back to `AABB-A.BB-CCCC` with no message, and Undo was disabled.
  The tap was still gone after a reload.
- **How often.** It's rare, since the tap has to fall within a few milliseconds. It happened in 5 of
  190 tries that were aimed near that moment, and in none of 80 with one window. It also happened in
  1 of 87 tries on the Flat, with a tap about 650 ms after "Cut from this layout" on a winning set.

### 2. On a phone that's held sideways, the board and an offer don't fit together

- **Input.** In a window of 667 × 375, on the opening Dozen, scroll until "Nudge me" is in sight, and
  press it.
- **Right answer.** The board and the offer are both on the screen. README.md says "on a phone it
  fits on the screen together with the offer", and the ticket asks for that too.
- **What it did.** The two take 417 pixels, so no scrolling shows both. The top 60 pixels of the
  board were off the screen, and with them the letter on the offer's mark. They don't fit at
  568 × 320, 740 × 360 or 844 × 390 either, on the Dozen or the Flat. They do at 915 × 412, and on
  each upright phone that was tried.

### 3. After a quick stroke covers the kept lid, "Keep" names a part of another lid

- **Input.** On the Fifteen with `BBBBC-BAAAC-BB.CC`, keep A. Drag along row 2 from column 1 to
  column 5, quickly enough that the pointer is seen only in columns 1, 3 and 5.
- **Right answer.** "Keep" shows "No lid". README.md says "a stroke that covers all of the kept lid
  ends the choice at once", and the same stroke does that if it's made slowly.
- **What it did.** The cut is `BBBBA-BBBBB-BB.CC` either way, but "Keep" still showed A, which is now
  a scrap that was cut off C.

### For the owner to decide

README.md names each of these, so none is counted as a bug.

- **Should a stroke that's taken back end the choice of lid?** On the opening Dozen, keep C, drag
  along row 3 from column 1 to column 4, and press Escape. The cut is as it was, but "Keep" shows
  "No lid", so the next nudge may reshape a lid that's already been cut out of card.
- **Does the five-second limit hold for phones?** None has been timed. The slowest looks that a
  search for them could find, such as `AAAAEE-DDAACE-DCCCCE-DD.BBE-DBBBBE`, take 2.1 seconds here,
  where README.md's hardest takes 1.7. A device that's 2.5 times slower would miss the limit.

### What else was tried, with no fault found

- 1,176 random steps from 147 random cuts on all six trays, against a separate solver: strokes, Undo,
  "Keep", "Do it", "Cut from this layout" and reloads. The colors, the packings, and the words and
  order of 1,522 offers from 536 looks all agreed.
- Double clicks on "Nudge me" and "Do it", fifteen Stops in a row, and "Keep" after a reload and
  after Back.
- Leaving a win before its search ends, getting a best back after Clear and a reload, and killing
  the browser three seconds after cuts on two trays.
- Fourteen odd or damaged links, the day's egg in four time zones, and "Show me how" on each of the
  Flat's 30 days.
- Twelve sizes of window, none of which scrolled sideways.

No other browser, real phone, screen reader or paper was tried.
