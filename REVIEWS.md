# Reviews

## 2027-01-09, of 736c42b

Three bugs were found, and none is in the search, the eggs' colors or which nudges are offered. All
were seen in the built site, in headless Chromium. Rows and columns count from 1.

### 1. A second tab that nobody touches can wipe out a cut, and its tray's Undo

- **Input.** With nothing saved, open the page in two windows that are both in view, and leave the
  second alone. In the first, drag from row 3, column 2 to row 3, column 1, which gives the winning
  `AABB-A.BB-CCCC`. About 255 ms later, as its search ends, tap row 1, column 1.
- **Right answer.** The cut is `.ABB-D.BB-CCCC`, and Undo has two steps. README.md says that cuts are
  kept, and that a history is emptied by a reload or when another tab changes that tray's cut. Nobody
  cut anything in the second tab.
- **What it did.** The board went back to `AABB-A.BB-CCCC` with no message, and Undo was disabled.
  The tap was still gone after a reload.
- **How often.** It's rare, since the tap has to fall within a few milliseconds. It happened in 5 of
  190 tries that were aimed near that moment, and in none of 80 with one window. It also happened in
  1 of 87 tries on the Flat, with a tap about 650 ms after "Cut from this layout" on a winning set.

### 2. On a phone that's held sideways, the board and an offer don't fit together

- **Input.** In a window of 667 × 375, on the opening Dozen, scroll until "Nudge me" is in sight, and
  press it.
- **Right answer.** The board and the offer are both on the screen. README.md says "on a phone it
  fits on the screen together with the offer", and the ticket asks for that too.
- **What it did.** The two take 417 pixels, so no scrolling shows both. The top 60 pixels of the
  board were off the screen, and with them the letter on the offer's mark. They don't fit at
  568 × 320, 740 × 360 or 844 × 390 either, on the Dozen or the Flat. They do at 915 × 412, and on
  each upright phone that was tried.

### 3. After a quick stroke covers the kept lid, "Keep" names a part of another lid

- **Input.** On the Fifteen with `BBBBC-BAAAC-BB.CC`, keep A. Drag along row 2 from column 1 to
  column 5, quickly enough that the pointer is seen only in columns 1, 3 and 5.
- **Right answer.** "Keep" shows "No lid". README.md says "a stroke that covers all of the kept lid
  ends the choice at once", and the same stroke does that if it's made slowly.
- **What it did.** The cut is `BBBBA-BBBBB-BB.CC` either way, but "Keep" still showed A, which is now
  a scrap that was cut off C.

### For the owner to decide

README.md names each of these, so none is counted as a bug.

- **Should a stroke that's taken back end the choice of lid?** On the opening Dozen, keep C, drag
  along row 3 from column 1 to column 4, and press Escape. The cut is as it was, but "Keep" shows
  "No lid", so the next nudge may reshape a lid that's already been cut out of card.
- **Does the five-second limit hold for phones?** None has been timed. The slowest looks that a
  search for them could find, such as `AAAAEE-DDAACE-DCCCCE-DD.BBE-DBBBBE`, take 2.1 seconds here,
  where README.md's hardest takes 1.7. A device that's 2.5 times slower would miss the limit.

### What else was tried, with no fault found

- 1,176 random steps from 147 random cuts on all six trays, against a separate solver: strokes, Undo,
  "Keep", "Do it", "Cut from this layout" and reloads. The colors, the packings, and the words and
  order of 1,522 offers from 536 looks all agreed.
- Double clicks on "Nudge me" and "Do it", fifteen Stops in a row, and "Keep" after a reload and
  after Back.
- Leaving a win before its search ends, getting a best back after Clear and a reload, and killing
  the browser three seconds after cuts on two trays.
- Fourteen odd or damaged links, the day's egg in four time zones, and "Show me how" on each of the
  Flat's 30 days.
- Twelve sizes of window, none of which scrolled sideways.

No other browser, real phone, screen reader or paper was tried.

## 2027-01-09, of 423350f

This one looked where the last didn't: touch, the puzzle's table, printing, failed saves and the
browser's settings. Four more bugs were found, and none is in the search or the eggs' colors. All were
seen in the built site, in headless Chromium, with touch and high contrast emulated. The three above
weren't tried again.

### 1. Tapping twice for two hints replaces the cut with the saved best

- **Input.** On a touch screen of 375 × 667, on the opening Dozen, drag from row 3, column 2 to row 3,
  column 1, and wait for the win. Drag from row 1, column 3 to row 1, column 2, which gives
  `ABBB-A.BB-CCCC`. Scroll to the end of the page, tap the middle of "Show a winning lid", and tap
  the same spot again.
- **Right answer.** A second hint, or nothing. Asking for hints shouldn't change the cut.
- **What it did.** The first tap slid "Back to your best" under the finger, so the second one changed
  the cut to `AABB-A.BB-CCCC`, and saved that. The board was off the screen. Undo is the only way back,
  and a reload empties it.
- **How often.** In all nine sizes of phone that were tried, from 320 × 568 to 412 × 915. At
  1280 × 900 it happens if the taps are on the button's bulb.

### 2. After a crash, a click as the page opens loses the work that was about to come back

- **Input.** Cut a lid on the Score, and close the browser. Start it again, cut a lid on the Flat, and
  win the Dozen with `AABB-A.BB-CCCC`. Kill the browser three seconds later. Start it, open the page,
  and click "Dozen" the moment that it appears.
- **Right answer.** The win and both cuts are there, as they are without the click. README.md says
  that a win outlasts such a kill, and that opening a tray changes no cut.
- **What it did.** The Dozen was back at `AABB-A.BB-ACCC` with no win, and the Flat was blank. They
  were still gone after a reload.
- **How often.** It's rare, since it takes both a crash and a very early click. It happened in 8 of 9
  tries with the click at once, and in none of 5 with it 100 or 250 ms later. Both sets include tries
  with the processor slowed 4 times or more.

### 3. With larger text on a phone, the puzzle's table shakes during a drag

- **Input.** Set the browser's font size to 20 in place of 16. On a touch screen 360 pixels wide, open
  `/?lids=AAAA-A.BB-ABBB&tray=dozen`. Drag lid A straight up by two rows, until it just reaches the
  tray, and move the finger a pixel from side to side.
- **Right answer.** The table stays under the finger. README.md says that a board keeps still during
  a drag.
- **What it did.** The table jumped 29 pixels up or down at every move, as the message above it grew
  and shrank. It does the same at size 24 on screens up to 412 wide, and at the usual size on one that's
  288 wide, which is a 360 zoomed to 125%. At the usual size and 300 or wider, it keeps still.

### 4. In high contrast, the open tray's name can't be read

- **Input.** Open the page with forced colors on, as Windows' contrast themes have them.
- **Right answer.** "Dozen" can be read, as the other five names can.
- **What it did.** It's white on white in the light theme, and black on nearly black in the dark one.

### For the owner to decide

- **Does "the page doesn't scroll sideways" hold for larger text?** At font size 20 the design screen
  takes 327 pixels in a window of 320, and at size 24 it takes 387 in one of 360. The Flat's three
  hints make those 340 and 408.
- **Should the table's letter keys work on any keyboard?** On a Russian layout the R key doesn't turn
  a lid, though Ctrl+Z works on the design screen.

### What else was tried, with no fault found

- 399 random strokes by touch on all six trays, some cancelled and some with a second finger down,
  against a separate model.
- 840 random drags and taps on the puzzle's table, by touch and by mouse, on seven sets in four sizes
  of window. The lids, the message and the hollow star agreed with a separate model, and no lid left
  the table.
- Printing to PDF from dark mode. In the four files that were looked at, two sets on the Flat on A4
  and Letter, one of them sideways, no lid or answer was cut by a page's end.
- Storage that's blocked or full. The page says so and goes on, and saves the cut once there's room.
- Opening the page after a crash in three tabs at once, or by way of a puzzle's link. Also Back to a
  page whose cut another tab had changed meanwhile.
- Seven browser languages, and a change of time zone with the puzzle open.
- The ticket's narrow phones with touch on, which makes the text and buttons larger. On four trays in
  four upright sizes, nothing left its panel, and the board fitted with an offer.

No other browser, real phone, screen reader or paper was tried.
