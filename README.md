# Always One Egg Over

This web page is a packing puzzle in which you invent the pieces. A customer may point at any egg in
a tray, and your one set of lids has to be repacked to cover all the others.

You cut the lids, and the page searches for a way to pack them round each egg. An egg turns green if
it can be left out, and red if it can't. Once they're all green, the set becomes a puzzle with a
different egg for each day. You can print that and cut it out, play it on the screen, or send its
link to a friend. It all happens in your browser, which also saves your cuts.

## Running it

You need Stet and node 22.15 or later, and the tests need Chromium too. Stet's pages are experimental,
and this one has only been tried in Chromium. Run these commands in this folder.

    stet run --watch        # serves it at http://127.0.0.1:8080
    stet prove              # proves the claims
    stet test --scripts     # runs the tests, and the scripts that use a real browser
    stet release --scripts  # writes the site to site/dist, to be served at the top of a site

### An example

Rows and columns count from 1, at the top left. Use a browser that has nothing saved for the page,
such as a private window.

1. Run `stet run --watch`, and open http://127.0.0.1:8080. The Dozen is already cut into three lids,
   and the page soon says "10 of 12 eggs can be left out."
2. Under "Cut the lids", drag from row 3, column 2 to row 3, column 1. Lid C takes that egg from A.
3. Every egg turns green, and the page says "Always one egg over!"
4. Press "Play or print it". Today's puzzle opens, and "Copy link" copies its address:

       http://127.0.0.1:8080/?lids=AABB-A.BB-CCCC&tray=dozen

To cut lids of your own, drag from a bare egg to draw a lid, or from a lid to grow it, and tap to
uncover an egg. With the keys, the arrows move, Shift with an arrow drags, and Space taps. Point at a
green egg to watch the lids move into place. If some stay red, "Nudge me" looks for a small change
that frees more, and "Keep" names a lid for it to leave alone. There are six trays, of 12 to 30
eggs, and each has hints and a star for winning with few lids.

### How a cut is spelled

Links, saves and tests all spell a cut a row at a time from the top, with a dash between rows. Each
egg is written as the letter of the lid that covers it, or as a dot if it's bare. So `AABB-A.BB-CCCC`
is this cut:

    A A B B
    A . B B
    C C C C

The letters are A to Z, and then 1 to 4. A spelling doesn't name its tray, so a link adds that in
lower case.

## The rules

### What must always hold

- An egg turns green only when a packing has been found that covers every other egg exactly once.
- It turns red only after a finished search. Otherwise it's undecided, as every egg is again the
  moment that the lids change.
- Every lid is connected and meets its tray's minimum size, and together the lids are one egg short.
- Only a set that can leave out every egg becomes a puzzle, or counts as a win. A shared link and a
  saved best are searched again.
- A saved cut changes only when the player changes that tray's cut, and a best only when a win replaces
  it. Hints, opening a tray, a crash and an idle tab never take one away.
- The wanted egg's star is always in sight. It's solid on a bare egg. Over a lid it's hollow, so that
  the lid's letter shows through, and a drag or a tap on it goes to the lid.
- A board stays under the finger for the whole of a drag. The puzzle's table does so whatever the
  message above it says, at font sizes up to 24 and on screens as narrow as 288 pixels.
- Letting go of a tap or a drag never moves the board because of an offer on another tray, in any
  size of window, however the page is scrolled. The page may shift at the moment that a tray is opened.
- The hint button has the same place and size from one tap to the next, on every tray.
- On a phone as narrow as 320 pixels, the page doesn't scroll sideways, and each picture, caption and
  button lies inside its own panel. That's promised at the usual text size only.
- /index.html shows whatever / shows, with or without a puzzle in the link.

### Trays and lids

| Tray | Rows × columns | A lid covers at least | A star takes at most |
|-|-|-|-|
| Dozen | 3 × 4 | 3 eggs | 2 lids |
| Fifteen | 3 × 5 | 3 eggs | 3 lids |
| Square | 4 × 4 | 4 eggs | 2 lids |
| Score | 4 × 5 | 4 eggs | 3 lids |
| Crate | 5 × 5 | 5 eggs | 3 lids |
| Flat | 5 × 6 | 5 eggs | 3 lids |

- Lids may be turned and flipped, as card can be. They may not hang over the tray's edge.
- Connected means side to side. A lid that's cut in two becomes two pieces, and a piece that's too
  small is a dashed scrap. Nothing is searched while there's a scrap.

### Wins

- Each tray has one best, and a win replaces it unless that takes more lids. A link is the way to
  hold on to any other winning set.
- The eggs are colored during a stroke, but nothing of it is saved until it's let go, not even a win.
  A finger that has changed nothing yet doesn't hold up the win of the cut that's under it.
- A winning cut that was left before its search ended is recorded when its tray is next opened.

### Undo, and other tabs

- Each tray has its own Undo and Redo, which change that tray alone. A reload empties them all.
- When another tab changes a tray's cut, just that tray's history is emptied, whether or not it's open
  here. Opening a tray changes no cut and no history, in any tab.
- Undo, Redo and "Do it" never wipe out a newer cut from another tab, even one that this tab hasn't
  heard of yet. They make no change, and the board shows that tab's cut.
- Two tabs can save at the same moment without harm, unless the player cuts the same tray in both.
  Then the later cut stays.

### Saving

- If a save fails, the page says so and goes on. It tries again at the next change.
- After a crash, the cuts and wins come back whatever the player does as the page opens. For that,
  the design screen appears only once the browser's storage has answered, which is usually at once.
- If that takes over two seconds, the screen appears anyway, but nothing is saved until the answer
  comes. So if storage never answers, nothing is saved at all. The page warns of a change that's
  waiting, and a cut that then comes back replaces one that was made on its tray meanwhile.
- What earlier versions saved is read, and is never changed. It stands in for each cut or best until
  this version saves one in its place.

### Nudges

- **When.** "Nudge me" is enabled only when the search has finished, some egg is red, and no stroke
  is under way. During a look it does nothing, and during an offer it looks again.
- **What counts.** A nudge changes what's over one or two eggs of the cut as it lies, so it may move
  the bare egg. The new cut has just one bare egg and the same letters, each still one connected lid
  of at least the minimum size. It lets more eggs be left out than now, though some green ones may
  turn red.
- **Order.** The most eggs left out comes first, then the fewest eggs changed, then the new cut's
  spelling in ASCII order, where a dot comes before A.
- **Looking.** Nothing is offered, and the page doesn't say that there's no nudge, until every change
  has been searched to the end. That should take under five seconds on the Flat, which is promised on
  a desk computer only. The rest of the page goes on responding, and "Stop" ends the look with no
  answer.
- **Offline.** A look runs in a worker, whose script is fetched when it's needed. If that fails, the
  page says that the look couldn't start, and not that there's no nudge.
- **The offer.** Each egg that would change is marked on the cutting board, with its new letter or as
  bare, and has a sentence, in reading order. The marks are plain on any color of lid, hide no lid's
  letter, and don't block a drag. "Another" shows the next nudge, and the first again after the last.
  It's disabled when there's only one. "No thanks" puts the offer away.
- **"Do it"** makes the change as one step for Undo. The new cut is saved and searched like any other,
  exactly the promised number of eggs turn green, and a win counts like any other, star included.
  Until then, no look, offer or choice of lid changes the cut, the colors, the packing, Undo, Redo or
  what's saved.
- **When it ends.** An offer, the message that there's none, or a look under way ends the moment that
  the cut changes by any means, the choice in "Keep" changes, or another tray or screen is opened
  here. No new look starts, and Undo doesn't bring it back. A stroke ends it as soon as it changes a
  lid, even if it's then taken back, but one that changes nothing doesn't.
- **Where it goes.** The offer stands in for the cut's summary, under the board, or beside it on a
  sideways phone. "Keep" and "Nudge me" have the next line, above Undo, Redo and Clear. The board
  doesn't move as an offer comes or goes, and the offer's room stays after it has gone, so that
  nothing slides. A tray that's just been opened has no room for the last tray's offer. On a phone,
  the board and the offer fit on the screen together. That includes sideways phones down to 568 × 320,
  where the eggs' middles are still at least 30 pixels apart.
- **The keys.** All of it works by the keys without losing the focus, and a screen reader reads the
  offer and the label of "Keep". "Nudge me" and "Do it" leave the focus on the offer's place, and
  "Stop" and "No thanks" give it back to "Nudge me". An answer never takes the focus from elsewhere.

### Keeping a lid

- **The list.** "Keep" has "No lid", and then each letter that's drawn on the cutting board, in order,
  even a scrap's. It starts at "No lid", which rules out no nudge.
- **What's offered.** With a letter chosen, only the nudges in which that lid neither gains nor loses
  an egg are offered and counted, in the same order and words. So after "Do it", that lid covers
  exactly the eggs that it covered before. If there's no such nudge, the page names the lid, since
  there may be one without it.
- **How long it lasts.** The choice lasts through "Do it", and through any other change that leaves
  its letter on the board, even one that reshapes the lid by hand. If the lid is cut in two, the part
  that has its letter is kept. The choice isn't saved, and each tab has its own.
- **When it ends.** It goes back to "No lid" when the letter leaves the board, another tray or screen
  is opened here, or the page is reloaded. A stroke that covers the kept lid ends the choice at once,
  even if it's then taken back.

### The daily puzzle

- The day's egg goes by the reader's own date, and comes round again after as many days as the tray
  has eggs. The sheet moves on at midnight, and starts on the day that it's printed.
- Opening or reloading a puzzle starts at today, and the table stays on its date until the player
  picks another. The heading says "Today's egg" only while that date is today, and otherwise there's
  a "Today" button. No change of date moves a lid.
- A device that wakes with the puzzle still in view may take a minute to notice that the day has
  changed.
- A half-packed puzzle isn't saved. It's lost on a reload or on leaving the screen.
- The table's letter keys go by the Latin letter that's typed, so R, F and N do nothing on a keyboard
  layout that types other letters.

## Known bugs

The owner is leaving these three as they are.

1. **After a quick stroke covers the kept lid, "Keep" may name a scrap of another lid.** On the
   Fifteen with `BBBBC-BAAAC-BB.CC`, keep A. Drag along row 2 from column 1 to column 5, quickly
   enough that the pointer is seen only in columns 1, 3 and 5. The cut is then `BBBBA-BBBBB-BB.CC`.
   "Keep" should show "No lid", as it does if the same stroke is made slowly. But it still shows A,
   which is now a scrap that was cut off C.
2. **In high contrast, the open tray's name can't be read.** Open the page with forced colors on, as
   Windows' contrast themes have them. "Dozen" should be as plain as the other five names. But it's
   white on white in the light theme, and black on nearly black in the dark one.
3. **With large text on a narrow screen, the puzzle's heading overlaps the "Day after" arrow.** Set
   the browser's font size to 24, and open `/?lids=AAAA-A.BB-ABBB&tray=dozen` on a screen that's 288
   pixels wide.

## What's proved

`stet prove` shows that these hold for any lids on any of the six trays. The files in parentheses
have the claims. A *packing* covers every egg but one exactly once, with no lid over the tray's edge
(`is_packing`, in packing.stet).

**Lids and colors**

- The lids that are searched are just the pieces that were cut, and each is connected (card.stet,
  shape.stet).
- A set is accepted exactly when each lid meets the minimum and together they're one egg short
  (kit.stet, card.stet).
- An egg is green only with a true packing of those lids. It's red only if there's none, however
  they're turned, flipped or placed (search.stet, survey.stet).
- The search for an egg always ends, with one color or the other. A set wins exactly when every egg is
  green (search.stet, survey.stet).

**Puzzles**

- A set becomes a puzzle exactly when every egg can be left out, and each day's answer is a true
  packing for that day's egg (puzzle.stet).
- No egg comes twice in a round of days, and each round is like the last (puzzle.stet).
- Checking a link or a saved best always ends, and accepts its cut exactly when that wins (win.stet).
- A try by hand counts as packed exactly when it's a true packing. The wanted egg counts as covered
  exactly when a lid lies over it (packing.stet, attempt.stet).
- No move on the table reshapes a lid or takes one out of the set (attempt.stet). That lids stay on
  the table is only tested.

**Nudges**

- A nudge changes just the one or two eggs that it lists, in reading order, and leaves a legal set
  with the same letters (nudge.stet, recut.stet, card.stet).
- It promises exactly the number of eggs that can then be left out, and that's more than before
  (nudge.stet).
- If a look is given a lid to keep, that lid covers exactly the same eggs after any of its nudges
  (nudge.stet, drafts.stet).
- A look finds every such nudge, and lists them in the order that the rules give (nudge.stet,
  recut.stet). That none is listed twice is only tested.
- Taking a nudge replaces only the cut that it was for. If the tab has any other cut on that tray,
  nothing changes (drafts.stet).

**Undo and saving, within one tab**

- A cut, an Undo or a Redo changes no other tray's cut or history (drafts.stet). Which cut Undo brings
  back is only tested.
- Taking in another tab's cut empties just that tray's history, and only if the cut differs
  (drafts.stet).
- Saving a cut changes no other tray's saved cut, and saving a win or which tray is open changes none
  (notebook.stet).
- A change picks out just the cuts and bests that it altered, to be written. Reading them in again
  replaces just those (notebook.stet). The writing and reading themselves are only tested, as are
  trying a failed save again and reading the earlier formats.
- Only a winning cut can be saved as a best, or read back as one. It replaces just its own tray's
  best, unless that has fewer lids (win.stet, notebook.stet). Finding the old best and counting its
  lids are only tested.

**Where the proofs stop**

- **The page round these rules is only tested.** That includes turning strokes into a cut, searching
  the lids that are on the board, giving a look the lid that "Keep" shows, reading the date, and
  drawing the answers.
- **Spelling a cut and reading it back are only tested.** So no proof says that a link or a save gives
  back the same cut. The spelling also breaks ties between nudges.
- **Nothing is proved about two tabs at once, or about a crash.** Both are only tested. The wait after
  a crash relies on Stet answering a call for files only once it has put back what was lost. Its
  guides don't promise that, so site/test/crash.mjs checks it.
- **The proofs say that an answer is right if it comes.** They don't say how long it takes, and they
  take the trays' numbers from tray.stet on trust.

## What's checked as it runs

- A link or a saved best may hold anything, so it's searched each time that it's read. A link that
  doesn't win is refused. A saved best that doesn't is ignored, and the next win replaces it.
- An index, a sum or a `require` that isn't proved safe is guarded. If one failed in a search, the
  egg would stay undecided.

## What's only tested

No proof covers these, so they're known to hold only for the cases that the tests try.

- **Trays.** The tests check the numbers in the table above, and that each tray can be won with the
  number of lids that earns its star. That number isn't claimed to be the least possible.
- **Cutting.** The cards that taps and strokes make are compared with a plain model's, and a card's
  spelling reads back as the same card.
- **What a packing is.** To check that `is_packing` means what it should, the search is compared with
  a plain one that doesn't use it, on random sets for two small trays.
- **Saving.** Each tray's cut and best come back, from today's format and from both earlier ones. Cuts
  and a win outlast a browser that's killed three seconds later, even with an early click on a tray or
  a board, or a slow disk. The page works if storage is full, blocked or stuck.
- **Two tabs.** No kind of save in another tab, made at the same moment, takes away a cut, a history
  or a best with fewer lids. One such race is also run in two real windows.
- **Undo and Redo.** The cuts that they bring back are compared with a plain model's, for two tabs on
  three trays. A tab that has missed another's save, and one that can't save, are tried too.
- **Nudges.** They're compared with a plain model's, on random cuts of three small trays with each lid
  kept and with none. Page tests check their words, when "Nudge me" is enabled, that nothing changes
  until "Do it", each way that an offer ends, and the focus. They also check what "Keep" lists, how
  long its choice lasts, its label and its keys. The offer is in a live region, but no real screen
  reader has been tried.
- **Speed.** A look leaves the page free, and one on the Flat takes under five seconds. On a four-core
  computer, the hardest of 1,600 random cuts took 1.5 seconds, and the slowest cut that a review could
  find took 2.1. No phone has been timed.
- **Dates and links.** The table's date changes only when it's asked to, through midnights, prints,
  reloads and a device's sleep. /index.html shows what / does, and the page says so if the browser
  won't copy a link. The example above is a test too.
- **Fitting.** The panels hold their pictures, captions and buttons in windows 320 and 360 pixels
  wide, on the Dozen and the Flat. The board fits with an offer, and doesn't move for it, in five
  sizes of window, and on every tray on seven sideways phones.
- **Holding still.** A board doesn't move during a drag or when "Today" appears, and no list of keys
  covers a picture, in seven sizes of window or more. The table is also measured under each kind of
  message, at three font sizes and six widths. The hint button doesn't move on any tray in five sizes
  of window, even as a search ends.
- **An offer's room.** A tray that's opened after a nudge on another is compared with the same tray on
  a fresh page. The page's height and the board's place have to match when it's scrolled to its end,
  with an offer, and at each step of a tap or a drag. Every pair of trays is tried in both orders,
  each time in one of five sizes of window. The board is also seen to keep still for taps and a drag on
  the Dozen after a nudge on the Flat, and for a tap after the window is widened. The page gets no
  shorter when a button ends an offer, which is tried on the Crate at three widths.
- **What the views show.** Page tests read values from the markup, such as the verdicts for the lids
  that are on the board now, each tray's own best, and the dates on the sheet.
- **What's painted.** The scripts in site/test read Chromium's pixels for the eggs' colors and signs,
  and for the edge of each lid on the three boards that have lids, the cutouts and the answers. They
  do that for a few sets, and a lid's outline is also tested on random shapes. They read the star,
  and any letter inside it, on each day of a round of the smallest tray and of the largest. They
  read a nudge's marks on all six colors of lid, and beside two letters.
- **Printing.** Print has the browser print, the sheet then starts today, and the largest tray and its
  lids fit across A4 at one scale. No sheet has been tried on real paper.

## The code

The page is in site/src. A *card* holds a tray's cut, and its pieces make a *kit* if they're a legal
set of lids. A *draft* is a card with its Undo and Redo, and the *notebook* is what's saved. A *look*
is a search for nudges, and the *kept* lid is the one that they leave alone.

| Files | What they have |
|-|-|
| grid, shape, tray, kit, packing | The definitions |
| egg_set, search, survey, puzzle, win | The search, and what's concluded from it |
| recut, nudge | The changes to one or two eggs, and which of them help |
| card, stroke, drafts, attempt, bounds | Cutting, undoing, and packing by hand |
| notebook, backlog | What's saved, and which changes have yet to be written |
| saves, earlier_saves, crash_wait | Today's keys, the two earlier formats, and the wait after a crash |
| workshop, inspection | The state of the design screen, and the task that searches |
| nudging | The look for a nudge, the kept lid, and when each ends |
| steady | The spare room that stops things from moving |
| outline, drawing, words, keys, calendar | What the views share |
| The rest | The views, starting from app.stet |

The .tests files are beside the code, and share what's in helpers.tests, screen.tests and
stored.tests. The scripts in site/test check what only a real browser shows, and share what's in
site/test/support.

The page uses Stet's look, icons, tabs, toasts, shortcuts and undo. It leaves out
widgets/list_keys, which moves along one axis, since the boards need two. "Keep" is the browser's own
`<select>`, since its few plain letters need neither the markup of widgets/menus nor the typing of
widgets/combobox. The warning of a failed save isn't a toast, since it has to go when a save works,
and only a toast with a button of its own can be taken down.
