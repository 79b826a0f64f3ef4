# The Card Weaver's Draft

A logic puzzle about card weaving. A worn belt shows only some of its stitches. From their colors
and slants, you recover the four threads on each card and the turns of each pack. The finished draft
then weaves a long band, which you can print.

It's a web page written in Stet. Stet's pages are experimental, and this one has been tried only in
Chromium.

    stet run --watch      # serves it at http://127.0.0.1:8080 (needs Node 22.15 or later)
    stet prove            # proves the claims
    stet test --scripts   # runs the tests (without --scripts, all but those that read pixels)
    stet release          # writes the site to site/dist

## How to play

1. **Read the slants.** A stitch that leans like the stroke on its card was turned forward. Click
   the row's box once for forward, or twice for back. The letter beside it is the hole on top.
2. **Thread the cards.** Pick up a color, from a spool or a stitch, and click a hole.
3. **Cross the gaps.** Odd rows have A or C on top, and even rows B or D, so a color can rule one
   out. Click in the "top" column to pin the other.

Hint explains one step, or finds a wrong mark. "How to play" has a card to practice on, and the
keys. There are four kinds of belt, from a bookmark of 6 cards to a sash of 12 cards in three packs,
and 999 of each. A belt's address can be shared. Your marks, and a chest of the belts that you've
begun or restored, are kept in the browser. A restored belt can be printed even after it's started
over. Undo lasts until you leave the belt, or another tab changes it. The arrows work while the
board has the focus, and the other keys anywhere outside a dialog or a text field.

## The workshop

"Workshop" opens a draft of your own, whose cloth is rewoven at every change. Pick up a color and
click a hole. A click on a card's letter changes its S or Z, one on its sign moves it to the next
pack, and one on a turn reverses it. "Weave the band" gives the usual band and sheet. "Set as a
puzzle" wears the belt, and gives a link that anyone can play. Click its stitches to touch it up
before you send it. A restored belt's band has "Open in the workshop", which copies its draft and
title there. The board's keys work here too.

- **The draft** has 4 to 12 cards and 4 to 16 rows, and nothing in it is ever blank. Cards and rows
  come and go at the end, and a new one copies the last.
- **A pack with no cards** has no column anywhere, and the others keep their signs. Its turns wait
  for its next card, and meanwhile gain and lose rows with the rest.
- **The title** has up to 40 characters, counted as Unicode code points, and any more are cut off. A
  blank one reads "Untitled".
- **Saving and Undo** are as for marks, so Undo lasts until you leave the workshop, or another tab
  changes the draft. Only the step back to a replaced draft lasts longer. A spell of typing in the
  title is one step. Playing never changes the draft.
- **Open in the workshop** always asks first. "Keep mine" has the focus, and Escape does the same.
  For as long as the belt's copy is unchanged, Undo brings back the draft that it replaced, title
  and all, even after a reload or a trip out of the workshop. Once you change the copy, if only its
  title, that lasts no longer than any other step of Undo. Only the last draft that was replaced is
  kept, and if the browser refuses to save it, the page says so and it lasts until a reload.
  Replacing a draft with the very same one loses nothing.
- **Wear** comes in tears and patches. Bare loses colors and slants until, with any one more gone,
  hints couldn't finish the belt. Heavy, the default, has the first two thirds of those losses, and
  Light the first third, rounded down. Without touches, the same draft, title and wear always give
  the same link. The title has no effect on the wear.
- **Wearing by hand.** On the puzzle's screen, a click on a whole stitch wears it away, both color
  and slant. One on a lost, faded or frayed stitch makes it whole, as your draft weaves it. No other
  stitch changes, and nor does the draft. The arrows move among the stitches, and Enter or Space
  clicks. The link follows the belt, and while that differs from what the chosen wear gives, the
  line under the wears reads "Worn by hand." Pressing any wear drops your touches. They have no Undo.
- **A stitch that the puzzle can't spare** stays whole when it's clicked, and a line says why.
  Without it a player would have to guess, so the link wouldn't open. Making others whole may free
  it. The line is under the belt, or at the window's foot. If it would cover that stitch or its
  neighbors there, it's over the cards, or at the window's top. Nothing moves as it comes or goes. A
  tap on it, or Escape outside a dialog, puts it away and changes nothing else.
- **The wear and the touches are kept,** even a wear with no touches, when you leave the screen or
  reload. They belong to the draft that they were made on, whatever its title, and whatever turns
  wait in a pack with no cards. Whenever the draft is that one again, by any means, they're back.
  Any other draft starts from plain Heavy. One set is kept, so pressing a wear or changing a stitch,
  in any draft's puzzle, takes its place. Just looking at another draft's puzzle doesn't, and nor
  does a click on a stitch that has to stay.
- **A hole that's on top in no row** can't be recovered, so there's no link. You're told the first
  such hole, by pack and then by letter. The band can still be woven.
- **A link** adds at most 500 characters to the site's address, and carries only the title and what
  the blank board shows. Its belt is played, saved, kept and printed like any other, and each link
  has its own marks. Since the stitches determine the answer, a program could work it out from a
  link, just as a player does. A link that you set opens the belt that you were shown, for anyone,
  and its answer is your draft.
- **A damaged link** says so, offers the numbered belts, and changes nothing that's saved. That's one
  that's cut short or has a character changed, or whose belt breaks the limits, has no answer or
  needs a guess. So every link that opens has exactly one answer, and needs no guess. A link that's
  cut back to the site's bare address can't be told from an ordinary visit, and opens the last belt.

## The rules that it keeps

- Every card starts with hole D on top, and moves exactly one hole in each row.
- A stitch has the color of the hole that its turn brought to the top. Turned forward, a card that's
  threaded S leans `\` and one that's threaded Z leans `/`. Turned back, each leans the other way.
- The cards of a pack always turn together.
- The surviving stitches determine every hole's color and every pack's turns.
- A belt's number always gives the same belt, since saved marks and shared links rely on it.

The brief leaves open what the player is told. Each card's pack, and its S or Z, are given.

- **The real loom.** Here every turn shows a new hole. On a real loom, a change of direction shows
  the same thread again, so a woven band will look different. The weaving instructions say so, on
  the screen and on paper. Every sheet fits one upright A4 page.
- **A hint is in sight** when it appears: its words, its button and the spot that it would change.
  So are its other lit spots, whenever they all fit beside its panel. The page scrolls to them if it
  has to, on a phone or at a desk.
- **Clashes.** The number that the panel gives is the number of badges on the board. A stitch that's
  wrong in both color and slant counts once.
- **Start over** asks first, and erases nothing unless the answer is "Rub them out". "Keep them" has
  the focus, and Escape does the same. While the question is open, no key changes a mark. After
  either answer the focus is on the board, so the keys work at once. Undo brings back what was
  rubbed out.
- **Unfinished belts** are listed in the chest, above the restored ones: each belt that has any
  mark, even just a pin, and whose marks don't restore it. They go from bookmarks to sashes, and by
  number within a kind. Belts from links follow, by title. An entry is a link with the belt's title
  and its board's two tallies, and shows nothing of the answer. A belt that was restored, started
  over and marked again is in both lists. The chest calls itself empty only when both lists are. A
  kind's link opens its lowest unrestored number. The list is read from the saved marks, so it
  misses any that the browser refused to save.
- **Shapes for colors** marks the spools, the holes, the stitches, the mends, the card in hand and
  the band's threading chart. Where a stitch's own color survives, the shape is that color's, and a
  mend is never made to look like a survivor. The band's screen has the same switch, which isn't
  printed. The woven strips and the loom stay plain pictures.
- **From 320 pixels wide,** no screen scrolls sideways, and every control lies inside its panel.
- **A crash** may lose the last minute of marks, since the browser doesn't write them to disk at
  once.

## What's proved

The proofs are about the answers that the rules give, and don't rule out a panic or a hang. The page
around the rules is only tested: what a click or a key asks for, what's drawn and said, Undo, and
saving. The one exception is Asking first, below.

- **Weaving.** From D, each row moves a card by one hole, and each stitch's color and slant follow
  from that move. A pack can't come apart, since a draft has turns only for packs. (weaving.stet)
- **Puzzles.** The surviving stitches are the answer's own, and no other threading or turning plan
  fits them. Every dye that the answer needs survives somewhere, and is among the spools. Nobody has
  to guess: whichever right marks are made, some clue has more to tell until they spell out the
  answer. (puzzle.stet, deduction.stet, belt.stet)
- **Restoring.** The test for a restored belt passes just when every hole and turn is marked as in
  the answer. (notes.stet)
- **Marking.** A click, a typed mark, a rub-out or a taken hint writes what it should at its own
  spot, and changes no other mark. Of the saved marks, just those that are off the board are
  dropped. (marking.stet, sheet.stet)
- **Clashes.** Marks that are all right never clash. A wrong turn clashes with every slant that its
  move left, and a wrong dye with every stitch that shows its hole, once that row has the right
  letter. With every hole and turn marked, the belt is restored or has a clash, whatever is pinned.
  No spot is counted twice. Which spot gets a clash's badge, and that the panel's number matches the
  badges, are only tested. (sheet.stet, marking.stet)
- **Unfinished belts.** Of the saves that were found, a belt is listed just when it has a mark on its
  board and its marks don't restore it, and the list goes by kind and then by number, with belts
  from links last. Finding the saves and their belts' answers, the order of titles and the entries'
  tallies are only tested. (unfinished.stet)
- **Asking first.** The step that rubs out all your marks, and the one that replaces your draft with
  a belt's, are taken only after a question has been answered yes. The questions' words and keys,
  and that the buttons erase nothing in any other way, are only tested. (app.stet)
- **The workshop's draft** always has 4 to 12 cards and 4 to 16 rows. A change alters only what it
  names, and a new card or row copies the last. What's woven has each card as it was chosen, and
  just the packs that have cards, each with its own sign and turns. Copying a belt's draft is only
  tested. (sketch.stet)
- **Setting a puzzle.** If any hole is on top in no row, the first such is reported. Otherwise the
  unworn belt is a puzzle, as above, whose answer is your draft. That it stays one at each wear is
  checked on every call. How much a wear takes away, even that it takes anything, is only tested.
  (setting.stet)
- **Wearing by hand.** A touch wears a whole stitch away, or makes any other whole as the draft
  weaves it. It changes no other stitch, and leaves a puzzle, as above, with the same answer. It's
  refused only if the belt would be no such puzzle without that stitch, and then nothing changes.
  A wear and touches that are kept give that wear and belt back to their own draft, and give any
  other draft neither. When they're saved or replaced, that other drafts start from Heavy, and that
  the link follows them, are only tested. (puzzle.stet, touches.stet)
- **Links.** Whatever text is in a link, it's refused or opens a puzzle, as above, that's within the
  limits. So it has exactly one answer, and needs no guess. The code that's written for a puzzle has
  at most 433 characters, and opens the same title, belt and answer. It's made from the title and
  the worn belt alone. Putting it in an address, and reading it from one, are only tested.
  (challenge.stet, puzzle.stet)
- **Hints.** There's a hint until the belt is restored. If any mark is wrong, the hint is about such
  a mark, and it never calls a right one wrong. Otherwise it's a true step that follows from your
  marks and the one clue that it names. It's never a mark that you've made, or a letter that's
  already in the "top" column. The spots to light include the one that it would change, and the
  clue's stitch. (hint.stet, marking.stet)
- **Scrolling to a hint.** Given where the lit spots are and how much room there is, the distance to
  scroll brings the first into that room if it fits, and all of them if they all do. It's nothing if
  they're all well inside it already. Measuring them and the room, the scrolling itself and where
  the panel goes are only tested. (sight.stet)
- **The band.** It has the draft's cards and threading, and every row has the turn that the printed
  sheet calls for: the plan, then its undoing from last to first, over and over. It begins with the
  belt's own stitches, and leaves no twist in any pack. (band.stet)
- **The cursor** never leaves the board, even when its card, row or pack is removed in the workshop.
  On a belt that's being played, an arrow takes it to the next spot of a grid, if there is one. That
  this grid matches the drawn board is only tested, as is where the arrows lead in the workshop and
  on a puzzle that's being set. (cursor.stet, place.stet)

## What's checked at run time

Each time that a belt is opened, the generator checks its design, and then each bit of wear, with a
solver. It refuses any wear that the solver can't see through, and panics on such a design. What's
proved under Puzzles is that passing this check is enough, and not that anything passes it.
A player's draft is worn under the same check, and so is each stitch that's worn away by hand. Light
and Heavy are checked again, and would panic if they failed it. Saved touches are checked as a link
is, and ignored if they fail.

## What's only tested

- That every number gives a puzzle, with at most four dyes, and the same one as before. All 3,996
  are generated, and their cards, answers and wear are compared with fingerprints in wear.tests.
  That runs as native code, and the page's own JavaScript is compared with it on a few belts. If a
  fingerprint changes, put the generator back, or give the new belts new slugs.
- That the solver refuses no more wear than it has to. On tiny belts, it's compared with trying
  every plan.
- That Bare can spare nothing more, and that Light and Heavy have their shares of its losses. These
  are tried on 40 random drafts. That the wear lies in tears and patches is tried on one.
- That a damaged link is refused. One code is cut at every length, and has each character changed to
  every other printable one. A link has a 32-bit checksum, which catches accidents but not forgery.
- That a link stays the same from one release to the next. challenge.tests has one written out, and
  the page's JavaScript has to give its checksum too.
- That each kind of belt is harder than the last, that taking hint after hint comes to an end, and
  that a hint's sentences are true. These are tried on a sample of belts.
- The colors and slants that a player really sees. looks.tests reads them from Chromium's pixels,
  for a few belts: the stitches at a desk and on a phone, the cards' strokes, the spools, holes,
  mends and shapes, the card in hand, the workshop's cloth and worn belt, and the strips and
  threading with print styles. Each dye has to look like its name, and unlike the others, to
  ordinary color vision. Nothing is tried on paper.
- That a high-contrast theme leaves the board, the spools and the sheet's dyes as they are, and that
  the Print button asks the browser to print. test/chromium.mjs tries those on one belt. It also
  prints sheets to a PDF, which has to be one A4 page: one of each kind, and the workshop's with 12
  cards and every number of rows, and with 4 cards. It opens the longest link, the link of the
  largest belt once every stitch has been clicked, and a chest in which all 3,996 belts are
  unfinished.
- That weaving from the printed charts gives the printed strips, for one belt of each kind.
- That a hint and a refused stitch's line are in sight, and clear of what they point at. sight.tests
  measures them in seven windows, from 320 by 568 to 1366 by 650. That every screen fits, with its
  controls inside their panels, is measured by fit.tests at six widths.
- That a replaced draft, a wear and touches last as long as they should. keeping.tests works in two
  tabs beside a plain model of those rules.
- Undo, saving, two tabs on one belt, and all else that the page draws and says. Page tests play
  beside a plain table of marks, load a save that's written out by hand, and read back the board,
  the clashes, the hints and the chest.

## The code

It's all in site/src, but for test/chromium.mjs, and site/host/screenshots.mjs, which hands
screenshots back to the tests.

| Files | What they have |
|-|-|
| weaving, belt, notes | Drafts, worn belts, and what's known about them |
| deduction, puzzle | The solver, and the belt that has one answer |
| catalog, pattern, wear | The generator |
| sheet, hint, marking, cursor, band, unfinished | The rules of play |
| sketch, place, setting, touches | The workshop's draft, its grid, its wear, and the wear and touches that are kept |
| challenge, origin | A link's code, and a belt that's either numbered or from a link |
| sight | Measuring the page, and how far to scroll it |
| proofs/ | Lemmas that only proofs use |
| game, studio, chest, signs | The state |
| The rest | The views, their wording and their keys |

The page uses Stet's look, icons, dialog, tooltips, shortcuts and undo. It leaves out
extra/data_table and its grid, which are for records to sort, filter and edit as text. The board is a
picture whose cells have to line up with the cards and the plan, and the two printed charts are fixed
diagrams. It leaves out extra/zoomable since the board is sized to the window, and a double click
there means "back". The kinds of belt are links and not widgets/tabs, since each is an address.
In the workshop, a click steps a card through its packs, as it does a turn through its choices, since
a select from widgets/menus would take the arrows from the board. "Copied." is a line beside the
button and not one of widgets/toasts, so that it goes as soon as the link changes. Nor is the line
about a stitch that has to stay a toast, since a run of clicks would pile them over a phone's belt.
It isn't in widgets/floating either, which would put it beside that stitch, over the next ones to be
clicked, even when there's room under the belt.
