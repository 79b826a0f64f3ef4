# The Card Weaver's Draft

A logic puzzle about card weaving. A worn belt shows only some of its stitches. From their colors
and slants, you recover the four threads on each card and the turns of each pack. The finished draft
then weaves a long band, which you can print.

It's a web page written in Stet. Stet's pages are experimental, and this one has been tried only in
Chromium.

    stet run --watch    # serves it at http://127.0.0.1:8080 (needs Node 22.15 or later)
    stet prove          # proves the claims
    stet test           # runs the tests
    stet release        # writes the site to site/dist

## How to play

1. **Read the slants.** A stitch that leans like the stroke on its card was turned forward. Click
   the row's box once for forward, or twice for back. The letter beside it is the hole on top.
2. **Thread the cards.** Pick up a color, from a spool or a stitch, and click a hole.
3. **Cross the gaps.** Odd rows have A or C on top, and even rows B or D, so a color can rule one
   out. Click in the "top" column to pin the other.

Hint explains one step, or finds a wrong mark. "How to play" has a card to practice on, and the keys.
There are four kinds of belt, from a bookmark of 6 cards to a sash of 12 cards in three packs, and
999 of each. A belt's address can be shared. Your marks, and a chest of the belts that you've
restored, are kept in the browser. Undo lasts until you leave the belt, or another tab changes it.

## The rules that it keeps

- Every card starts with hole D on top, and moves exactly one hole in each row.
- A stitch has the color of the hole that its turn brought to the top. Turned forward, a card that's
  threaded S leans `\` and one that's threaded Z leans `/`. Turned back, each leans the other way.
- The cards of a pack always turn together.
- The surviving stitches determine every hole's color and every pack's turns.

Two things were decided here. Each card's pack, and its S or Z, are given. And every turn shows a
new hole, as the brief says. On a real loom, the row after a reversal shows the same thread again, so
weaving a printed draft would give a band that differs from the picture.

## What's proved

- Each row moves a card by one hole, and each stitch's color and slant follow from that move. A
  pack can't come apart, since a draft has turns only for packs. (weaving.stet)
- A puzzle's surviving stitches are its answer's own, and no other threading or turning plan fits
  them. The generator checks each bit of wear with a solver, and refuses it if the solver can't
  finish. What's proved is that the solver never concludes anything false, and so that this check
  is enough. (puzzle.stet, deduction.stet)
- The test for a restored belt passes just when every hole and turn is marked as in the answer.
  (notes.stet)
- Marks that are all right never clash. (sheet.stet)
- A step that a hint gives is true, and a mark that it calls wrong is wrong. If any mark is wrong,
  the hint is about such a mark. (hint.stet)
- The long band has the draft's threading, begins with its turns, and leaves no twist in any pack.
  (band.stet)
- An arrow key never takes the cursor off the board. (cursor.stet)

## What's only tested

- That every design brings all of its holes to the top, so that it makes a puzzle. All 3,996 are tried.
- That the solver refuses no more wear than it has to. On tiny belts, it's compared with trying
  every plan.
- That hints always reach the end, that a full sheet with a mistake shows a clash, and that each
  kind of belt is harder than the last. These are tried on a sample of belts.
- That a belt's number keeps giving the same belt. Saved marks rely on that, so a change to
  pattern.stet, wear.stet or the table of kinds needs new names for the saved slots.
- All that the page draws, says, saves and prints. Page tests read back the board, the hints, the
  charts and the band.

## The code

It's all in site/src.

| Files | What they have |
|-|-|
| weaving, belt, notes | Drafts, worn belts, and what's known about them |
| deduction, puzzle | The solver, and the belt that has one answer |
| catalog, pattern, wear | The generator |
| sheet, hint, marking, cursor, band | The rules of play |
| game, chest, signs | The state |
| The rest | The views, their wording and their keys |

The page uses Stet's look, icons, dialog, tooltips, shortcuts and undo. It leaves out
extra/data_table and its grid, which are for records to sort, filter and edit as text. The board is a
picture whose cells have to line up with the cards and the plan, and the two printed charts are fixed
diagrams. It leaves out extra/zoomable since the board is sized to the window, and a double click
there means "back". The kinds of belt are links and not widgets/tabs, since each is an address.
