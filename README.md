# The Card Weaver's Draft

This is a logic puzzle about card weaving, which you play in a browser. A worn belt shows only some
of its stitches. From their colors and slants, you recover its draft: the four threads on each card,
and the turns of each pack of cards. The draft then weaves a long band, which you can print. There's
also a workshop, where you can design a draft and send it to a friend as a puzzle.

The page is written in Stet. To run it, you need Stet and Node 22.15 or later.

    stet run --watch      # serves it at http://127.0.0.1:8080
    stet prove            # proves the claims
    stet test --scripts   # runs the tests, which need Chromium
    stet release          # writes the site to site/dist

## The rules of weaving

- Each card weaves the column of stitches below it, and has a thread in each of its holes, A to D.
- A card starts with D on top, and turns by exactly one hole in each row. Forward goes on to A, B, C
  and D, and back goes the other way. So odd rows have A or C on top, and even rows B or D.
- A stitch has the color of the hole that its turn brought to the top.
- Turned forward, a card that's threaded S leans `\` and one that's threaded Z leans `/`. Turned
  back, each leans the other way.
- Cards with the same sign (a sun, a moon or a star) are a pack, and always turn together.
- You're told each card's pack, and its S or Z. The brief left that open.

## Your first belt

1. Run `stet run --watch`, and open <http://127.0.0.1:8080/?belt=bookmark-1>. That's Bookmark no. 1.
2. In row 1, card 1's stitch leans `\`, and that card is threaded S, so the pack turned forward.
   Click row 1's box in the "turn" column once. (Twice would mean back.) An A appears beside it.
3. So row 1 shows each card's hole A, and it reads white, red, white, white, red, white. Click each
   of its stitches to pick up the color, and then hole A of the card above. The tallies now read
   "6 of 24" holes and "1 of 8" turns.
4. Row 2 is lost, so go on to row 3. Card 5 shows gold there, and its A is red, so C is on top. Click
   twice in row 3's "top" column to pin that letter.
5. Work out the rest, or press "Hint" and then "Mark it" until the panel reads "Restored".
6. After a moment, the draft starts weaving a band of 192 rows. Press "Print the band".

## What's proved

These hold for every input. The proofs are about the answers that the rules give, and don't rule out
a panic or a hang. Each names the files that have its claims.

- **Weaving** follows the rules above, and a pack can't come apart. (weaving)
- **A puzzle has exactly one answer,** and the surviving stitches are that answer's own. Every color
  that it needs survives somewhere, and has a spool. Nobody has to guess: whichever right marks are
  made, some clue has more to tell until they spell out the answer. (puzzle, deduction, belt)
- **A belt is restored** just when every hole and turn is marked as in the answer. (notes)
- **A mark** that's clicked, typed, rubbed out or taken from a hint changes its own spot as it
  should, and no other. Of the saved marks, just those off the board are dropped. (marking)
- **Right marks never clash.** A wrong turn clashes with every slant that its move left, and a wrong
  color with every stitch that shows its hole, once that row has the right letter. With every hole
  and turn marked, the belt is restored or has a clash, whatever is pinned. No spot is counted twice.
  (clashes, marking)
- **There's a hint** until the belt is restored. If any mark is wrong, the hint is about such a mark,
  and it never calls a right one wrong. Otherwise it's a true step that follows from your marks and
  the one clue that it names, and is never a mark or a letter that's there already. Its lit spots
  include the one that it would change, and the clue's stitch. (hint, marking)
- **The distance to scroll** brings a hint's first spot into the room beside its panel if it fits,
  and all of them if they all do. It's nothing if they're well inside it already. (scrolling)
- **The cursor** never leaves the board, even when its card, row or pack is removed. In play and in
  the workshop, an arrow takes it to the next spot of a grid, if there is one. (spot)
- **The chest** lists a save as unfinished just when it has a mark on its board and its marks don't
  restore the belt. The list goes by kind and then by number, with links last. (unfinished)
- **The band** has the draft's cards and threading, and the turns that its sheet calls for: the
  plan, then its undoing from last to first, over and over. It begins with the belt's own stitches,
  and leaves no twist in any pack. (band)
- **The workshop's draft** keeps to its limits, and a change alters only what it names. What's woven
  has each card as it was chosen, and just the packs that have cards, each with its own sign and
  turns. If a hole is on top in no row, the first such is reported. Otherwise the unworn belt is a
  puzzle whose answer is your draft. (sketch, wear)
- **A touch** changes only its own stitch, and leaves a puzzle with the same answer. It's refused
  only if the belt would be no puzzle without that stitch, and then nothing changes. A kept wear and
  its touches come back for their own draft, and for no other. (puzzle, kept_wear)
- **Any text in a link** is refused, or opens a puzzle that's within the limits. A puzzle's code has
  at most 433 characters, is made from the title and the worn belt alone, and opens the same title,
  belt and answer. (challenge)
- **The steps that rub out all your marks or replace your draft** come only after a yes. (app)

That a worn belt is still a puzzle is **checked on every call.** A solver checks each design and
each bit of wear, and what's proved is that passing it is enough. Wear that fails is refused, and
saved touches that fail are ignored. If a numbered belt's design failed, or a Light or Heavy wear,
the page would panic.

## What's only tested

- **The page around the rules:** what a click or a key asks for, what's drawn and said, Undo, saving,
  two tabs, the questions, the address, and finding and tallying the chest's belts. So are where the
  badges go, that the cursor's grid is the board that's drawn, and the arrows on a puzzle's screen.
  Marks, and what the workshop keeps, are compared with plain models through random work.
- **The numbered belts.** All 3,996 are generated, and compared with fingerprints in aging.tests.
  Each is a puzzle with at most four colors. That runs as native code, and the page's JavaScript is
  compared with it on a few. That each kind is harder than the last, and that hints come to an end
  and say what's true, are tried on a sample.
- **How much is worn away,** even that anything is. The three wears are tried on 40 random drafts,
  and the tears and patches on one. On tiny belts, the solver is compared with trying every plan.
- **Links.** One code is cut at every length, and has each character changed to every other printable
  one. One is written out, so that it stays the same from one release to the next.
- **What a player sees.** Colors, slants and shapes are read from Chromium's pixels for a few belts,
  and each color has to look like its name, and unlike the others, to ordinary color vision. Hints
  and refusals are measured in seven windows, and every screen at seven widths.
- **Printing.** Sheets of every kind, and the workshop's tallest, are printed to a PDF. For one belt
  of each kind, weaving from the charts gives the strips. Nothing is tried on paper.
- **Copying a belt's draft** to the workshop, high contrast, the longest link and a full chest.

## Playing

- **The belts** are of four kinds, from a bookmark of 6 cards to a sash of 12 cards in three packs,
  with 999 of each. A kind's link opens its lowest unrestored number, and a belt's address can be
  shared. A number always gives the same belt, since saved marks and links rely on it. So if a
  fingerprint changes, put the generator back, or give the new belts new slugs.
- **To mark a hole,** pick up a color from a spool or a stitch, and click the hole. A turn's box steps
  through forward, back and blank, and the letter beside it is the hole on top. Where a turn is lost,
  a color may rule out one of a row's two holes, and you can pin the other in the "top" column.
  "Hint" explains one step, or finds a wrong mark.
- **The keys** are listed in "How to play", which also has a card to practice on. The arrows work
  while a board has the focus, and the others anywhere outside a dialog or a text field.
- **The number of clashes** in the panel is the number of badges on the board. A stitch that's wrong
  in both color and slant counts once.
- **A hint is in sight** when it appears: its words, its button and the spot that it would change. So
  are its other lit spots, whenever they all fit beside its panel. The page scrolls if it has to.
- **The chest** lists unfinished belts above restored ones, and calls itself empty only if both lists
  are. Even a pin makes a belt unfinished. They go from bookmarks to sashes, and then links by title.
  An entry is a link with the belt's title and two tallies, and shows nothing of the answer. A
  restored belt can be printed after it's started over, and is in both lists if it's marked again.
- **A band's sheet** fits one upright A4 page. Here every turn shows a new hole, but on a real loom a
  change of direction shows the same thread again. The sheet says so, on the screen and on paper.
- **Shapes for colors** marks the spools, holes, stitches and mends, the card in hand and the band's
  threading chart, but not the strips or the loom. Where a stitch's own color survives, the shape is
  that color's, and a mend never looks like a survivor. The band's screen has the same switch, which
  isn't printed. A high-contrast theme leaves the board's, spools' and sheet's colors as they are.
- **From 320 pixels wide,** no screen scrolls sideways, and every control lies inside its panel.

## The workshop

Pick up a color and click a hole. A click on a card's letter changes its S or Z, one on its sign
moves it to the next pack, and one on a turn reverses it. The board's keys work here too. The cloth
is rewoven at every change, and "Weave the band" gives the usual band and sheet.

- **The draft** has 4 to 12 cards and 4 to 16 rows, and nothing in it is ever blank. Cards and rows
  come and go at the end, and a new one copies the last. Playing never changes it.
- **A pack with no cards** has no column anywhere, and the others keep their signs. Its turns wait
  for its next card, and meanwhile gain and lose rows with the rest.
- **The title** is cut off at 40 Unicode code points. A blank one reads "Untitled".
- **"Open in the workshop"**, on a restored belt's band, replaces your draft and title with its own.

## Setting a puzzle

"Set as a puzzle" wears your belt, and gives a link that anyone can play.

- **A hole that's on top in no row** can't be recovered, so there's no link, though there's still a
  band. You're told the first such hole, by pack and then by letter.
- **Wear** comes in tears and patches. Bare loses colors and slants until, with any one more gone,
  hints couldn't finish the belt. Heavy has the first two thirds of those losses, and Light the first
  third, rounded down. The title has no effect on the wear, and without touches, the same draft,
  title and wear always give the same link.
- **A touch** is a click on a stitch, or Enter or Space, and the arrows move among the stitches. It
  wears a whole one away, color and slant, and makes any other whole, as your draft weaves it. The
  link follows the belt, and while that differs from the chosen wear's, the line under the wears
  reads "Worn by hand." Touches leave the draft alone and have no Undo. Pressing any wear drops them.
- **A stitch that the puzzle can't spare** stays whole, and a line says why. Making others whole may
  free it. The line is under the belt, or at the window's foot. If it would cover that stitch or its
  neighbors there, it's over the cards, or at the window's top. Nothing moves as it comes or goes. A
  tap on it, or Escape outside a dialog, puts it away and changes nothing else.
- **A link** adds at most 500 characters to the site's address, and carries only the title and what
  the blank board shows. Its belt is played, saved, kept and printed like any other, and each link
  has its own marks.
- **A damaged link** says so, offers the numbered belts, and changes nothing that's saved. That's one
  that's cut short or has a character changed, or whose belt breaks the limits, has no answer or
  needs a guess.

## Saving, Undo and questions

- **Your marks, the chest, your draft and its wear** are kept in the browser, and outlast a reload.
- **Undo** lasts until you leave the belt or the workshop, or another tab changes it. It brings back
  what Start over rubbed out. A spell of typing in the title is one step.
- **A replaced draft** lasts longer. While the belt's copy is unchanged, title and all, Undo brings
  yours back, even after a reload or a trip away. Once you change the copy, that's an ordinary step.
  Only the last one is kept, and replacing a draft with the very same one loses nothing. If the
  browser refuses to save it, the page says so, and it lasts until a reload.
- **One wear is kept,** with its touches if it has any. It belongs to the draft that it was chosen
  for, whatever the title and whatever turns wait in an empty pack, and is back whenever the draft
  is that one again. Any other starts from plain Heavy. Pressing a wear or changing a stitch, in any
  draft's puzzle, takes its place, but looking at a puzzle or a refused touch doesn't.
- **"Start over" and "Open in the workshop" always ask first,** and do nothing unless the answer is
  "Rub them out" or "Replace it". "Keep them" or "Keep mine" has the focus, and Escape does the same.
  While Start over asks, no key changes a mark, and after either answer the focus is on the board.

## Known limits

- Stet's pages are experimental, and this one has been tried only in Chromium.
- A crash may lose the last minute of marks. The chest misses any that the browser refused to save.
- F, B and H do nothing on a Russian keyboard.
- About a third of the bookmarks, and two garters, have an earlier one's answer under other wear.
- A damaged address of a numbered belt, such as `?belt=sash-7.`, opens the last belt without a word.
  So does a link that's cut back to the site's bare address.
- A link's 32-bit checksum catches accidents but not forgery, and a program could solve its belt.
- Two puzzles that are set from one draft have the same title in the chest.
- A second click may not take a touch back: a frayed stitch that's made whole may then have to stay.
- When a puzzle's screen opens, the arrows do nothing until Shift+Tab or a click reaches the belt.
  The browser's Back leaves the workshop from there, and doesn't return to the draft.

## The code

It's in site/src, and starts at app.stet. A file's styles and tests lie beside it, under its name.

| Folder | What it has |
|-|-|
| rules/ | Plain functions and their claims: `weaving`, `belt` and `notes`, the solver (`deduction`, `puzzle`), `band`, the board's grid (`spot`), a link's code (`challenge`), and which belt is meant (`origin`). A proofs/ folder has lemmas |
| rules/numbered/ | The generator: `catalog`, `pattern` and `aging` |
| rules/play/ | `marking`, `counting`, `clashes`, `hint` and its `wording`, `scrolling`, and `unfinished` |
| rules/workshop/ | The draft (`sketch`, `editing`), its `wear`, and the `kept_wear` |
| state/ | The `address`, the `chest`, `saved_marks` and the `shapes_switch`. Play is `game`, and the workshop is `my_draft`, `replaced_draft`, `saved_wear` and `studio`. Both are built from `board_state`, `hand_state`, `undo_steps` and `keys` |
| views/ | The screens in play/, workshop/ and band/, the masthead and dialogs in page/, and the frames, buttons and drawings that they have in common in shared/ |
| journeys/ | Page tests that cross several screens, or measure them |
| testing/ | The tests' helpers. site/host/screenshots.mjs hands screenshots back to them |

The scripts in test/, at the project's top, try the built page in Chromium. In the code, a color is
a `Dye`, S or Z is a `Twist`, and a pack's sign is an `Emblem`.

The page uses Stet's look, icons, dialog, tooltips, shortcuts and undo. It leaves out these parts:

- extra/data_table, which is for records to sort, filter and edit as text. The board is a picture
  whose cells line up with the cards and the plan, and the printed charts are fixed diagrams.
- extra/zoomable, since the board is sized to the window, and a double click there means "back".
- widgets/tabs, since each kind of belt is an address, and so a link.
- widgets/menus, since a select for a card's pack would take the arrows from the board.
- widgets/toasts, since "Copied." has to go as soon as the link changes, and a run of refusals would
  pile up over a phone's belt.
- widgets/floating, which would put a refusal over the next stitches to be clicked.
