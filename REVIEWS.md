# Reviews

## 2027-01-08, at 5356987

No bug was found.

### What was tried

All of it was on the built page in Chromium, mostly by mouse, touch and key events.

- The ticket's six cases, and "Copy link" after each of two touches.
- 70 random drafts of 4 to 12 cards and 4 to 16 rows, against a weaver written apart from the
  program. The 50 with no hidden hole got 2,000 clicks, and none changed another stitch. Each
  belt's last link opened it in another browser, had one answer by a search of every plan, and
  was restored to its draft by hints. Each of the 365 refused clicks would have left a second answer.
- 32 numbered belts, with the first and last of each kind. Each has one answer, and hints restore it.
- Titles with markup, Hebrew, joined emoji, a NUL, only spaces, too many characters, and an IME.
  Links that were cut, changed, badly escaped, given tracking parameters or served from a folder.
- Replacing the draft and undoing that, the browser's Back while a question is open, coming back to
  a page that another tab has changed, full storage, and 2,500 random steps in two tabs.
- The largest draft on a phone, a chest of 200 links (0.3 s to open), and the tallest sheets on A4
  and Letter, printed in the dark theme while the band was still weaving.

Other browsers, a real phone, a screen reader and a browser crash weren't tried.

### For the owner to decide

Each of these was seen, and looks deliberate, but could hurt a user. The costliest come first.
Unless it says otherwise, each begins with the workshop's starting draft.

1. **A replaced draft is lost at a reload.** Title the draft "Mine", restore a belt, choose "Open in
   the workshop" and "Replace it", and reload. Undo is disabled, and "Mine" is gone. The question
   doesn't say that this can happen.
2. **One stray click in the draft loses every touch.** Set it on Light, and click row 2, card 4. Go
   back, click row 3's turn, press Undo, and set it again. The draft is as it was, but the puzzle is
   plain Heavy, with no warning.
3. **Many whole stitches can't be worn away,** though the ticket says that a click does so. On Heavy,
   17 of the 28 are refused, such as row 2, card 1. On Light it's 14 of 48, and on Bare both of the 2.
   That keeps SPEC.md's one answer, and README.md gives the rule.
4. **A slip can't always be clicked away.** On Heavy, click the frayed stitch at row 5, card 2. It's
   whole, and gives that row's turn away. A second click is refused, since its color is needed. Only
   dropping all the touches makes it frayed again.
5. **Trying a puzzle forgets its wear.** Choose Bare and "Play it", go back, and set it again. It's
   Heavy, so the link that's copied now isn't the one that was tried. With any touch, the wear is kept.
6. **The refusal's line covers stitches, and takes their taps.** On a screen of 390 by 844, with row
   2 at its foot, tap row 2, card 1 on Heavy. The line lies over rows 1 and 2, and a tap at row 1,
   card 1 does nothing. Waiting, tapping it and Escape don't remove it, but scrolling frees those
   rows. It covers row 13 of the largest belt at 1366 by 650.
7. **The arrows do nothing when the puzzle's screen opens.** The focus is on the heading, and Tab goes
   on to "Light", away from the belt. Shift+Tab reaches it, but nothing says so.
8. **A damaged address of a numbered belt opens another, without a word.** `?belt=sash-7.`, with a
   sentence's full stop, gives a new visitor Bookmark no. 1, and rewrites the address. A puzzle's link
   with the same full stop says that it's damaged.

## 2027-01-09, at 9d8779a

One small bug was found, in the layout. No answer was wrong, and nothing panicked.

### The bug

**The workshop's form runs off a narrow phone.** Open the workshop on a touch screen of 320 by 568,
and go up to 12 cards and 16 rows. The form should fit, as the masthead and a sash's board do at that
width. But the page is 342 pixels wide and scrolls sideways: the title's field and the rows' stepper
stick out of their panel, and "Add a row" is mostly off the screen. The starting draft overflows
too, by 4 pixels. At 344 the stepper still crosses the panel's edge, and at 360 it fits.

### What was tried

This review looked where the last one didn't. It was all on the built page in Chromium.

- All 3,996 numbered belts, against a search of every plan that was written apart from the program.
  Each has one answer, and a spool for every dye in it.
- 6,000 random clicks, keys, pins, Undos and Redos on 24 belts, 8 of them from links. The badges and
  their number matched a separate count at every step. Hints then restored each belt, and all 1,767
  of them were right about the mark that they named.
- The ticket's "same link as before", against a build of 4808419. 60 random drafts at each wear give
  the same 180 links, each opens the same belt, and that build's chest and marks are read back.
- 600 forged links with good checksums. The 66 with one answer open. The rest, with no answer,
  several, an empty pack or a broken limit, are called damaged.
- Blocked storage, where the page plays on and says that it can't save. A killed browser, which lost
  marks and a draft that were 1 second old, and kept those that were 10 and 70 seconds old.
- Double clicks and double taps on buttons that change the screen, a held Enter in "Start over",
  Caps Lock, French and Russian keyboards, Ctrl+Z in and out of the title, and half an emoji there.
- A sash by hints on five small screens, Tab through a chest of long titles, a chest of 3,996
  restored belts (0.4 s to open, at a quarter of the speed), and A4 sheets with the widest titles.

Other browsers, a real phone and a screen reader still haven't been tried.

### For the owner to decide

These follow on from the last review's eight, and the costliest come first.

9. **The browser's Back also loses a replaced draft.** Title the draft "Mine", restore Bookmark no. 1,
   and choose "Open in the workshop" and "Replace it". Press Back, as someone who regrets it might,
   and then Forward. Undo is disabled, and "Mine" is gone. Back on the puzzle's screen does the same,
   since it leaves the workshop and doesn't return to the draft.
10. **On a phone, "Look here" often points at nothing in sight.** At 390 by 664, restore Sash no. 3
    by hints. For 32 of the 112, every lit spot is under the hint's own panel or off the screen,
    until you scroll. The first is the 31st, about row 4.
11. **A third of the bookmarks repeat an earlier one's answer.** That's 342 of the 999, beginning with
    no. 46, which has the draft and band of no. 18. Only the wear differs. Two garters repeat too.
    README.md promises that numbers keep their belts, so new ones would need new addresses.
12. **The chest can't tell one draft's puzzles apart.** Play the starting draft on Heavy and on Light,
    and make a mark in each. Both entries read "Untitled", with the same tallies. Every touch makes
    another such link.
13. **F, B and H do nothing on a Russian keyboard,** though Ctrl+Z works there.
