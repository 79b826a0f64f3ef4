# Reviews

## 2027-01-08, at 5356987

No bug was found.

### What was tried

All of it was on the built page in Chromium, mostly by mouse, touch and key events.

- The ticket's six cases, and "Copy link" after each of two touches.
- 70 random drafts of 4 to 12 cards and 4 to 16 rows, against a weaver written apart from the
  program. The 50 with no hidden hole got 2,000 clicks, and none changed another stitch. Each
  belt's last link opened it in another browser, had one answer by a search of every plan, and
  was restored to its draft by hints. Each of the 365 refused clicks would have left a second answer.
- 32 numbered belts, with the first and last of each kind. Each has one answer, and hints restore it.
- Titles with markup, Hebrew, joined emoji, a NUL, only spaces, too many characters, and an IME.
  Links that were cut, changed, badly escaped, given tracking parameters or served from a folder.
- Replacing the draft and undoing that, the browser's Back while a question is open, coming back to
  a page that another tab has changed, full storage, and 2,500 random steps in two tabs.
- The largest draft on a phone, a chest of 200 links (0.3 s to open), and the tallest sheets on A4
  and Letter, printed in the dark theme while the band was still weaving.

Other browsers, a real phone, a screen reader and a browser crash weren't tried.

### For the owner to decide

Each of these was seen, and looks deliberate, but could hurt a user. The costliest come first.
Unless it says otherwise, each begins with the workshop's starting draft.

1. **A replaced draft is lost at a reload.** Title the draft "Mine", restore a belt, choose "Open in
   the workshop" and "Replace it", and reload. Undo is disabled, and "Mine" is gone. The question
   doesn't say that this can happen.
2. **One stray click in the draft loses every touch.** Set it on Light, and click row 2, card 4. Go
   back, click row 3's turn, press Undo, and set it again. The draft is as it was, but the puzzle is
   plain Heavy, with no warning.
3. **Many whole stitches can't be worn away,** though the ticket says that a click does so. On Heavy,
   17 of the 28 are refused, such as row 2, card 1. On Light it's 14 of 48, and on Bare both of the 2.
   That keeps SPEC.md's one answer, and README.md gives the rule.
4. **A slip can't always be clicked away.** On Heavy, click the frayed stitch at row 5, card 2. It's
   whole, and gives that row's turn away. A second click is refused, since its color is needed. Only
   dropping all the touches makes it frayed again.
5. **Trying a puzzle forgets its wear.** Choose Bare and "Play it", go back, and set it again. It's
   Heavy, so the link that's copied now isn't the one that was tried. With any touch, the wear is kept.
6. **The refusal's line covers stitches, and takes their taps.** On a screen of 390 by 844, with row
   2 at its foot, tap row 2, card 1 on Heavy. The line lies over rows 1 and 2, and a tap at row 1,
   card 1 does nothing. Waiting, tapping it and Escape don't remove it, but scrolling frees those
   rows. It covers row 13 of the largest belt at 1366 by 650.
7. **The arrows do nothing when the puzzle's screen opens.** The focus is on the heading, and Tab goes
   on to "Light", away from the belt. Shift+Tab reaches it, but nothing says so.
8. **A damaged address of a numbered belt opens another, without a word.** `?belt=sash-7.`, with a
   sentence's full stop, gives a new visitor Bookmark no. 1, and rewrites the address. A puzzle's link
   with the same full stop says that it's damaged.
