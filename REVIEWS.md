# Reviews

## 2027-01-09, of 91fed64

I played the built page in Chromium, by mouse and keys, in several tabs:

- The main steps of the ticket's seven cases, and a hill that was copied, finished and sent back.
- Links that came twice, during the count, after a removal and with storage full. Links with odd
  titles and huge numbers, and one to a full-size hill with the bulkiest title (1,323 characters).
- Damaged saves, a tab on the last release, a long run of Undo, and a stroke undone and redone.
- 464 random drafts with no walls, against a separate program. The verdicts, scores, paths and
  fewest marks all agreed.

### Bugs

**1. Opening a link can wipe out what another tab has just saved, stars included, with no notice.**

- *Input.* Have ten hills of your own, each a played copy of Black Moss. In one tab, build the 52 fold
  on Home Paddock (`build_first_fold` in playing.tests), and send the dog. Open the small Little Nook
  link in a new tab, and 0.3 s later, while that's loading, press D in the first to skip ahead. It
  shows "Your best: 52" and two stars.
- *Right answer.* Little Nook is added, and the 52 and its stars stay. The ticket says that no link
  changes a best fold on any hill, and README.md that a star which has been shown is never taken back.
  Its limit excuses only tabs that "save within a few milliseconds".
- *What happened.* The new tab saved 0.8 s after the first. The best and both stars went from the first
  tab and from the save, though its report still said 52. This happened in 9 of 12 tries, with 10 or 29
  hills and the key pressed 0.1 to 0.7 s after opening the link. In those nine, the two saves were 0.1
  to 0.9 s apart.
- *Also.* Open links to two different hills, each in a new tab. One hill is lost, and its tab shows Home
  Paddock with no notice. I saw that with the links up to 0.4 s apart and 25 hills, up to 0.1 s apart
  and 5 hills, and at the same moment with none.

**2. Small: a screen reader is told that a maker's fold is the old shepherd's.** On Little Nook, press
"Maker's fold" and then "Show me how". The picture should be named as the maker's, as it is in the rest
of that sheet. Its label is "The old shepherd’s walls".

**3. Small: a wide title pushes a notice's Dismiss button off a phone's screen.** At 360 pixels, open
the small link and then the wide one, both titled with 30 W's. The notice should wrap, as the heading
does. The page becomes 498 pixels wide. Three more ordinary long titles fitted.

### For the owner to decide

These all do what README.md says, but could hurt a player.

- **An earlier link brings the second copy back.** After the small link and the wide one, the small link
  adds another Little Nook. With 30 hills it's refused, though the ticket has links that were sent
  "still open". Should it open the improved hill?
- **A title has to be typed again exactly.** A copy starts with no title, and "Little  Nook" with two
  spaces looks like "Little Nook" on the page. A friend's wider fold then adds a hill that looks alike.
- **Damage to a fold that's no longer used loses an improved hill.** One wrong letter in the small
  fold lost Little Nook, its walls and its stars, though the wide fold was whole. There was a notice.
- **A save that lacks only its last character loses every hill and star.** There's a notice, and the text
  is set aside, but a player has no way to get anything back from it.
- **Damage to one digit can merge two hills** that came from the same link, with a notice.
- **A link that's opened over a draft makes its last stroke final,** since Undo is forgotten.
- **Kept stars,** the question at the top of README.md, is still open. A best of 7 shows as three lit stars
  beside "10" and "13".

One of README.md's limits didn't hold as written, to the player's good. An open tab on the last release
didn't save over a wider fold. It said "Your changes couldn't be saved on this device."

## 2027-01-09, a second review, of a345f21

I looked where the first review didn't, on the built page in Chromium. I didn't try its findings again,
and the code hasn't changed since.

- 500 random drafts with walls, half of them the old shepherd's folds a little disturbed, against a
  separate program. The verdicts, scores and fewest marks all agreed, and every path could be walked.
- About 4,000 random steps in two tabs, by mouse and by touch, with keys, right clicks, a second finger
  and links in the middle of a drag. There was no error, and the sections on show were the saved ones.
- Storage that's blocked, cleared, or full and then freed. Damage under two open tabs, Back and Forward,
  a frozen tab, and a dog who passes in one window while walls are turned in another.
- Double clicks, small and sideways screens, 14 odd titles from typing to link, and 30 full-size hills.

### Bugs

**1. After one failed save, a tab can stop saving until it's reloaded, though there's room again.** It's
rare, since storage has to have been full, but all later work in that tab is lost.

- *Input.* Open the small Little Nook link, and fill the site's storage with other keys. Lay the Rod on
  E4 to G4, and dismiss "Your changes couldn't be saved on this device." Delete those keys. In a second
  tab, go to Raven Scar, and close that tab. In the first, score 7 with the small fold. Then copy the
  hill, and finish it as "Mine". Reload.
- *Right answer.* The 7, its three stars and "Mine" are kept, as they are if the second tab saves
  nothing. README.md excuses a save that fails, but there was room for these. If the tab can't save any
  more, it should say so.
- *What happened.* The page showed the stars and the new hill, with no further notice. After the reload,
  the walls, the best, the stars and "Mine" had all gone. Making room by removing another hill in the
  second tab lost the walls, the best and the stars in the same way.

**2. In a narrow window that's wider than it's tall, the hill shrinks until it can't be played.**

- *Input.* Open the page at 412 by 380 pixels, which is about half of a phone's split screen.
- *Right answer.* A hill that's large enough to build on. At 412 by 413 it's 346 pixels wide.
- *What happened.* The whole hill is 28 pixels wide, and the key to the map runs off the screen. It's 6
  pixels wide at 390 by 330, and can't be seen at 360 by 300. On a desktop it's 101 pixels wide at 500
  by 480, and 28 at 427 by 240, which is a 1280 by 720 page zoomed to 300%.
- *Also.* On a phone that's held sideways, at 568 by 320 or 667 by 375, the brushes' names run into each
  other. The brushes still work.

**3. Small: a double click on "Start with a copy" paints a square of the copy.**

- *Input.* At 1280 by 900, open the small Little Nook link, choose "Make a hill", and double-click the
  middle of "Start with a copy". Title it "Little Nook", finish it with the wide fold, and open its link
  in a browser that has only the small one.
- *Right answer.* The copy has the hill's own ground, so its link improves that hill from 7 to 14.
- *What happened.* G5 turned from thin to lush. It's outside the fold, so the score was still 14, and the
  link added a second Little Nook. That's what the ticket was meant to stop. Undo would mend it, if the
  maker noticed. A copy of Home Paddock was changed at 1280 by 900, 1440 by 900 and 1920 by 1080, but
  not at 1366 by 768. A double tap on a phone did no harm.

### For the owner to decide

- **A dismissed "couldn't be saved" doesn't come back while saves go on failing.** That's what hides
  bug 1. Should each new best or finished hill that isn't saved bring it back?
- **The list of hills is slow when it's full.** With 30 full-size hills it takes 1 s to open and 0.7 s
  to remove one. With the processor slowed four times, as for a phone, that's 4 s and 3 s.
- **A title can be invisible.** One zero-width space counts as a title, and the hill can be finished.
- **R doesn't turn a wall on a Russian keyboard layout,** where that key types "к".
