# Reviews

## 2027-01-09, of 91fed64

I played the built page in Chromium, by mouse and keys, in several tabs:

- The main steps of the ticket's seven cases, and a hill that was copied, finished and sent back.
- Links that came twice, during the count, after a removal and with storage full. Links with odd
  titles and huge numbers, and one to a full-size hill with the bulkiest title (1,323 characters).
- Damaged saves, a tab on the last release, a long run of Undo, and a stroke undone and redone.
- 464 random drafts with no walls, against a separate program. The verdicts, scores, paths and
  fewest marks all agreed.

### Bugs

**1. Opening a link can wipe out what another tab has just saved, stars included, with no notice.**

- *Input.* Have ten hills of your own, each a played copy of Black Moss. In one tab, build the 52 fold
  on Home Paddock (`build_first_fold` in playing.tests), and send the dog. Open the small Little Nook
  link in a new tab, and 0.3 s later, while that's loading, press D in the first to skip ahead. It
  shows "Your best: 52" and two stars.
- *Right answer.* Little Nook is added, and the 52 and its stars stay. The ticket says that no link
  changes a best fold on any hill, and README.md that a star which has been shown is never taken back.
  Its limit excuses only tabs that "save within a few milliseconds".
- *What happened.* The new tab saved 0.8 s after the first. The best and both stars went from the first
  tab and from the save, though its report still said 52. This happened in 9 of 12 tries, with 10 or 29
  hills and the key pressed 0.1 to 0.7 s after opening the link. In those nine, the two saves were 0.1
  to 0.9 s apart.
- *Also.* Open links to two different hills, each in a new tab. One hill is lost, and its tab shows Home
  Paddock with no notice. I saw that with the links up to 0.4 s apart and 25 hills, up to 0.1 s apart
  and 5 hills, and at the same moment with none.

**2. Small: a screen reader is told that a maker's fold is the old shepherd's.** On Little Nook, press
"Maker's fold" and then "Show me how". The picture should be named as the maker's, as it is in the rest
of that sheet. Its label is "The old shepherd’s walls".

**3. Small: a wide title pushes a notice's Dismiss button off a phone's screen.** At 360 pixels, open
the small link and then the wide one, both titled with 30 W's. The notice should wrap, as the heading
does. The page becomes 498 pixels wide. Three more ordinary long titles fitted.

### For the owner to decide

These all do what README.md says, but could hurt a player.

- **An earlier link brings the second copy back.** After the small link and the wide one, the small link
  adds another Little Nook. With 30 hills it's refused, though the ticket has links that were sent
  "still open". Should it open the improved hill?
- **A title has to be typed again exactly.** A copy starts with no title, and "Little  Nook" with two
  spaces looks like "Little Nook" on the page. A friend's wider fold then adds a hill that looks alike.
- **Damage to a fold that's no longer used loses an improved hill.** One wrong letter in the small
  fold lost Little Nook, its walls and its stars, though the wide fold was whole. There was a notice.
- **A save that lacks only its last character loses every hill and star.** There's a notice, and the text
  is set aside, but a player has no way to get anything back from it.
- **Damage to one digit can merge two hills** that came from the same link, with a notice.
- **A link that's opened over a draft makes its last stroke final,** since Undo is forgotten.
- **Kept stars,** the question at the top of README.md, is still open. A best of 7 shows as three lit stars
  beside "10" and "13".

One of README.md's limits didn't hold as written, to the player's good. An open tab on the last release
didn't save over a wider fold. It said "Your changes couldn't be saved on this device."
