# Reviews

## 2027-01-09, after the favorite picture (4359a9b)

**No bug found.** Everything was tried on the built page, in Chromium only.

- Played 162 random sittings at all five occasions, with about 6,500 waits, swaps, hints, presses,
  hearts and reloads. After each move, the stage, chart, roll, requests, album, stars and ribbon
  matched a separate model that knew only the cards and each habit's timing.
- Double-clicked or double-tapped 84 album hearts on four screens, held keys on the hearts and on
  "Start again", and marked throughout a real countdown, which still took ten seconds.
- Tried two tabs, Back, mistyped addresses, the help during a countdown, storage that was full,
  damaged or from before favorites, and screens from 320 to 1,920 pixels wide.
- Looked for a request that a hint calls out of reach, but that the ripples just after a swap allow.
  One swap before the first picture gave none, in 161 families.

### For the owner to decide

These are as README.md or the ticket describes them, but could hurt a player.

1. **A heart in an older tab wipes a finished album, without asking.** On Sunday Lunch 1, take the
   first picture of the ticket's case 1, and open a second tab. Finish the case in the first tab,
   mark exposure 1 in the second, and reload the first. The album and exposures 2 and 3 are gone for
   good. The ticket says that marking counts as acting, but a heart looks harmless.
2. **A browser that's killed loses the latest play.** It was killed a second after a three-star
   album of Sunday Lunch 1 was opened and marked. It came back with no pictures and no stars.
3. **Leaving keeps a hint's cost, and drops its help.** Take a hint and reload before pressing. The
   moment is gone and the fog is back, but the third star is still lost. A second hint costs no
   more.
4. **A favorite that would make the album longer isn't in it.** On Sunday Lunch 1, wait 1 and run
   right of Grandpa, wait 1 and run between Waffles and Mimi, then wait 9 and run left of Waffles.
   Mark exposure 1. The album keeps 2 and 3, and 1 is shown after it at full size. That fits both
   the brief's "fewest exposures" and the ticket's "never in the shoebox", but neither asks for it.

## 2027-01-09, a second look at the same code (c7b9ffb)

**Two small bugs, both for keyboard players.** Neither loses a picture or misjudges one. This review
used the site that `stet release` makes, in Chromium only, and looked where the first didn't.

- Followed the focus through Tab, the arrows and controls that become disabled. Tried the keys with
  Ctrl, Alt and Caps Lock, and double-tapped the dialogs' buttons on seven screens.
- Opened all 4,995 families in the browser and took a hint in each. None failed, or took a second to
  open. The families' tests also pass as JavaScript, so their fingerprints are the same there.
- Played a sitting in the build from before favorites, and took it to this one, back and forward
  again. Tried blocked storage, links with tracking parameters, and Back to a frozen page three
  times.
- Measured that a countdown makes sound, before and after Back. Nobody has listened to it.
- Tried dark mode, high contrast, a phone on its side, a slow processor and a hidden tab.
- Searched 920 families for a wrong "out of reach", after one swap or two at each second.

### Bugs

1. **Left and Right move the picked gap but not the focus, so Space undoes the choice.**
   - Input: on Sunday Lunch 1, press Shift+Tab three times, which reaches "Right of Grandpa". Press
     Left three times, and then Space.
   - Right answer: "Left of Waffles" has the focus and stays picked. The gaps are radio buttons,
     whose focus follows the arrows, as it does here with Up and Down.
   - What it did: "You" moved to the far left, but the focus and its ring stayed at the far right.
     Space then picked the far right again. Up in place of Space jumped two gaps to the right.
     Clicking a gap and then pressing Right and Space loses the choice too, and S then spends an
     exposure on the wrong gap.
2. **In a narrow window, Tab goes to buttons that are hidden behind the camera.**
   - Input: open Sunday Lunch 1 in a window of 900 by 600 or 683 by 650. Press Tab 13 times, which
     reaches "Swap Waffles and Mimi".
   - Right answer: the button scrolls into view, as a heart does. A swap is final, so the player has
     to see which one they're on.
   - What it did: the camera covered the whole button, and no focus showed anywhere. At 900 by 600,
     Space made the swap unseen. On Snow Day 5 with two pictures, all six swap buttons and "Try this
     family again" were hidden at that size.

### For the owner to decide

The four points above are still open.

5. **A hint can say that nothing is left to win, when a press in that very second wins three
   stars.** On Sunday Lunch 191, wait 5 and run between Biscuit and Juno. Wind on, swap Juno and
   Grandpa, and take a hint. It says "A hint can win nothing new in this row." Run between Grandpa
   and Juno at once: that meets the last request, for three stars. README.md allows for this, but
   the page doesn't say that a hint ignores the ripples of a swap. It's rare: the search found such
   a request in 3 of the 920 families (also Birthday 94 and Snow Day 9).
6. **The timer takes 19 seconds in a hidden tab.** Start it and switch to another tab. README.md
   says ten. It took 10.0 in front, and 10.7 with the processor slowed six times. The verdict was
   the same each time. Chromium's own sound was off, and it may treat a tab that's heard better.
7. **High contrast hides part of the game.** With forced colors on Snow Day 5, the chart's fog has
   only its label, and a smile's icon in the chart is white on yellow. On the roll, the favorite's
   heart becomes a square of color that hides two relatives.
