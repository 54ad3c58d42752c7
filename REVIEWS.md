# Reviews

## 2027-01-09, after the favorite picture (4359a9b)

**No bug found.** Everything was tried on the built page, in Chromium only.

- Played 162 random sittings at all five occasions, with about 6,500 waits, swaps, hints, presses,
  hearts and reloads. After each move, the stage, chart, roll, requests, album, stars and ribbon
  matched a separate model that knew only the cards and each habit's timing.
- Double-clicked or double-tapped 84 album hearts on four screens, held keys on the hearts and on
  "Start again", and marked throughout a real countdown, which still took ten seconds.
- Tried two tabs, Back, mistyped addresses, the help during a countdown, storage that was full,
  damaged or from before favorites, and screens from 320 to 1,920 pixels wide.
- Looked for a request that a hint calls out of reach, but that the ripples just after a swap allow.
  One swap before the first picture gave none, in 161 families.

### For the owner to decide

These are as README.md or the ticket describes them, but could hurt a player.

1. **A heart in an older tab wipes a finished album, without asking.** On Sunday Lunch 1, take the
   first picture of the ticket's case 1, and open a second tab. Finish the case in the first tab,
   mark exposure 1 in the second, and reload the first. The album and exposures 2 and 3 are gone for
   good. The ticket says that marking counts as acting, but a heart looks harmless.
2. **A browser that's killed loses the latest play.** It was killed a second after a three-star
   album of Sunday Lunch 1 was opened and marked. It came back with no pictures and no stars.
3. **Leaving keeps a hint's cost, and drops its help.** Take a hint and reload before pressing. The
   moment is gone and the fog is back, but the third star is still lost. A second hint costs no
   more.
4. **A favorite that would make the album longer isn't in it.** On Sunday Lunch 1, wait 1 and run
   right of Grandpa, wait 1 and run between Waffles and Mimi, then wait 9 and run left of Waffles.
   Mark exposure 1. The album keeps 2 and 3, and 1 is shown after it at full size. That fits both
   the brief's "fewest exposures" and the ticket's "never in the shoebox", but neither asks for it.
