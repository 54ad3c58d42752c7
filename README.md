# Ten Seconds to Smile

A puzzle about taking a family photograph. The dog sets off the toddler, who sets off Grandpa, and
the self-timer takes ten seconds. You have four exposures to catch everyone looking well, and
certain pairs smiling together. Then you get a captioned album.

It's a web page of HTML and SVG, written in Stet. Stet's pages are experimental, and this one has
only been tried in Chromium.

    stet run --watch    # serves it at http://127.0.0.1:8080, with Node 22.15 or later
    stet test           # runs the tests, some of them in Chromium; --scripts adds those in test/
    stet prove          # proves the claims
    stet release        # writes the site to site/dist

## How to play

1. **Read the cards.** Each relative has a habit, and delayed reactions to their two neighbors.
2. **Pick a gap.** You land there five seconds after you press, and bump whoever is beside it.
3. **Choose your moment.** The chart shows what would happen if you pressed now, and row 10 is the
   picture. Fog hides the reactions that start in the last rows, so those are yours to predict.
   You can pause, step a second at a time, or take a hint.
4. **Swap two neighbors,** if someone is badly placed. You get two swaps before each exposure.
5. **Pick a favorite,** if you grow fond of a picture. Its heart keeps it out of the shoebox.

There are five occasions, from three relatives to seven, and from two rows of fog to five. Each has
999 families, and the address names the one that's posing, so a link shares the puzzle. Press `?`
for the keys. The browser remembers your stars, the mute button and each family's pictures.

## Swapping

While you choose a moment, the buttons under the cards have two neighbors change places. The X key
swaps the two beside the picked gap, and does nothing at either end.

- The family puts up with two swaps before each exposure, and swapping back counts. Unused swaps
  don't carry over, but the row does.
- A swap pauses and takes one second. The two stand in their new places from that new second on.
  It never changes the past: every act begun and every picture taken stays as it was.
- Everyone is in the row exactly once, and their habit and reactions go with them. An act is noticed
  by those next to it in the second when it begins. So a reaction that was already set off still
  comes, and nobody reacts to an act that was under way when they arrived. A swap disturbs nobody.
- The stage, the cards, the chart and the gaps' names follow the row. An arrow starts at the
  relative who caused it, wherever they now stand. The picked gap keeps its place in the row.
- Requests are about people, wherever they stand. A picture is drawn and described in the order in
  which they stood for it.
- Swaps cost no star, and par stays as it is. A three-star album that's shorter than par gets an
  "Under par" ribbon.
- A hint never swaps. It plans for the row as it stands, once the family has settled. It names any
  unmet request that the row puts out of reach, and wins what it can of the rest, stars first. If it
  can win nothing new, it only says so: no time passes, no fog lifts, and it isn't counted.
- The ripples just after a swap or a run may still allow such a request. So what a hint says of it
  begins "Once the family settles,", and is scrolled into view.

## The favorite

Every picture has a heart button, on the roll, in the album and in the shoebox.

- There's one favorite at most. Marking another picture moves the heart, and marking the favorite
  again clears it. That works at any time, takes no second and doesn't pause.
- The album still uses the fewest exposures. Of the albums that are as short, it takes one with the
  favorite if there is one, and it's made up again as soon as the heart moves. Its pages stay in the
  order taken, and a picture that it no longer needs goes to the shoebox.
- If no album that short has the favorite, the album is as it would be without one. The favorite is
  then shown after it, under "Your favorite", and isn't counted among the pictures that it needs.
- So once the album is open, every picture is shown exactly once. The favorite is at full size, with
  its heart and its caption, and never in the shoebox.
- A favorite changes no picture, request met, star or ribbon.

## Leaving and coming back

The browser keeps one sitting for each family of each occasion. Opening the family in any way brings
back its pictures, the requests met, the exposures left, the row, the swaps left, the favorite and
whether a hint was taken.

- A picture that was under review is under review again, and an open album is open again.
- If the film was wound on, you come back paused at the second of the last picture, with the ripples
  of earlier runs. Seconds waited since, the gap picked and a hint's lifted fog aren't kept.
- A swap is final, and is kept at once. If you've swapped since the last picture, or before the
  first, you come back paused at the second of the last swap.
- A press is final. If the timer was running, you come back to the review of the picture that
  staying would have given, and its stars count. Coming back plays no sound.
- The favorite is kept as soon as it's marked or cleared.
- A hint costs the third star of that sitting and of no other, even if it came before any press.
- An occasion's link, and "Next" in the album, lead to the family there whose timer was last
  started, or else to family 1. An address without a number always means family 1.
- Only "Try this family again" drops a sitting. It's offered once there's a picture, a swap or a
  hint, except while the timer runs. If it would drop pictures it asks first and says how many, and
  the clock stands still meanwhile. The first row comes back, the favorite is cleared, and the best
  stars stay.
- If a kept sitting can't be read, or couldn't have been played, that family alone starts afresh.
  That includes a swap that couldn't have been made, and a favorite that isn't one of its pictures.
  A sitting from before swaps or favorites still comes back, with none.
- If the browser can't save, the game plays on, and says that the pictures won't be kept.

## Several tabs

However many tabs are open, no move drops a kept picture or gives back an exposure, a swap or a
hint, except "Try this family again".

- When one tab changes a family's kept sitting, any other tab on that family brings it back, as a
  reload would. So a timer that was running there ends in its review, and a hint's moment is lost.
  An open question about starting again closes unanswered, and "How to play" stays open.
- A tab that only opens, waits or catches up disturbs no other. The best stars are shared, though,
  so a tab's header may show a picture's stars while its own timer is still running.
- A tab that the browser hasn't told yet catches up at its next move. That move is dropped, since it
  was chosen for another sitting. A heart still counts, unless its picture or its heart has changed.
- If the browser can't save, each tab plays on by itself. Once one of them does save, the others
  bring back its sitting, in place of the moves that they couldn't save.
- **The limit:** a browser has no lock on its storage. If two tabs move within a few milliseconds,
  only one of the two moves may be kept, and both tabs then show that one. What was kept before them
  stays, unless the move that's kept starts again.

## The keyboard

- When a gap has the focus, it's the picked gap. Left and Right then move the focus along with the
  pick. From anywhere else they only pick. They stop at the ends.
- Whatever the keyboard reaches comes into view with its focus ring, clear of the camera and of the
  warning about saving. For a gap, that's its "You" mark. It's brought back if the warning, the
  advice or a resize moves it, but you can still scroll away from it.

## High contrast

With forced colors, dark or light, the fog is hatched and the camera is solid. The stage and its
marks, the prints and their hearts, and the acts' icons in the chart keep their ordinary colors.

## The rules that it keeps

### Proved

These hold for any family and any order of moves. The files are in site/src/rules.

The proofs cover the rules, and not the page. It's only tested that the page draws what the rules
say, saves at the right moments, and gives the rules the right family, gap, row, par, fog and hints.
Nor do the proofs rule out an error that stops a move, or cover a sitting of millions of years.

**The family** (acts.stet, temper.stet, scene.stet, occasions.stet)

- The same disturbance always draws the same reaction from a relative, after the same delay,
  whatever else is going on. Nobody has two reactions to one disturbance.
- Nobody skips their habit, or does anything but that habit and their reactions.
- A relative is disturbed only when a neighbor begins an act, or the photographer lands beside them.
- Every fidget lasts two seconds, and every smile or laugh three.
- Each occasion has one more relative than the one before, and no less fog. Its fog is set to begin
  after the landing's row, and to cover the picture's row.

**Pictures** (sitting.stet, scene.stet, pictures.stet)

- The photographer lands five seconds after the press, and the shutter fires at ten. A second press
  can't restart the timer, and winding on can't cancel it.
- A picture has exactly the poses and the row present when the shutter fires, and is judged on those
  poses. Nothing done later can alter it.
- A relative looks well unless they're fidgeting. A pair counts only if both are smiling or laughing
  in the same picture.
- A sitting has four pictures at most, and its requests never change. Winding on ends it exactly
  when the film is used up or every request is met.

**Swaps** (sitting.stet, scene.stet)

- You can swap two neighbors exactly when you're choosing a moment and have a swap left. You have
  two at the start and after each picture, and can never make three without a picture between.
- A swap takes one second, uses one swap, and moves those two and nobody else. It changes nobody's
  habit or reactions, and everyone is still in the row exactly once.
- A swap never changes the past: every act begun, earlier row and picture stays as it was.

**The album and the favorite** (album.stet, sitting.stet)

- The album uses the fewest exposures that cover all the requests met, whichever picture is the
  favorite. Its pages are in the order taken.
- It has the favorite if any album that short does. Otherwise it's the same as with no favorite.
- Every picture gets exactly one place: the album, the shoebox or, for the favorite alone, a frame
  of its own. The favorite is never in the shoebox.
- Marking moves or clears the heart and does nothing else. It takes no second, and changes no
  picture, request met, star or ribbon.
- The favorite is always a picture that has been taken. A new sitting has none, and no move but
  marking changes it.

**Stars** (stars.stet)

- You get the first star exactly when every request to look well is met, and the second when every
  request is. The third also needs an album no longer than par, and no hint.
- You get the ribbon exactly when a three-star album is shorter than par.

**Leaving and coming back** (kept.stet, sitting.stet)

- A sitting comes back from its own save with the same pictures, ripples, swaps, row and favorite.
  A review or an album is open again, and a timer that was running gives the review of its picture.
- Its clock goes back to the last picture or swap, so the moment that a hint found is lost too.
- Coming back never returns an exposure or a swap. A hint counts for the rest of its sitting.
- Those three rules need the save to be the sitting's latest, which it isn't if saving failed or
  another tab has moved since. They also need the link to bring up the same family, which is only
  tested.
- Even a damaged save can't bring back more than four pictures, or a press or swap that the rules
  wouldn't have allowed.

### Only tested

- Nothing done with one family changes what's kept for another. Each has its own key in the
  browser's storage.
- The page's side of leaving and coming back: the links, starting again, and storage that's old
  (from before swaps or favorites too), damaged or full. A script checks Back to a page that
  Chromium has frozen.
- Several tabs. Three of them make 600 moves at random, while one is never told of a save and the
  storage is sometimes full. No save may take back what was kept. A script has two of Chromium's
  own tabs move in the same millisecond.
- A gap that has the focus is the picked one, after keys, clicks, drags and another tab's swaps.
- Whatever Tab reaches is in view, which is measured at seven sizes of window.
- With forced colors, the fog looks foggy, no icon loses its contrast, and no heart covers more. A
  script reads Chromium's pixels on six screens, in both schemes. It hasn't been tried on Windows.
- The heart buttons, by mouse, keyboard and finger, and that marking doesn't pause or delay the
  shutter. A favorite that's set apart is measured against the album's pages.
- The Paused badge is above every bubble, on one crowded stage at five sizes of screen.
- The swap buttons and the key, and that the stage, cards, chart, prints and captions follow the
  row. The buttons' size and their distance from the gaps are measured on a phone's screen.
- Bubbles don't overlap, on three crowded stages. Everyone on Snow Day has a scarf and a hat or
  earmuffs, and a person's are drawn before their face, hands and phone.
- Smiles are yellow and no fidget is, and the words on the bars lie over the arrows on one crowded
  chart.
- Every one of the 4,995 families can be pleased in par with no swap, which is two or three
  pictures. A test plays each of them by following its hints.
- A link always brings up the same family. A fingerprint of each occasion's 999 families is kept in
  family.tests, so any change to the generator that alters one fails there.
- Hints win as many stars, short of the third, as the film that's left allows, and then as many
  requests. That's tested on generated sittings, against every other way to fill the roll. Both
  sides wait for the ripples of earlier runs to die down, so neither makes use of those. It's tested
  in swapped rows too, along with which requests a hint calls out of reach.
- While there's film enough, a hint is the most useful press of a shortest plan. Picking the most
  useful from a list is proved. That the plan is shortest, and that the picture comes out as
  planned, are tested on generated cases.
- The chart has just the acts and arrows that then happen, apart from those in the fog. That's
  tested on generated families, and one crowded chart is measured on the screen.
- The captions fit their pictures. Each wording is checked by hand, and the names on generated
  pictures.
- Which of two equally short albums wins, on every roll of four pictures of three people, with each
  favorite and with none.
- Each pose is drawn as what it is. The tests look for its shapes, such as shut eyes or a phone, on
  a person and on the dog. It's proved only that no fidget is assigned the eyes of a good face.
- Notes are played only from the press to the click, and none is begun while Mute is on. A fake
  speaker counts them.
- The rest of what the page draws and does, including that a tick is one second and that the best
  stars are saved. The page tests compare it with answers worked out by hand, and with the rules
  through a whole sitting at each occasion.

### Not checked

No test checks what a note sounds like, or that the browser plays it, and nobody has checked by ear.
Nor does any test judge the other colors, the scenery or the animations. All 4,995 sittings were
once saved by hand in Chromium, and took about 0.9 of the 5 MB that a site has. That was before
swaps, and eight of those roughly double the size of a sitting.

## Where the brief was silent

- Time moves in whole seconds. A press starts a fresh one, so the timer takes ten full seconds.
- In a hidden tab the timer may run slow, and the picture is the same.
- A relative who is busy still reacts, so acts can overlap. A fidget then hides a smile, and the
  hidden act gets a small bubble of its own, above the main one.
- The photographer is in each picture but isn't judged, and doesn't block a ripple.
- A sitting ends when the film runs out or every request is met.
- If the film is too short for every request, a hint puts everyone looking well before the pairs,
  since that's the first star. If the row puts that star out of reach, it wins the most requests.
- What a hint says about the row stays until a swap, or the next exposure. A swap after a hint
  leaves the fog lifted. A hint that can win nothing doesn't pause, and isn't kept.
- A double tap or a held key makes one swap, and doesn't swap back.
- An arrow from someone who has been swapped away starts at the top edge of their column.
- A swap doesn't change the family that an occasion's link leads to, and starting again doesn't ask
  before it drops swaps alone.
- If two albums would be as short, and the favorite doesn't settle it, the one that does without the
  later picture wins. The other pictures that aren't needed are shown apart from it, in a shoebox.
- When a heart moves its picture into the shoebox or out of it, the focus follows. A held key marks
  once. Marking doesn't change the family that an occasion's link leads to.
- A favorite that meets no request is credited with its exposure's number alone.
- A review that's brought back shows the gap of its press, and the family is paused once you wind
  on.
- Starting again leaves the pause and the gap as they were.
- The occasion that's being played is a label and not a link, even if its last press was with
  another family.
- The warning that pictures won't be kept shows from a save that fails until one works, in any tab
  on that family.
- If a kept sitting is erased or made unreadable while it's open, the tab plays on and saves again.
- A browser that crashes may lose its last minute of saves, as it may with the stars.

## The code

| In site/src | What's there |
|-|-|
| rules/ | The game, with no vars or views. Start with acts, temper, row, scene and sitting. |
| art/ | The people, the dog and the scenery, in SVG. |
| views/ | The parts of the page. game.stet holds the state and the clock. |
| keeper.stet | Saves the sitting, and notices when another tab has changed it. |
| progress.stet, sound.stet | The saved stars and last families played, and the beeps and noises. |

The page uses Stet's look, icons, dialog, tooltips and shortcuts. It leaves out widgets/tabs, since
the occasions are links to addresses, and extra/data_table, since the chart is a drawing with no
records to sort. It leaves out toasts because a picture's verdict has to stay until the player moves
on, and the warning about saving for as long as it's true. It leaves out extra/sortable, since that
drags someone any distance, where a swap is one final step by a button that names both people.
