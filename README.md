# Ten Seconds to Smile

This is a puzzle about taking a family photograph. The dog sets off the toddler, who sets off
Grandpa, and you predict how those fidgets will spread before you start the camera's self-timer. You
try to catch everyone looking well and certain pairs smiling together, and then you get a captioned
album.

## Running it

The game is a web page of HTML and SVG, written in Stet. Stet's pages are experimental, and this one
has only been tried in Chromium.

    stet run --watch    # serves it at http://127.0.0.1:8080, with Node 22.15 or later
    stet test           # runs the tests, some of them in Chromium; --scripts adds those in test/
    stet prove          # proves the claims
    stet release        # writes the site to site/dist

## Playing a sitting

A sitting is one roll of film with one family. Press `?` for the help and the keys.

1. **Read the cards.** Each relative has a habit, and delayed reactions to their neighbors.
2. **Pick a gap** to run to. You bump whoever is beside it when you land.
3. **Choose your moment.** The chart shows what would happen if you pressed now, and row 10 is the
   picture. Fog hides the reactions that start in the last rows, so those are yours to predict. You
   can pause, wait a second at a time, swap two neighbors or take a hint.
4. **Start the timer,** review the picture, and wind the film on.
5. **Open the album** at the end. You can give your favorite picture a heart.

### A worked Sunday Lunch 1

The page opens on this family. If you've played it before, first choose "Try this family again".

1. The clock is running as the page opens, so pause it. Then choose "Wait 1 s" until Waffles's Woof
   is in rows 5 and 6 of the chart.
2. Pick the gap between Waffles and Mimi, and start the timer. Your bump makes Waffles sneeze and
   Mimi laugh at 7. He smiles at her laugh, and she laughs again at his sneeze, while Grandpa poses
   nicely. That meets 4 of the 5 requests.
3. Wind the film on. The family is still paused, so choose "Wait 1 s" nine times.
4. Pick the gap left of Waffles, and start the timer. Mimi laughs at his sneeze, and Grandpa laughs
   at the face that she made. Waffles is barking, but he already has a good picture.
5. Open the album. It has both pictures, and three stars.

## What is proved, and what is only tested

Each subject below says which of its rules are which. A proved rule holds for any family and any
order of moves. The proofs cover the game's rules, and not the page. It's only tested that the page
draws what the rules say, saves when they ask, and gives them the right family, gap, row, par, fog
and hints. Those tests use answers worked out by hand, and a whole sitting at each occasion. Nor do
the proofs rule out an error that stops a move, or cover a sitting of millions of years.

Nobody has listened to the notes, and no test checks that the browser plays them. No test judges the
scenery, the animations or any color that isn't named below.

## The rules

### The brief's three

All three are proved.

1. A picture has exactly the poses and the row present when the shutter fires, and is judged on
   those poses. Nothing done later can alter it.
2. The same disturbance always draws the same reaction from a relative, after the same delay,
   whatever else is going on.
3. The album uses the fewest exposures that cover all the requests met, whichever picture is the
   favorite.

### The family

These are proved.

- Nobody skips their habit, has two reactions to one disturbance, or does anything but that habit
  and their reactions.
- A relative is disturbed exactly when a neighbor begins an act, or the photographer lands beside
  them. So a swap disturbs nobody, and the photographer blocks no ripple. A reaction that was set
  off before a swap still comes, and nobody reacts to an act that was under way when they arrived.
- Every fidget lasts two seconds, and every smile or laugh three. Acts can overlap, and a fidget
  then hides a smile.
- Each occasion has one more relative than the one before, and no less fog. Its fog is set to begin
  after the landing's row, and to cover the picture's row.

These are only tested.

- There are five occasions, from three relatives to seven, and from two rows of fog to five.
- Each has 999 families, and the address names the one that's posing. A link always brings up the
  same family, and an address without a number means family 1.
- All 4,995 families can be pleased with no swap in par, which is two or three pictures.

### The timer and the pictures

These are proved.

- The photographer lands five seconds after the press, and the shutter fires at ten. A second press
  can't restart the timer, and winding on can't cancel it.
- A relative looks well unless they're fidgeting. A pair counts only if both are smiling or laughing
  in the same picture.
- A sitting has four pictures at most, and its requests never change. Winding on ends it exactly
  when the film is used up or every request is met.

These are only tested.

- Time moves in whole seconds, and a press starts a fresh one.
- The photographer is in each picture, but isn't judged.
- Each caption fits its picture.

In a hidden tab the timer may run slow, and the picture is the same. That was seen by hand.

### Swaps

These are proved.

- You can swap two neighbors exactly when you're choosing a moment and have a swap left. You have
  two at the start and after each picture, so unused ones don't carry over. Swapping back counts,
  and you can never make three swaps without a picture between.
- A swap takes one second, and moves those two and nobody else from that new second on. Everyone is
  still in the row exactly once, with their own habit and reactions.
- A swap never changes the past: every act begun, earlier row and picture stays as it was.

These are only tested.

- You swap with the buttons under the cards, which on a phone are a finger wide and well away from
  the gaps. The X key swaps the two beside the picked gap, and does nothing at either end.
- A swap pauses. A double tap or a held key makes one swap, and doesn't swap back.
- The row carries over to the next exposure. The stage, the cards, the chart and the gaps' names
  follow it, and the picked gap keeps its place.
- Requests are about people, wherever they stand. A picture is drawn and described in the order in
  which they stood for it.

### Hints

It's proved that a hint counts for the rest of its sitting, and that the planner picks the most
useful press from a list. The rest is only tested, with the planning tried on generated sittings.

- A hint skips to a good moment, picks the gap and pauses. It lifts the fog until the next exposure,
  even if you then swap.
- It never swaps. It plans for the row as it stands, once the family has settled.
- While there's film enough, it's the most useful press of a shortest plan, and the picture comes
  out as planned.
- Hints win as many stars, short of the third, as the film that's left allows in a settled family,
  and then as many requests. So everyone looking well comes before the pairs, unless the row puts
  that out of reach.
- A hint names any unmet request that the row puts out of reach, until a swap or the next exposure.
  The ripples just after a swap or a run may still allow it, so those words begin "Once the family
  settles,". They're scrolled into view.
- A hint that can win nothing new only says so. It doesn't pause, no time passes, no fog lifts, and
  it isn't counted or kept.

### The album and the favorite

These are proved.

- The album's pages are in the order taken. It has the favorite if any album that short does, and
  is otherwise the same as with no favorite.
- Every picture gets exactly one place: the album, the shoebox or, for the favorite alone, a frame
  of its own. The favorite is never in the shoebox.
- There's one favorite at most, which is a picture that has been taken, and a new sitting has none.
  Giving the heart to another picture moves it, and giving it to the favorite clears it. No other
  move changes it.
- Giving the heart takes no second, and changes no picture, request met, star or ribbon.

These are only tested.

- If two albums are as short, and the favorite doesn't settle it, the one that does without the
  later picture wins.
- Every picture has a heart button, on the roll, in the album and in the shoebox. It works at any
  time by mouse, keyboard or finger, and doesn't pause or delay the shutter. A held key counts once.
- The album is made up again as soon as the heart moves.
- A favorite that isn't in the album is shown after it, under "Your favorite", at full size with its
  heart and its caption. It isn't counted among the pictures that the album needs.
- A favorite that meets no request is credited with its exposure's number alone.

### Stars

These are proved.

- You get the first star exactly when every request to look well is met, and the second when every
  request is. The third also needs an album no longer than par, and no hint. So swaps cost no star.
- You get the "Under par" ribbon exactly when a three-star album is shorter than par.

It's only tested that swaps leave par as it is, and that a hint costs the third star of no other
sitting. It costs this one's even if it came before any press.

### Leaving and coming back

These are proved.

- A move that changes what's kept always asks for a save.
- A sitting comes back with the same pictures, ripples, swaps, row, favorite and record of a hint.
  It never gets back an exposure or a swap.
- A review or an album is open again. A timer that was running gives the review of the picture that
  staying would have given.
- The clock goes back to the last picture or swap, so any seconds waited since are lost, and so is
  the moment that a hint found.
- Even a damaged save can't bring back more than four pictures, or a press or swap that the rules
  wouldn't have allowed.

Coming back the same needs the save to be the sitting's latest, which it isn't if saving failed or
another tab has moved since. It also needs the link to bring up the same family.

These are only tested.

- The browser remembers your best stars, the mute button and one sitting for each family. Nothing
  done with one family changes what's kept for another.
- A press, a swap, a hint and a heart are each kept at once, so a press or a swap is final.
- Opening the family in any way brings its sitting back, in silence, and the stars count for a timer
  that was left running. If there's a picture or a swap, the family is paused, or will be once you
  wind on.
- The picked gap and a hint's lifted fog aren't kept, but a review shows the gap of its press.
- An occasion's link, and "Next" in the album, lead to the family there whose timer was last
  started, or else to family 1. No other move changes that. The occasion that's being played is a
  label and not a link, even if its last press was with another family.
- If a save can't be read, or couldn't have been played, that family alone starts afresh. That
  includes a favorite that isn't one of its pictures. A save with no field for swaps or for a
  favorite comes back with none.
- If a save is erased or made unreadable while it's open, the tab plays on and saves again.
- If the browser can't save, the game plays on, and warns that the pictures won't be kept. The
  warning stays until a save works, in any tab on that family.

A browser that crashes may lose its last minute of saves and stars. As measured by hand, all 4,995
sittings without swaps take about 0.9 of the 5 MB that a site has. Eight swaps roughly double the
size of a sitting.

### Starting again

These are only tested.

- Only "Try this family again" drops a sitting. It's offered once there's a picture, a swap or a
  hint, except while the timer runs.
- It asks first only if it would drop pictures. It says how many, and the clock stands still
  meanwhile.
- The first row comes back, and the favorite is cleared. The best stars, the pause and the picked
  gap stay.

### Several tabs

These are only tested, which includes 600 random moves in three tabs.

- However many tabs are open, no move but starting again drops a kept picture, or gives back an
  exposure, a swap or a hint.
- When one tab changes a family's kept sitting, any other tab on that family brings it back, as a
  reload would. An open question about starting again closes unanswered, and "How to play" stays
  open.
- A tab that only opens, waits or catches up disturbs no other. The best stars are shared, though,
  so a tab's header may show a picture's stars while its own timer is still running.
- A tab that the browser hasn't told yet catches up at its next move. That move is dropped, since it
  was chosen for another sitting. A heart still counts, unless its picture or its heart has changed.
- If the browser can't save, each tab plays on by itself. Once one of them does save, the others
  bring back its sitting, in place of the moves that they couldn't save.
- A browser has no lock on its storage. If two tabs move within a few milliseconds, only one move
  may be kept, and both tabs then show that one. What was kept before them stays, unless that move
  starts again.

### The keyboard

These are only tested.

- When a gap has the focus, it's the picked gap. Left and Right then move the focus along with the
  pick, and from anywhere else they only pick. They stop at the ends.
- When a heart moves its picture into the shoebox or out of it, the focus follows.
- Whatever the keyboard reaches comes into view with its focus ring, clear of the camera and of the
  warning about saving. For a gap, that's its "You". It's brought back if the warning, the advice or
  a resize moves it, but you can still scroll away from it. That's measured at seven sizes of
  window.

### What you see and hear

It's proved that no fidget is assigned the eyes of a good face. The rest is only tested, and the
layouts are measured on just a few crowded stages and charts.

- Each pose is drawn as what it is, on a person and on the dog.
- A hidden act gets a small bubble above the main one. Bubbles don't overlap, and the Paused badge
  is above them all.
- The chart has just the acts and arrows that then happen, apart from those in the fog. The words on
  its bars lie over the arrows.
- An arrow starts at the relative who caused it, wherever they now stand. If they've been swapped
  away, it starts at the top edge of their column.
- Smiles are yellow, and no fidget is.
- Everyone on Snow Day has a scarf, and a hat or earmuffs. They cover no person's face, hands or
  phone.
- With forced colors, dark or light, the fog is hatched and the camera is solid. The stage and its
  gaps, the prints and their hearts, and the chart's icons keep their ordinary colors. No icon loses
  its contrast, and no heart covers more. That hasn't been tried on Windows.
- Notes are played only from the press to the click, and none is begun while Mute is on.

## The code

| In site/src | What's there |
|-|-|
| rules/ | These are the rules and their claims. Start with acts, scene, sitting and play. |
| keeper.stet | It makes every move: it catches up with other tabs, moves, and then saves. |
| clock.stet, keys.stet, focus.stet | These count the seconds, read the keys and move the focus. |
| progress.stet, sound.stet | These keep the stars and last families played, and play the notes. |
| views/ | These are the parts of the page, which game.stet joins together. |
| art/ | These draw the people, the dog and the scenery, in SVG. |

Tests are filed by subject, and share the helpers in player.tests and rules/helpers.tests. The
scripts in test/ drive Chromium itself, for Back to a frozen page, forced colors, and two tabs that
move in the same millisecond.

The page uses Stet's look, icons, dialog, tooltips and shortcuts. It leaves out widgets/tabs, since
the occasions are links to addresses, and extra/data_table, since the chart is a drawing with no
records to sort. It leaves out toasts because a picture's verdict has to stay until the player moves
on, and the warning about saving for as long as it's true. It leaves out extra/sortable, since that
drags someone any distance, where a swap is one final step by a button that names both people.
