# Ten Seconds to Smile

A puzzle about taking a family photograph. The dog sets off the toddler, who sets off Grandpa, and
the self-timer takes ten seconds. You have four exposures to catch everyone looking well, and
certain pairs smiling together. Then you get a captioned album.

It's a web page of HTML and SVG, written in Stet. Stet's pages are experimental, and this one has
only been tried in Chromium.

    stet run --watch    # serves it at http://127.0.0.1:8080, with Node 22.15 or later
    stet test           # runs the tests, some of them in Chromium
    stet prove          # proves the claims
    stet release        # writes the site to site/dist

## How to play

1. **Read the cards.** Each relative has a habit, and delayed reactions to their two neighbors.
2. **Pick a gap.** You land there five seconds after you press, and bump whoever is beside it.
3. **Choose your moment.** The chart shows what would happen if you pressed now, and row 10 is the
   picture. Fog hides the reactions that start in the last rows, so those are yours to predict.
   You can pause, step a second at a time, or take a hint.

There are five occasions, from three relatives to seven, with more fog as they go. Each has 999
families, and the address names the one that's posing, so a link shares the puzzle. Press `?` for
the keys. The browser remembers your stars and the mute button. A reload starts the sitting again.

## The rules that it keeps

These are proved, for any family, in site/src/rules.

- **A picture is judged on exactly the poses present when the shutter fires.** It's taken on the
  tenth tick after the press and at no other time, and no later run can alter it. A relative looks
  well in it unless they're fidgeting. A pair counts only if both are smiling or laughing in that
  one picture. (sitting.stet, scene.stet, pictures.stet)
- **The same disturbance always draws the same reaction from a relative,** after the same delay,
  whatever else is going on. Nobody has two reactions to one disturbance, and nobody does anything
  but their habit and those reactions. (temper.stet, scene.stet)
- **The album uses the fewest exposures that cover all the requests met.** It covers each of them,
  repeats no picture, and no shorter choice would do. (album.stet)
- A sitting never takes more than four pictures, and a second press can't restart the timer.
- The first star is given just when every request to look well is met, and the second just when
  every request is. The third is never given after a hint. (stars.stet)

These are only tested.

- Who counts as a neighbor, when a habit comes round, and how long an act lasts. The proofs take
  these from the code. They're checked against hand-worked families, and all but the lengths also
  against a plain model that plays the seconds in order.
- Every one of the 4,995 families can be pleased in par, which is two or three pictures. A test
  plays each of them by following its hints.
- The chart agrees with what then happens, the captions fit their pictures, and the third star needs
  an album within par.
- All that the page draws and does, including that a tick is one second. The page tests read back
  the stage, cards, chart, requests and album, and compare them with answers worked out by hand.

No test listens to the sounds, and nobody has checked them by ear.

## Where the brief was silent

- Time moves in whole seconds. A press starts a fresh one, so the timer takes ten full seconds.
- A relative who is busy still reacts, so acts can overlap. A fidget then hides a smile, and the
  hidden act gets a small bubble of its own.
- The photographer is in each picture but isn't judged, and doesn't block a ripple.
- A sitting ends when the film runs out or every request is met.
- If two albums would be as short, the one that does without the later picture wins. The pictures
  that aren't needed are shown apart from the album, in a shoebox.

## The code

| In site/src | What's there |
|-|-|
| rules/ | The game, with no vars or views. Start with acts, temper, scene and sitting. |
| art/ | The people, the dog and the scenery, in SVG. |
| views/ | The parts of the page. game.stet holds the state and the clock. |
| progress.stet, sound.stet | The saved stars, and the beeps and noises. |

The page uses Stet's look, icons, dialog, tooltips and shortcuts. It leaves out widgets/tabs, since
the occasions are links to addresses, and extra/data_table, since the chart is a drawing with no
records to sort. It leaves out toasts because a picture's verdict has to stay until the player moves
on.
