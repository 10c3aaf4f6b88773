# Room in the Flock

This is a game of timing and planning. A flock of swans circles a lake, and you time each swan's long
run over the water so that it lifts off into a gap in the V. Then the flock sets off, and the better
you've arranged it, the further it flies. There are six lakes, with three stars to win on each.

It's a web page that draws on a 2D canvas. It's written in Stet, whose pages are experimental, and has
been tried only in Chromium. To start it, run this with Node 22.15 or later, and open
http://127.0.0.1:8080.

    stet run --watch

## A round on Dawn Mere

1. Press **Play Dawn Mere**. Greta is circling alone, and Pip, Alba and Otto are on the water. The page
   shows 7 laps left, a shared effort of 100% and a range of 1,000 km. The stars need 1,200, 1,400 and
   1,490 km.
2. After a little over four seconds, two green gaps marked "40%" cross the start line from the left.
   **Hold Space** as the upper one does. When you start decides how far back in the V a swan arrives.
3. **Keep holding** past the buoy at "28 m", where the button changes from "Keep holding" to "Let go to
   fly". A ring shows where Pip would climb to, and it rises the longer he runs.
4. **Let go** when the upper gap is lit and in the middle of the ring, after about 2.7 seconds. The page
   says "Pip is first on the high wing, and saves 40%. A clean join, worth 10 km." The shared effort
   falls to 84%, and the range rises to 1,207 km.
5. On the next lap, send Alba to the "50%" gap behind Pip in the same way, and the range is 1,383 km.
   On the lap after that, send Otto to the "60%" gap behind her.
6. The page says "Every swan has a place.", and the flock sets off. With three clean joins, the results
   give 1,569 km, three stars and "A shared effort of 64% is good for 1,559 km, less 20 km for 2 laps of
   circling, plus 30 km for 3 clean joins."

This plays that round in Chromium, and prints what the page shows after each line.

```sh
stet eval site/src/app.stet <<'END'
tab = open_tab("/"); tab.set_frame_rate(10); tab.click("Play Dawn Mere")
  wait(4300ms); tab.key_down("space"); wait(2700ms); tab.key_up("space"); wait(1200ms)
    wait(7600ms); tab.key_down("space"); wait(3100ms); tab.key_up("space"); wait(1200ms)
      wait(7100ms); tab.key_down("space"); wait(3500ms); tab.key_up("space"); wait(1200ms)
        tab.click("Skip")
END
```

## The rules

The rules in bold come from the brief, SPEC.md, and the rest are this page's own. A paragraph that ends
with *(proved)* is proved, within the limits under [How it's checked](#how-its-checked).

### Running and joining

- To run a swan, hold Space, the run button, the picture or a star's distance. A right click does
  nothing. A pause, leaving the window or an interrupted touch calls off the run.
- **Heavy birds need more lake.** While the flock circles, a swan that's let go lifts off just if it has
  run 4 m for each kilogram without running out of lake. Each further 5 m climbs 4 m higher. *(proved)*
- A swan's reach is a circle around the top of its climb, from 6.8 m for the lightest swan to 5.4 m for
  the heaviest. There's a leader and four places on each wing, and on a short lake a heavy bird can
  reach only the low wing.
- **Each place holds one swan. A newcomer takes the nearest open place that it can reach, or returns to
  the lake.** A tie goes forward, and then to the high wing. Nobody is moved to make room, and no swan
  is lost or doubled. *(proved)*
- The gap that's lit as a swan is let go is the one that it gets. Pressing and letting go do nothing to
  a swan that's climbing or on its way back. A gap isn't lit, and can't be taken, if the leader will
  have left by the top of the climb, but none of the six lakes is long enough for that. *(proved)*
- A swan that flew and found no place lands at the back of the line, and one that never left the water
  keeps its turn, unless a call changes the order or the flock leaves first. *(proved)*
- After a miss, the page names the larger mistake, for the nearest gap that the swan can climb to.
- A join is clean if the top of the climb, which is the dot in the ring, is no more than 1.5 m in a
  straight line from the middle of the place taken. It counts once, as the swan joins, even if the swan
  saves nothing there. A miss never counts, and nor do the birds that are up when the round opens.
  *(proved)*
- A swan that joins gets a welcome, and the kilometers that it adds or costs float up beside it. The
  welcome and the results mention clean joins only if there are any. The swan that ends a round gets
  no welcome and no floating kilometers, but its join counts.

### The range

- **A bird saves energy only when another is flying in the place just ahead of it.** It saves 40% behind
  one bird, and 10% more for each further bird in the unbroken line. A newcomer saves what its gap
  offered, and never lowers another bird's saving. *(proved)*
- **Each arrival changes the shared effort,** which is the birds' average effort, weighted by their
  kilograms and shown to the nearest percent. A fresh flock flies 1,000 km divided by the exact average,
  rounded down, so never less than 1,000 km. The range is that, less 10 km for each whole lap, plus
  10 km for each clean join in this round. *(proved)*
- A newcomer that saves less than the average shortens a fresh flock's trip, so choosing well is the
  game. The flock migrates as far as its range, and wins a star for each landmark that it reaches.

### The end of a round

- **A tired leader can circle only so long.** The flock leaves when the laps run out, when every swan has
  a place, when no waiting swan can reach an open place, or when you send it off, and at no other time.
  You can send it off except during a run or a climb, when only the last lap's end can make it leave.
  *(proved)*
- A swan can reach a place if some run that fits in the lake, started at the right moment, would bring
  it within reach, however narrow the chance and whatever time is left. Every swan in the line counts,
  even one that's running, climbing or on its way back. *(proved)*
- A lake has from 7 to 10 laps. If the swans that are left can reach nothing, the migration opens with
  "No swan on the lake can reach a gap.", even if the laps ran out at the same moment.
- A flight replaces a lake's best distance only if it's longer, and changes no other lake's. *(proved)*
- The browser remembers the best distances. The menu opens at the first lake that has no star, or at
  Dawn Mere if each has one.

### Calling a swan

- To choose who runs, click or tap a swan's button, or press its number key. The buttons give each
  swan's number, name and weight, and stay in the opening order all round. The front swan's is marked,
  and so is the next one's. One that has joined is disabled. One that can reach no open place says
  "no gap", but can still be called.
- If the front swan is resting, the called one takes the front at once. Otherwise the latest one to be
  called takes it as the attempt ends, even past a swan that would have kept its turn. So calling the
  swan that's on the move gives it another go, unless it joins. The others keep their order. A call
  never starts or ends a run or the round, stops the laps or changes the gap that's lit. *(proved)*
- When a resting swan gives way, the swans change places in the picture at once. Nobody can be called
  during a pause, but an earlier call outlasts it. Starting over forgets it.

### The marks on the gaps

The marks are for the front swan, until its attempt is over. The narrowest chance counts, and the time
that's left plays no part.

- While a swan is left, each open place is drawn as a gap. It's crossed out if no run at any moment
  would light it, because it's out of reach or another open place would always be nearer. A gap has a
  figure, which is what a bird would save there, just if it's sheltered and isn't crossed out. The
  figure beside a swan's name on the migration is what that swan saves. *(proved)*
- A gap is green if it has a figure.
- Count the most waiting swans that could all have open places within their reach, one each. A gap that
  isn't crossed out has a warning triangle if taking it would lower that count by more than one. It can
  still be lit and taken.

### Lost stars

- The best range is the furthest that the flock could fly if all, some or none of the waiting swans took
  open places within their reach, one each. It counts the clean joins so far, and one more for each of
  those swans that some run would bring within 1.5 m of its place. It takes off the laps flown so far,
  and none to come. A star is lost when its distance is more than that. It then stays lost, and the
  flock can't fly that far in this round. *(proved)*
- The top bar strikes out a lost star's distance, and the round goes on. A star is never struck out for
  lack of time, so one that still stands may be impossible to win.

### Other keys

Esc pauses a round, R starts it over and M mutes. The browser remembers the mute button, and a note
that's already ringing may die away. A flight can be skipped but not started over, and it waits while
"How to play" is open.

## The window

The page works in any window whose shorter side is at least 320 pixels and whose longer side is at
least 560, with touch or a mouse, and with the browser's font size from 16 to 24 pixels. Apart from the
limits below, these hold in all of them.

- The words, figures and buttons are whole and inside the window. They're clear of each other, and of
  the lane, the swans on the water, the buoy and its distance. The picture slides up to make room for
  them, and shrinks if that isn't enough. A press on a star's distance never ends or pauses a round.
- The swans' buttons are at least 32 pixels each way. The buoy's distance is in type of at least 10
  pixels. A gap's figure is in type of at least 9, and drops its % sign if it has to be enlarged for that.
- A tall window shows part of the lake at a time, and follows the swan. While none of the flock's birds
  is in sight, an arrow at the edge shows where they are.
- The start line, the ring and the floating kilometers never hide a gap's figure or mark, since the
  kilometers start from the nearest spot that no gap will pass through. The stamina bar clears the
  leader's wing.
- Until the results appear, the migration's words, count and buttons are clear of every swan and its
  name. A wide window has them in the top bar, and a tall one has the count at its foot. If the flock
  sets off from behind the top bar, the picture drops at once to show it.
- The type grows with the browser's font size as far as the window has room. That's to 20 pixels at
  1280 by 720, to all 24 from 1536 by 660, and by little or nothing on an upright phone. The canvas's
  lettering goes by the picture's size alone.

## Limits

- The letter and number keys depend on the keyboard's layout. A second finger can call a swan while the
  first holds a run, but it can't pause.
- A gap that a heavy swan can only just reach may pass a little above its start line. The ring's dot
  passes behind a gap, so it's hidden just when a join would be clean.
- The help and the results are cards that lie over the picture, and the help's text may scroll up and
  down. A tooltip covers what's under it, and so does the notice that saving failed, until it's dismissed.
- In a tall window, whatever is on the canvas can be off its edge, such as the far end of the lane or
  the floating kilometers, which can cross the arrow as they go.
- In the flock's turns, a gap's figure can be covered by another gap or by a bird. Where there's little
  sky above it, the flock passes behind the top bar on its way back.
- Some of the canvas's lettering has no least size, and is small on a phone. That's "start line", the
  floating kilometers, and the names of the landmarks and the migrating swans.

## How it's checked

The first command proves the claims, and the second runs the tests, which need Chromium and take some
minutes. The third proves and tests too, and then writes the site to site/dist.

    stet prove --thorough
    stet test --thorough --scripts
    stet release

### What's proved

The paragraphs marked *(proved)* hold whatever the player does within a round. Their claims are in
site/src/rules, draw/guides.stet and draw/journey.stet, and share these limits.

- They take the game's measurements as given: where the places are and which are taken, the distance to
  them, a swan's reach and speed, and how long a lap, a climb and the way back take.
- Most are about the rules' own functions, and not about the page that calls them. The claims about the
  gaps and the swans' savings in the picture say what the canvas is asked to draw, and take Stet's model
  of a page on trust. They don't say that it's large enough to read, or that nothing covers it.
- They don't cover starting over or going back to the menu, which drops the round even during a climb.
- They say nothing about a call that panics, as one would on numbers far larger than any lake's.

### What's only tested

Apart from what the next section lists, the other rules are only tested, and so are the measurements that
the claims take as given.

- Page tests use the keys, the mouse and touch, and read back the words, figures, struck-out stars and
  records. They also try held keys, interrupted holds, pauses, other frame rates and saving from two tabs.
- The warnings are compared with trying every arrangement. The advice after a miss is checked to be
  something that the swan can do, toward a gap that it can get.
- For every swan, a run that starts as a gap crosses the start line from the left can get that gap. All
  three stars can be won on every lake without clean joins, even if each run starts a tenth of a second
  or so early or late.
- Tests compare the picture with the rules, for the start line, the buoy, the ring, the gaps, a swan's
  path and the landmarks. Others check the arrow, the stamina bar and the least sizes of type.
- The menu, a round, the pause screen, the migration and the results are laid out in over a hundred
  windows, with touch and with a mouse, at font sizes of 16 and 24 pixels. At 16 pixels, 28 flights are
  watched for a covered swan or name, and the floating kilometers are watched from all eight places.

### What isn't checked

No real phone or screen reader has been tried. The tests use Chromium's emulation of touch, and the fonts
of the machine that they run on. Nothing checks how the sounds come out, that muting silences them, how
the scenery looks, when a figure drops its % sign, that a warning clears an enlarged figure, or the size
of the canvas's other lettering. The pause on leaving is tested for a hidden tab, but not for a window
that only loses the focus. No test would notice if the search for the best range ran at every tick.

## The code

The page is in site/src, with its tests.

- **rules/** is the game, in whole centimeters and ticks, with no vars or views. A lake plays from 90 to
  130 ticks a second. Start at round.stet. marks.stet works out the gaps' marks, and outlook.stet the
  lost stars. promises.stet and prospect.stet are there only for their claims.
- **draw/** paints the canvas. Start at picture.stet.
- **game.stet** holds the state, and **app.stet** puts the views together. keys.stet and press.stet hear
  the player, stage.stet runs each frame, and viewpoint.stet chooses what the window shows.
- **The tests** share player.tests, which plays the page, and rules/pilot.tests, which plays the rules.
  The scripts in test/ drive the built page in Chromium, and the top of layout.tests says which checks
  go there.

The page uses Stet's look, icons, dialog, tooltips and shortcuts. Space is handled by hand, since a
shortcut doesn't report being let go, and so is Esc, since a tooltip takes it before a shortcut can.
It leaves out toasts, because advice has to stay up in one place until the next run, and
extra/data_table, because the results are a few short phrases and not a table. The swans' buttons
are plain ones and not tabs, since they show no panel, and the one that's pressed may only be next.
