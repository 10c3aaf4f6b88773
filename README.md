# Room in the Flock

A game of timing and planning on a 2D canvas. A flock of swans circles a lake, and you time each swan's long run
over the water so that it lifts off into a gap in the V. Then the flock sets off, and you see how far
it gets. There are six lakes, with three stars to win on each.

It's written in Stet, whose web pages are experimental. It has been tried only in Chromium.

    stet run --watch                    # serves it at http://127.0.0.1:8080
    stet prove --thorough               # proves the claims
    stet test --thorough --scripts      # runs the tests, which need Node 22.15 and Chromium
    stet release                        # writes the site to site/dist

## How to play

1. **Hold** Space, the button or the picture as a gap crosses the start line from the left. When you
   start decides how far back in the V the swan arrives. A gap that a heavy swan can only just reach
   may pass a little above its line.
2. **Keep holding** past the buoy. How long you run decides how high it climbs.
3. **Let go** when the gap lights up. With the ring right on the gap's middle, it's a **clean join**,
   which is worth 10 km.

After a miss, the page names the larger mistake, for the nearest gap that the swan can climb to.

To choose who runs, **call** a swan with a click or a tap on its button, or with its number key.

Esc pauses, R starts over and M mutes. Your best distances and the mute button are remembered in the
browser. Mute stops new sounds, and a note that's ringing may die away. The letter and number keys
depend on the keyboard's layout, and a second finger can't pause while the first holds a run.

## The rules

The brief's rules are in bold, and the rest are this page's own choices.

- **Heavy birds need more lake:** 4 m for each kilogram. Each further 5 m climbs 4 m higher, so on a
  short lake a heavy bird can only reach the low wing.
- **Each place holds one swan.** There's a leader, and four places on each wing.
- **A newcomer takes the nearest open place that it can reach, or returns to the lake.** Its reach is
  a circle around the top of its climb, from 6.8 m for the lightest swan to 5.4 m for the heaviest. A
  tie goes forward, and then to the high wing.
- A gap isn't lit, and can't be taken, if the leader will have left by the top of the climb. That takes
  a longer lake than any of the six.
- A swan that flew and found no place goes to the back of the line. One that never left the water
  tries again. A pause, or leaving the window, calls off a run.
- **A bird saves energy only when another is flying in the place just ahead of it.** It saves 40%
  behind one bird, and 10% more for each further bird in the unbroken line.
- **Each arrival changes the shared effort,** which is the birds' average effort, weighted by their
  kilograms. The flock's range is 1,000 km divided by that.
- A newcomer may shorten the trip, and does if it saves less than the average. Choosing well is the
  game.
- **A tired leader can circle only so long:** from 7 to 10 laps, each of which takes 10 km off the
  range. The flock leaves when the laps run out, when every swan has a place, or when you send it.
- The flock also leaves as soon as no waiting swan can reach an open place. A swan can reach a place if
  some run that fits in the lake, started at the right moment, would bring it within reach, however
  narrow the chance and whatever time is left. Every swan in the line counts, even one that's running,
  climbing or on its way back. The migration then opens with "No swan on the lake can reach a gap.",
  even if the laps ran out at the same moment.

### Clean joins

- A join is clean if the top of the swan's climb, which is the dot in the middle of its ring, is no more
  than 1.5 m from the middle of the place that it takes. That's in a straight line, for every swan and lake.
- Each clean join adds exactly 10 km to the range as the swan joins, once, and only in its own round,
  even if the swan saves nothing there. The migration, the stars and the best distance all count it, and
  so do the kilometers that float up from the swan.
- A miss adds nothing, and nor do the birds that are up when the round opens. A round with no clean join
  flies just what its shared effort and its laps give.
- The swan's welcome ends with "A clean join, worth 10 km.", and the sum in the results with, say,
  ", plus 30 km for 3 clean joins." With none, neither mentions it. The swan that ends a round gets no
  welcome, and no kilometers float up from it, but its join counts.

### Calling a swan

- Each of the lake's swans has a button with its number, name and weight. They're numbered from 1 in
  the opening order, and keep their numbers and positions all round. The front swan's is marked, and
  one that has joined is disabled. One that can reach no open place says "no gap", but can be called.
- If the front swan is resting at the start, the called one takes the front, and can run at once. The
  others keep their order. The swans change places in the picture at once, too.
- A swan that's running, climbing or on its way back carries on. The called one is marked as next, and
  comes to the front when that attempt ends, even past a swan that would have kept its turn.
- Only the latest call counts. Calling the swan that's on the move gives it another go, unless it joins.
- A call changes only the order of the line. It never starts or ends a run, and the laps go on.
- Nobody can be called during a pause, but an earlier call outlasts it. Starting over forgets it.

### The marks on the gaps

They're for the front swan, until its attempt is over. The narrowest chance counts, and the time that's
left plays no part.

- A gap is crossed out if no run at any moment would light it, because it's out of reach or another
  open place would always be nearer. It isn't green, and has no figure.
- Count the most waiting swans that could all have open places within their reach, one each. A gap
  that isn't crossed out has a warning triangle if taking it would lower that count by more than one.
  It keeps its figure, and can still be lit and taken.

### Lost stars

Take the best range that the flock could have if all, some or none of the waiting swans took open
places within their reach, one each. It counts the clean joins so far, and one more for each of those
swans that some run would bring within 1.5 m of its place. Take off the laps flown so far, and none to
come. A star's distance in the top bar is struck through when it's more than that. It then stays struck
out, and can't be won in that round, but the round goes on. A star isn't struck out for lack of time.

## The window

The page works in any window whose shorter side is at least 320 and whose longer side is at least 560,
with touch or a mouse, and with the browser's font size from 16 to 24 pixels. There the words, figures
and buttons are whole and inside the window, clear of each other, and clear of the lane, the swans on
the water, the buoy and its distance, but for the limits below. The advice is never cut short. The swans'
buttons are at least 32 pixels each way, and the buoy's distance is in type of at least 10 pixels. A
gap's figure is in type of at least 9 pixels, and drops its % sign where it has to be enlarged for that.

The picture slides up to make room for them, and shrinks if that isn't enough. A tall window shows
part of the lake at a time and follows the swan. While none of the flock's birds is in sight, an arrow
at the edge shows where they are.

- A press on a star's distance works as one on the picture does. It never ends or pauses a round.
- The start line and the ring never hide a gap's figure or mark, and the stamina bar clears the leader's
  wing.
- The kilometers float up beside the swan that joined, from the nearest spot that no gap will pass
  through. So they never lie over a gap's figure or mark.
- Until the results appear, the migration's words, count and buttons are clear of every swan and its
  name. A wide window has them in the top bar, and a tall one has the count at its foot. If the flock
  sets off from behind the top bar, the picture drops at once to show it.
- The type grows with the browser's font size as far as the window has room. That's to 20 pixels at
  1280 by 720, to all 24 from 1536 by 660, and by little or nothing on an upright phone. The canvas's
  lettering goes by the picture's size alone.

### Limits

- The help and the results are cards that lie over the picture, and the help's text may scroll up and
  down. A tooltip covers what's under it, and so does the notice that saving failed, until it's dismissed.
- In a tall window, whatever is on the canvas can be off its edge, such as the far end of the lane or
  the floating kilometers, which can cross the arrow as they go.
- In the flock's turns, a gap's figure can be covered by another gap or by a bird. Where there's little
  sky above it, the flock passes behind the top bar on its way back.
- The ring's dot passes behind a gap.
- The canvas's other lettering has no least size, and is small on a phone: "start line", the floating
  kilometers, and the names of the landmarks and the migrating swans.

## What's proved

The claims are in site/src/rules, draw/guides.stet and draw/journey.stet. They hold whatever the player
does within a round, and they all share these limits:

- They take the game's measurements as given: where the places are, the distance to them, a swan's reach
  and speed, and how long a lap, a climb and the way back take. Those are only tested.
- They're about the rules' own functions, apart from "The picture" below. That each key calls the right
  one, and that the page shows and saves its answer, is only tested.
- They don't cover starting over or going back to the menu, which drops the round even during a climb.
- They say nothing about a call that panics, as one would on numbers far larger than any lake's.

**Running and joining**

- No two swans share a place, and nobody is moved or pushed out to make room. No swan is lost or doubled.
- A swan that's let go lifts off only if its run fit in the lake, and was at least 4 m for each kilogram.
  After such a run it always does, unless the round is over. Each further 5 m climbs 4 m higher.
- A swan that finishes its climb takes the nearest open place in its reach. A tie goes forward, and then
  to the high wing. If there's none, the formation is unchanged.
- The place that's lit as a swan is let go is the place that it gets, whatever is pressed in between. On
  the six lakes, there's always time to finish the climb to a place in reach, even on the last lap.
- A swan that flies with no place lit lands at the back of the line. One that never left the water keeps
  its turn. Only a call changes that order, and only the flock's leaving cuts the way back short.
- Pressing, letting go and calling off a run do nothing to a swan that's climbing or on its way back.

**Calling a swan**

- A call changes only the order of the line, and who's next. It never starts or ends a run or the round,
  or changes the place that's lit.
- If the front swan is resting, the called one takes the front at once. Otherwise the latest one to be
  called takes it as the attempt ends, unless it has just joined. The others keep their order.

**Savings and distance**

- A bird saves nothing unless the place just ahead is taken. Then it saves 40%, and 10% more for each
  further bird in the unbroken line. A newcomer saves what its gap offered, and never lowers another
  bird's saving.
- The shared effort is the average by weight, to the nearest percent. The range is 1,000 km divided by
  the exact average, rounded down, less 10 km for each whole lap, plus 10 km for each clean join.
- Before laps and clean joins are counted, every flock's range is at least 1,000 km, and one with no
  shelter has exactly that.
- A join is clean if the climb ends within 1.5 m of the place taken, and not otherwise. That's settled as
  the swan is let go. Each clean join counts once, as the swan joins. A miss never counts, and nor does a
  bird that's up when the round opens.
- Adding a distance to the records keeps the longer of it and that lake's best, and changes no other
  lake's.

**Crossed-out gaps and lost stars**

- A crossed-out gap never lights up. Some run by the front swan would light any other, given the time.
- A swan has "no gap" when no run at any moment would bring an open place within its reach, and only then.
- The best range is the one that "Lost stars" describes, and is never under the flock's range.
- Once a star's distance is more than the best range, it stays so, and the flock can't fly that far in
  that round. That the top bar strikes out those stars is only tested.
- A star that isn't struck out may still be impossible to win, since the best range allows nothing for
  the laps that the waiting swans would need.

**The end of a round**

- A round ends in four ways and no other: the laps run out, every swan has a place, no waiting swan can
  reach an open place, or the flock is sent off.
- The flock can be sent off at any time but during a run or a climb. Only the end of the last lap can
  end a round during one of those.
- The leader never circles past its last lap, and no more laps come off the range once a round is over.

**The picture**

- While a swan is left, a gap is drawn for each open place and for no other. It's lit, crossed out or
  given a warning when the rules say so, and only then. Which gaps deserve a warning is only tested.
- Each sheltered gap that isn't crossed out has one figure, and no other gap has any. The figure is what
  a bird would save there. The one beside a swan's name on the migration is what that swan saves.

Those two say what the canvas is asked to draw, and take Stet's model of a page on trust. They don't say
that it's large enough to read, or that nothing covers it.

## What's only tested

- The measurements that the claims take as given, and looking up which places are taken.
- Which gaps have a warning. The count behind it is compared with trying every arrangement.
- Which reason the page gives for the flock's leaving, the welcome, the sum in the results, and the
  kilometers that float up from a swan.
- Each lake's laps and first formation, the stars that a distance earns, and looking up a record.
- That a run which starts as a gap crosses the start line from the left can get that gap, for every swan.
- That the advice after a miss is something the swan can do, toward a gap that it can get.
- That all three stars can be won on every lake, even by starting each run ten ticks early or late.
  That's about a tenth of a second. It takes no clean joins.
- That the picture agrees with the rules: the start line, the buoy, the ring, where the gaps are and
  their colors, a swan's path, the line's moving up and the landmarks. A few tests see that figures and
  marks get painted, and that the start line and the ring pass behind them.
- The arrow, the size of the buoy's distance and of a gap's figure, and that the stamina bar is above
  any wing.
- The swans' buttons and number keys, calls during a pause or with a second finger, the striking out of
  stars, and the words that a screen reader is given. No real screen reader has been tried.
- The page: keys, mouse and touch, keys that are held or pressed over a tooltip, interrupted holds,
  presses and pauses during a climb, when "Set off now" can be used, the figures, other frame rates,
  and saving from one tab or two.
- The layout of the menu, a round with the longest advice, eight swans' buttons, the migration and the
  results, each in over a hundred windows, with touch and with a mouse, and at font sizes of 16 and 24
  pixels. The pause screen too, and presses all over the stars' distances in six windows. The tests use
  only the fonts of the machine that they run on, and Chromium's emulation of touch, not a real phone.
- That nothing covers a migrating swan or its name, all through 28 flights, and that the floating
  kilometers cover no figure, mark or button, from each of the eight places. Those are at 16 pixels.

No test checks how the sounds come out or that muting silences them, how the scenery looks, when a
figure drops its % sign, that a warning clears an enlarged figure, or the size of the canvas's other
lettering. The pause on leaving is tested for a hidden tab, but not for a window that only loses the
focus, which a page test can't bring about.

## The code

The page is in site/src, with its tests. The scripts in test/ drive the built page in Chromium, for
what those can't do: to set the browser's font size, and to see where each thing on the canvas is painted.

- **rules/** is the game, in whole centimeters and ticks, with no vars or views. Start at round.stet.
  marks.stet and outlook.stet work out the gaps' marks and the best range. promises.stet is there only
  for its claims, which follow a swan through a whole attempt, and see that the flock never gives up on
  one, that a clean join counts once and that a lost star stays lost. So is prospect.stet, which defines
  the best range.
- **draw/** paints the canvas. Start at picture.stet.
- **game.stet** holds the state, and **app.stet** puts the views together.

The page uses Stet's look, icons, dialog, tooltips and shortcuts. Space is handled by hand, since a
shortcut doesn't report being let go, and so is Esc, since a tooltip takes it before a shortcut can.
It leaves out toasts, because advice has to stay up in one place until the next run, and
extra/data_table, because the results are a few short phrases and not a table. The swans' buttons
are plain ones and not tabs, since they show no panel, and the one that's pressed may only be next.
