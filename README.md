# Room in the Flock

A one-button game on a 2D canvas. A flock of swans circles a lake, and you time each swan's long run
over the water so that it lifts off into a gap in the V. Then the flock sets off, and you see how far
it gets. There are six lakes, with three stars to win on each.

It's written in Stet, whose web pages are experimental. It has been tried only in Chromium.

    stet run --watch                    # serves it at http://127.0.0.1:8080
    stet prove --thorough               # proves the claims
    stet test --thorough --scripts      # runs the tests, which need Node 22.15 and Chromium
    stet release                        # writes the site to site/dist

## How to play

1. **Hold** Space, the button or the picture as a gap crosses the start line. When you start decides
   how far back in the V the swan arrives.
2. **Keep holding** past the buoy. How long you run decides how high it climbs.
3. **Let go** when the gap lights up.

Esc pauses, R starts over and M mutes. Your best distances and the mute button are remembered in the
browser.

## The rules

The brief's rules are in bold, and the rest are this page's own choices.

- **Heavy birds need more lake:** 4 m for each kilogram. Each further 5 m climbs 4 m higher, so on a
  short lake a heavy bird can only reach the low wing.
- **Each place holds one swan.** There's a leader, and four places on each wing.
- **A newcomer takes the nearest open place that it can reach, or returns to the lake.** Its reach is
  a circle around the top of its climb, from 6.8 m for the lightest swan to 5.4 m for the heaviest. A
  tie goes forward, and then to the high wing. No place is in reach if the leader will have left by
  the top of the climb, which takes a longer lake than any of the six.
- A swan that flew and found no place goes to the back of the line. One that never left the water
  tries again. A pause, or leaving the window, calls off a run.
- **A bird saves energy only when another is flying in the place just ahead of it.** It saves 40%
  behind one bird, and 10% more for each further bird in the unbroken line.
- **Each arrival changes the shared effort,** which is the birds' average effort, weighted by their
  kilograms. The flock's range is 1,000 km divided by that, so a bird that saves less than the average
  shortens the trip.
- **A tired leader can circle only so long:** from 7 to 10 laps, each of which takes 10 km off the
  range. The flock leaves when the laps run out, when every swan has a place, or when you send it.

## What's proved

These hold for every input, and whatever the player does. They're claims in site/src/rules, and say
nothing about a call that panics, as one would on numbers far larger than any lake's.

- No two swans share a place, and nobody is moved or pushed out to make room.
- A swan that finishes its climb joins if any open place is in its reach, and takes the nearest such
  place. Otherwise the formation is unchanged. No swan is lost or doubled on the way.
- No swan climbs without a run that was long enough for its weight and fit in the lake, and one that's
  let go after such a run always lifts off. A heavier swan needs a longer run, and climbs less from
  the same one.
- The place that the rules pick while a swan is running, at the moment it's let go, is the place that
  it gets.
- A bird saves from 40% to 70% if the place just ahead is taken, and nothing otherwise. A newcomer
  never lowers another bird's saving.
- Before the laps are taken off, no flock's range is under 1,000 km, and one with no shelter has
  exactly that.
- The leader never circles past its last lap, and once a round is over, time changes nothing in it.
- Adding a distance to the records never lowers one, or changes another lake's.

## What's only tested

- The measuring that those claims rest on: where the places are, the distance to them, a swan's reach,
  and the spot that a run climbs to.
- The exact savings, the shared effort, the kilometers and the stars, against answers worked by hand.
- That all three stars can be won on every lake, even by starting each run ten ticks early or late.
  That's about a tenth of a second.
- That the picture agrees with the rules: the start line, the buoy, the ring, the gap that lights up,
  a swan's path and the landmarks.
- The page: keys, mouse and touch, interrupted holds, pausing, saving, and a phone's layout.

Nothing checks how the sounds come out, how the scenery looks, or the lettering on the canvas.

## The code

Everything is in site/src.

- **rules/** is the game, in whole centimeters and ticks, with no vars or views. Start at round.stet.
- **draw/** paints the canvas. Start at picture.stet.
- **game.stet** holds the state, and **app.stet** puts the views together.

The page uses Stet's look, icons, dialog, tooltips and shortcuts. Space is handled by hand, since a
shortcut doesn't report being let go. It leaves out toasts, because advice has to stay up in one place
until the next run, and extra/data_table, because the results are a few short phrases and not a table.
