# Reviews

## 2027-01-08, of commit 047730d

Two bugs, both in what's drawn over what. None was found in the rules, the distances or the records.
"386 for 245" means that a run starts 386 ticks into the round, and is let go 245 ticks later.

### Bugs

**1. On a phone that's on its side, the migration's count and Skip button cover the flock.**

- Input: Dawn Mere at 844 by 390. Pip runs at 386 for 245, Alba at 1,419 for 279 and Otto at 2,451 for
  313, which fills the first three high places. Watch the migration.
- Right: the names and savings can be read. README.md's "The window" says that the words, figures and
  buttons are clear of each other, and none of its exceptions covers the migration.
- Seen: Skip lies over "Alba 50%", Alba's wing and Otto's head. The name is covered for as long as it
  shows, which is over 6 of the flight's 10 seconds. At 568 by 320, the count of kilometers is written
  through "Otto 60%", and Skip lies over Alba. Names are covered at 667 by 375, 932 by 430, 800 by 480
  and 960 by 540 too, but not at 750 by 600, 1280 by 720 or 390 by 844.

**2. The kilometers that float up from the first low place are written over the first high gap's figure.**

- Input: Dawn Mere at 1280 by 720, or 568 by 320. Pip runs at 385 for 209, and takes the first low place.
- Right: "+207 km" and the gap's "40%" can both be read, by the same rule in README.md.
- Seen: one is on top of the other, in the same color, for about 120 of the 170 ticks that "+207 km"
  lasts. The gap's figure can't be read, and the 7 is hard to.

### For the owner to decide

Each of these was seen, and may be what you want.

- **The swan that ends the round gets no welcome.** In bug 1's round, Otto's join is clean, but the page
  goes straight to "Every swan has a place." There's no "A clean join, worth 10 km.", and no kilometers
  float up. The results do count it.
- **The dot that the help says to aim with is hidden whenever a join would be clean,** since it passes
  behind the gap. The gap lights up the same for a clean join as for any other.
- **On an upright phone, the floating kilometers can't be read.** At 390 by 844, after Pip's 386 for 245,
  they're whole for 3 frames at 60 a second. After 7 they're off the edge, as the picture goes back to
  the start.
- **Other lettering is as small as the figures that you couldn't read.** At 568 by 320, "start line" is
  in type of 4.7 pixels, the landmarks 5.3, the migrating swans' names and savings 5.7, and the floating
  kilometers 7.4.
- **A green gap may never touch the start line.** On Little Tarn, call Bruno. The first low gap is green
  and he can take it, but it passes above the top of his line, so the help's cue never comes.
- **A star can be out of reach and not struck out,** since the time that's left plays no part. Let Dawn
  Mere reach tick 6,950 of 7,000 with nobody sent. The range is 940 km, no run can finish, and all three
  stars still stand.

### What was tried

All of it was on the built page, in Chromium.

- 360 random rounds over the six lakes, with calls, pauses, misses and early departures, against a
  separate model that tries every run and every arrangement. They agreed on the lit gap, the crosses,
  warnings and figures, the swans' buttons, the range, 707 clean joins among 1,465, the struck-out stars,
  all four endings, the results and the records.
- Space with the focus on a button that becomes disabled, Space held into a pause, Enter and then Tab,
  Caps Lock, the number pad, repeated Esc, double clicks, a right click or a second finger during a run,
  the window's blur event, and that muting starts no more sounds.
- A worse round after a better one in a second tab, a reload, and storage that's full, blocked or
  cut short.
- Pictures of rounds and migrations from 320 by 560 to 2560 by 720, and each lake's results in nine
  small windows.
- Five minutes of play in real time, and 150 quick rounds, in which the tab stayed under 300 MB. With
  the clock sped up and painting turned off, it grew by gigabytes and crashed after about 235 rounds.
  That wasn't seen in real time, so it isn't counted as a bug.

## 2027-01-09, of commit c9ba2aa

Three more bugs, all in the layout. None was found in the rules, the distances or the records. The code
is the same as in the review above, whose two bugs are still open.

"Touch" means Chromium emulating a phone, so that `(pointer: coarse)` holds and the buttons are 44 pixels
high. The same windows with a mouse don't show bugs 1 and 2. No real phone was tried.

### Bugs

**1. On an upright phone, the top bar's buttons lie over the stars' distances, and a tap on a distance
can end the round.**

- Input: touch, 390 by 844. Start Dawn Mere, and tap the middle of the third star's "1,490 km".
- Right: README.md's "The window" says that the words, figures and buttons are clear of each other. A
  press on that distance starts a run, as it does with a mouse, and as anywhere else on the picture.
- Seen: the lower edges of "Set off now" and Pause run through the tops of "1,400 km" and "1,490 km".
  The tap goes to "Set off now", so the round ends with "The flock sets off early.", and can't be taken
  up again. The buttons overlap the distances by 4 pixels at 320 by 568 too, and on Northern Light at
  360 by 640, 375 by 667, 412 by 915 and 430 by 932.

**2. On the smallest phones, buttons are cut off, and one covers part of the title.**

- Right: by the same rule, they're whole and clear of each other. The help may scroll, but these are
  the windows in which the tests expect its buttons to be in view.
- Input: touch, 320 by 568. Start a lake, and tap Pause. Seen: the card's edge cuts "All lakes" down to
  "All lake", and the card scrolls sideways by 17 pixels.
- Input: touch, 568 by 320. Open the menu. Seen: "How to play" lies over the "k" of "Room in the Flock",
  by 5 pixels, or 9 at 560 by 320.
- Input: touch, 568 by 320, with a best of 1,100 km on Gale Loch. Skye runs at 387 for 241, Kit at 1,386
  for 245 and Angus at 2,457 for 237. Send the flock off. Seen: the results are 15 pixels too tall for
  their card, which cuts the foot off all three buttons until it's scrolled.

**3. With larger type chosen in the browser, buttons run off the window.**

- Input: a mouse, 1280 by 720, with the browser's font size at 24 pixels ("Very large"). Start Northern
  Light.
- Right: README.md says that the words and buttons stay inside any window that it allows, and makes no
  exception for the font's size. At 844 by 390 they do.
- Seen: over half of Liv's button is off the left edge, and as much of Freya's off the right, so neither
  name can be read. At 20 pixels ("Large"), both are cut in a window of 1152 by 720. At 24 pixels and
  390 by 844, the menu is wider than the window, and the third star's distance runs off it in a round.

### For the owner to decide

Each of these was seen, and may be what you want.

- **The notice that saving failed covers the controls.** Fill the browser's storage, and finish a round.
  "Your changes couldn't be saved on this device." stays into the next round, until it's dismissed. With
  touch at 390 by 844 it covers Skip and then the run button, where a hold does nothing. At 1280 by 720
  and 844 by 390 it covers the advice.
- **Two gaps' figures are written over each other in the turns.** On Dawn Mere at 1280 by 720, Pip runs
  at 385 for 209. Around tick 1,324, "50%" lies on "40%" for about 20 ticks, under a second before the
  next run should start. In the turns, birds can cover a figure too. Over the lake, none did.
- **R, M and the number keys depend on the keyboard's layout.** With a Russian one, R and M do nothing.
  With a French one, a number key calls a swan only with Shift.
- **A second finger can't pause.** While one finger holds a run, a tap on Pause does nothing, though a
  tap on a swan's button works.

### What was tried

All of it was on the built page, in Chromium. The rules were read, but not compared with a model again.

- The menu, a round, the migration and the results in 20 phone and tablet windows, with touch and with a
  mouse. With touch, the longest advice, the fullest results, and scrolling the help by finger.
- Larger fonts, and windows from 1 by 1 to 5000 by 300 and back during a round.
- How much of each gap's figure is painted over, at every second tick of the flock's pass and both turns,
  for four formations in two windows.
- Leaving mid-round, setting a record in another tab, and coming back by the Back button. The round was
  kept and paused, and the worse flight didn't replace the record.
- Space held from the last lap into the results, R during a run, the help during a migration, and a
  finger that's down as the results appear with reduced motion.
- About 2,800 random taps, holds, keys and turns of the phone during a hold, mostly in short rounds.
  Nothing panicked, and no run was left held.
