# Reviews

## 2027-01-08, of commit 047730d

Two bugs, both in what's drawn over what. None was found in the rules, the distances or the records.
"386 for 245" means that a run starts 386 ticks into the round, and is let go 245 ticks later.

### Bugs

**1. On a phone that's on its side, the migration's count and Skip button cover the flock.**

- Input: Dawn Mere at 844 by 390. Pip runs at 386 for 245, Alba at 1,419 for 279 and Otto at 2,451 for
  313, which fills the first three high places. Watch the migration.
- Right: the names and savings can be read. README.md's "The window" says that the words, figures and
  buttons are clear of each other, and none of its exceptions covers the migration.
- Seen: Skip lies over "Alba 50%", Alba's wing and Otto's head. The name is covered for as long as it
  shows, which is over 6 of the flight's 10 seconds. At 568 by 320, the count of kilometers is written
  through "Otto 60%", and Skip lies over Alba. Names are covered at 667 by 375, 932 by 430, 800 by 480
  and 960 by 540 too, but not at 750 by 600, 1280 by 720 or 390 by 844.

**2. The kilometers that float up from the first low place are written over the first high gap's figure.**

- Input: Dawn Mere at 1280 by 720, or 568 by 320. Pip runs at 385 for 209, and takes the first low place.
- Right: "+207 km" and the gap's "40%" can both be read, by the same rule in README.md.
- Seen: one is on top of the other, in the same color, for about 120 of the 170 ticks that "+207 km"
  lasts. The gap's figure can't be read, and the 7 is hard to.

### For the owner to decide

Each of these was seen, and may be what you want.

- **The swan that ends the round gets no welcome.** In bug 1's round, Otto's join is clean, but the page
  goes straight to "Every swan has a place." There's no "A clean join, worth 10 km.", and no kilometers
  float up. The results do count it.
- **The dot that the help says to aim with is hidden whenever a join would be clean,** since it passes
  behind the gap. The gap lights up the same for a clean join as for any other.
- **On an upright phone, the floating kilometers can't be read.** At 390 by 844, after Pip's 386 for 245,
  they're whole for 3 frames at 60 a second. After 7 they're off the edge, as the picture goes back to
  the start.
- **Other lettering is as small as the figures that you couldn't read.** At 568 by 320, "start line" is
  in type of 4.7 pixels, the landmarks 5.3, the migrating swans' names and savings 5.7, and the floating
  kilometers 7.4.
- **A green gap may never touch the start line.** On Little Tarn, call Bruno. The first low gap is green
  and he can take it, but it passes above the top of his line, so the help's cue never comes.
- **A star can be out of reach and not struck out,** since the time that's left plays no part. Let Dawn
  Mere reach tick 6,950 of 7,000 with nobody sent. The range is 940 km, no run can finish, and all three
  stars still stand.

### What was tried

All of it was on the built page, in Chromium.

- 360 random rounds over the six lakes, with calls, pauses, misses and early departures, against a
  separate model that tries every run and every arrangement. They agreed on the lit gap, the crosses,
  warnings and figures, the swans' buttons, the range, 707 clean joins among 1,465, the struck-out stars,
  all four endings, the results and the records.
- Space with the focus on a button that becomes disabled, Space held into a pause, Enter and then Tab,
  Caps Lock, the number pad, repeated Esc, double clicks, a right click or a second finger during a run,
  the window's blur event, and that muting starts no more sounds.
- A worse round after a better one in a second tab, a reload, and storage that's full, blocked or
  cut short.
- Pictures of rounds and migrations from 320 by 560 to 2560 by 720, and each lake's results in nine
  small windows.
- Five minutes of play in real time, and 150 quick rounds, in which the tab stayed under 300 MB. With
  the clock sped up and painting turned off, it grew by gigabytes and crashed after about 235 rounds.
  That wasn't seen in real time, so it isn't counted as a bug.
