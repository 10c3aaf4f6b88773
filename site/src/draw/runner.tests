import ../rules/lakes { Lake }
import ../rules/pilot
import ../rules/place { Place }

// Plays out an attempt, checking that the swan never jumps, and returns where it was last seen.
fn follow(edit round: Round, held: Int) -> Point {
  _ = round.hold()
  var last = pose(round, 0.0).at
  for tick in 0..1000 {
    if tick == held { _ = round.release() }
    if round.attempt is :ready { break }
    now = pose(round, 1.0).at
    expect (now.x - last.x).hypot(now.y - last.y) < stride_height + 1.0
    last = now
    _ = round.tick()
  }

  last
}

test "a swan that joins is drawn all the way into its place" {
  place = Place.all[each(1..9)]
  var round = Lake.dawn.new_round()
  held = pilot.ticks_to_hold(round.line[0], place, round.lake_length)
  _ = pilot.wait(edit round, pilot.ticks_to_wait(0, held, place) + 8)
  last = follow(edit round, held)
  goal = orbit.of_place(leader_position(round, 0.0), place).at
  expect round.formation.is_taken(place)
  expect last.x.is_near(goal.x, 0.01) and last.y.is_near(goal.y, 0.01)
}

test "a swan that finds no place is drawn all the way to the back of the line" {
  var round = Lake.dawn.new_round()
  last = follow(edit round, each(140, 370))
  expect last.x.is_near(290.0, 0.01) and last.y.is_near(757.0, 0.01)
}

test "a swan that doesn't fly is drawn all the way back to the start" {
  var round = Lake.dawn.new_round()
  expect follow(edit round, each(60, 900)) == Point { x: 420.0, y: 745.0 }
}

// Where each of the lake's swans is drawn, if it's in the line.
fn whereabouts(round: Round) -> List<Point?> {
  shown = waiting(round) + [(round.line[0], pose(round, 0.0))]
  Lake.aurora.swans().map(swan => shown.first_where(((other, _)) => other == swan)?.1.at)
}

test "whoever is called during a run, no swan jumps from then until the next one is ready" {
  var round = Lake.aurora.new_round()

  // Liv is let go too soon, or misses, or joins.
  (pause, held) = each((0, 60), (0, 260), (387, 260))
  pilot.hold_at(edit round, pause, held)
  called = round.line[each(0..8)]
  round.call(called)
  _ = round.release()
  while round.attempt is not :ready {
    before = whereabouts(round)
    _ = round.tick()
    for i, now in whereabouts(round) {
      if now is some(to) and before[i] is some(from) {
        expect (to.x - from.x).hypot(to.y - from.y) < stride_height
      }
    }
  }

  expect round.line.size == if pause == 0 { 8 } else { 7 }
}
