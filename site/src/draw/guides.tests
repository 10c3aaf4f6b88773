import ../commentary
import ../rules/formation { Formation }
import ../rules/lakes { Lake }
import ../rules/pilot

// How far right of the drawn start line a place is.
fn past_line(round: Round, place: Place) -> F64 {
  [bottom, .., top] = start_line(round.line[0], round.lake_length) else panic("there's no line")
  gap = orbit.of_place(runner.leader_position(round, 0.0), place)
  if gap.scale < 1.0 { return -1000.0 }
  gap.at.x - scene.blend(bottom.x, top.x, (gap.at.y - bottom.y) / (top.y - bottom.y))
}

test "a player who does just what the guides say lands in the middle of the gap" {
  place = Place.all[each(1..9)]
  var round = Lake.dawn.new_round()
  pilot.wait_until(edit round, now => past_line(now, place) >= 0.0)
  _ = round.hold()
  pilot.wait_until(edit round, now => (now.liftoff()?.aim.height else 0) >= place.spot().height)

  liftoff = round.liftoff() else panic("the swan can't fly")
  expect place.is_within(40, liftoff.aim) and round.destination() == place
  _ = round.release()
  pilot.finish_attempt(edit round)
  expect round.formation.is_taken(place)
}

test "a heavy bird's start line stops as high as it can climb" {
  line = start_line(Swan { name: "Bruno", kilograms: 13 }, Lake.tarn.length)

  // That's 1500 + (6600 - 5200) × 4 / 5 = 2620 cm.
  expect line.last()?.y == 745.0 - 262.0
}

// The round as it is each time in its first lap that the opening words say to hold for this place.
fn cues(start: Round, place: Place) -> List<Round> {
  counts_both_ways = not commentary.opening(:dawn).contains("from the left")
  [bottom, .., top] = start_line(start.line[0], start.lake_length) else panic("there's no line")
  var round = start, found = List<Round>(), was_past = true
  for _ in 0..lap_ticks {
    gap = orbit.of_place(runner.leader_position(round, 0.0), place).at
    is_past = gap.x >= scene.blend(bottom.x, top.x, (gap.y - bottom.y) / (top.y - bottom.y))
    crosses = is_past != was_past and top.y <= gap.y <= bottom.y
    if crosses and (is_past or counts_both_ways) { found.push(round) }
    was_past = is_past
    _ = round.tick()
  }

  found
}

// Whether a place lights up at some point in a run that starts now.
fn lights_up(take round: Round, place: Place) -> Bool {
  _ = round.hold()
  pilot.wait_until(edit round, now => now.destination() == place or now.attempt is not :running(_))
  round.destination() == place
}

test "a newcomer who holds at the very first cue gets the green gap" {
  expect lights_up(cues(Lake.dawn.new_round(), :low_1)[0], :low_1)
}

test "every swan has one cue a lap for each gap that its line spans, and no cue is false" {
  lake = Lake.all[each(0..Lake.all.size)]
  for swan in lake.swans() {
    start = Round(lake.length, lake.laps, Formation(swan), [swan])
    for place in Place.all[1..] {
      is_spanned = place.spot().height <= (swan.climb_after(lake.length) else 0)
      outcomes = cues(start, place).map(round => lights_up(round, place))
      expect outcomes == List.filled(if is_spanned { 1 } else { 0 }, true)
    }
  }
}

type Side = Int where 320 <= it <= 4000
type LapTick = Int where 0 <= it < lap_ticks

test "a gap's figure is never under 9 pixels, and keeps its usual size if that's enough" (
  window_size: (Side, Side),
  tick: LapTick,
  place: Place,
) {
  margins = scene.Margins { top: 50.0, bottom: 107.0 }
  camera = Camera(F64(window_size.0), F64(window_size.1), scene.start_x, margins: margins)
  pose = orbit.of_place(F64(circuit.leader_position(tick)), place)
  size = figure_size(camera, pose)
  expect size >= 9.0 / camera.scale
  if 18.0 * pose.scale * camera.scale > 9.0 { expect size == 18.0 * pose.scale }
}

// The middle and the half size of a box around each thing that can be painted on a gap.
fn painted_boxes(camera: Camera, pose: Pose) -> List<(Point, Point)> {
  // In a wide font, two digits take 1.4 times their height, and 2.4 times with the % sign.
  growth = figure_growth(camera, pose)
  figure = Point { x: if growth > 0.0 { 1.4 } else { 2.4 }, y: 1.0 } * figure_size(camera, pose)
  square = Point { x: pose.scale, y: pose.scale }
  warning = warning_corners.map(corner => {
    (warning_center(pose, growth) + corner * pose.scale, square * (warning_width / 2.0))
  })

  warning + [(pose.at, figure / 2.0), (pose.at, square * (cross_arm + cross_width / 2.0))]
}

test "a gap's figure and marks stay between the corners that the floating kilometers keep out of" {
  // No window has a smaller picture than the second of these, whose margins are the page's there.
  margins = scene.Margins { top: 50.0, bottom: 108.0 }
  (width, height) = each((1280.0, 720.0), (560.0, 320.0))
  camera = Camera(width, height, scene.start_x, margins: margins)
  for place in Place.all[1..] {
    poses = List.filled_by(
      lap_ticks + 2,
      tick => orbit.of_place(F64(circuit.leader_position(tick)), place),
    )
    for tick in 1..=lap_ticks {
      for (middle, half) in painted_boxes(camera, poses[tick]) {
        for near in [poses[tick - 1].at, poses[tick + 1].at] {
          (from, to) = (middle - half - near, middle + half - near)
          expect marks_top_left.x <= from.x and to.x <= marks_bottom_right.x
          expect marks_top_left.y <= from.y and to.y <= marks_bottom_right.y
        }
      }
    }
  }
}
