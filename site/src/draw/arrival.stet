// The flourish that greets a swan as it takes its place.
import browser
import ./colors { mint, white }
import ./guides { marks_bottom_right, marks_top_left }
import ./orbit
import ./runner
import ./scene { Point, ease }
import ./shapes { Pen }
import ../rules/circuit
import ../rules/effort
import ../rules/formation { Formation }
import ../rules/place { Place }
import ../rules/round { Round, kilometers_a_clean_join }

const flourish_ticks = 170

// The words reach this far from their middle, and float up by `rise` before they're gone.
const half_words = Point { x: 75.0, y: 15.0 }
const rise = 30.0

// `gain` is the kilometers that the swan added to the range. One with no shelter can lower it.
// The words that give it float up from `start`.
pub data Arrival { place: Place, tick: Int, gain: Int, start: Point }

// `round` is as the swan's arrival has left it.
pub fn Arrival.new(before: Formation, round: Round, place: Place, is_clean: Bool) -> Arrival {
  bonus = if is_clean { kilometers_a_clean_join } else { 0 }
  gain = effort.fresh_range(round.formation) - effort.fresh_range(before) + bonus
  Arrival { place, tick: round.ticks, gain, start: clear_start(place, round.ticks) }
}

// The flock turns while the words show, so no spot that flies along with it stays clear. This is
// the nearest one to the swan that no place passes through. There's always one below the flock.
fn clear_start(place: Place, tick: Int) -> Point {
  swan = place_at(tick, place)
  var offsets = List<Point>()
  for down in -120..=600 by 12 {
    for across in -240..=240 by 12 { offsets.push(Point { x: F64(across), y: F64(down) }) }
  }

  offsets.sort_by(offset => (offset.x * offset.x + offset.y * offset.y).ordered_bits())

  // Where each place will be, as the rising words see it. Every second tick is enough, since the
  // marks' corners allow for one.
  var passing = List<Point>()
  for ticks in 0..=flourish_ticks by 2 {
    for other in Place.all {
      passing.push(place_at(tick + ticks, other) + risen(F64(ticks) / F64(flourish_ticks)))
    }
  }

  spots = offsets.map(offset => swan + offset).filter(is_in_sight)
  spots.first_where(spot => passing.all(gap => is_clear_of(spot, gap)))
    else panic("the flock never flies that low")
}

fn place_at(tick: Int, place: Place) -> Point {
  orbit.of_place(F64(circuit.leader_position(tick)), place).at
}

fn risen(age: F64) -> Point { Point { x: 0.0, y: rise * age } }

// The top bar's buttons may hang a little below `guides_top`.
fn is_in_sight(start: Point) -> Bool {
  start.x + half_words.x <= scene.width and start.y - rise - half_words.y >= scene.guides_top + 20.0
}

// Whether the words are clear of any figure or mark that a gap could have.
fn is_clear_of(words: Point, gap: Point) -> Bool {
  (from, to) = (words - half_words - gap, words + half_words - gap)
  to.x < marks_top_left.x
    or from.x > marks_bottom_right.x
    or to.y < marks_top_left.y
    or from.y > marks_bottom_right.y
}

pub fn Arrival.words(self) -> Text {
  if @gain < 0 { "−{-@gain} km" } else { "+{@gain} km" }
}

pub fn draw(pen: Pen, arrival: Arrival, round: Round, part: F64) {
  age = (F64(round.ticks - arrival.tick) + part) / F64(flourish_ticks)
  if age >= 1.0 { return }
  at = orbit.of_place(runner.leader_position(round, part), arrival.place).at
  color = if arrival.gain > 0 { mint } else { white }
  pen.save()
  pen.global_alpha = 1.0 - ease(2.5 * age)
  pen.stroke_style = color
  pen.line_width = 3
  shapes.oval(pen, at.x, at.y, 27.0 + 200.0 * age, 27.0 + 200.0 * age)
  pen.stroke()
  pen.global_alpha = ease(3.0 * (1.0 - age))
  shapes.label(pen, arrival.words(), arrival.start - risen(age), color, size: 28.0)
  pen.restore()
}
