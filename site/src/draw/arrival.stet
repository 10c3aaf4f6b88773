// The flourish that greets a swan as it takes its place.
import browser
import ./colors { mint, white }
import ./orbit
import ./runner
import ./scene { Point, ease }
import ./shapes { Pen }
import ../rules/effort
import ../rules/formation { Formation }
import ../rules/place { Place }
import ../rules/round { Round, kilometers_a_clean_join }

const flourish_ticks = 170.0

// `gain` is the kilometers that the swan added to the range. One with no shelter can lower it.
pub data Arrival { place: Place, tick: Int, gain: Int }

// `round` is as the swan's arrival has left it.
pub fn Arrival.new(before: Formation, round: Round, place: Place, is_clean: Bool) -> Arrival {
  bonus = if is_clean { kilometers_a_clean_join } else { 0 }
  gain = effort.fresh_range(round.formation) - effort.fresh_range(before) + bonus
  Arrival { place, tick: round.ticks, gain }
}

pub fn Arrival.words(self) -> Text {
  if @gain < 0 { "−{-@gain} km" } else { "+{@gain} km" }
}

pub fn draw(pen: Pen, arrival: Arrival, round: Round, part: F64) {
  age = (F64(round.ticks - arrival.tick) + part) / flourish_ticks
  if age >= 1.0 { return }
  at = orbit.of_place(runner.leader_position(round, part), arrival.place).at
  color = if arrival.gain > 0 { mint } else { white }
  pen.save()
  pen.global_alpha = 1.0 - ease(2.5 * age)
  pen.stroke_style = color
  pen.line_width = 3
  shapes.oval(pen, at.x, at.y, 27.0 + 200.0 * age, 27.0 + 200.0 * age)
  pen.stroke()
  pen.global_alpha = ease(3.0 * (1.0 - age))
  shapes.label(
    pen,
    arrival.words(),
    at + Point { x: 0.0, y: -58.0 - 30.0 * age },
    color,
    size: 28.0,
  )
  pen.restore()
}
