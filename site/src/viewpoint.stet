// Which part of the picture the window shows. The words and buttons lie over the canvas, so the
// room that they take is measured here, and the camera keeps what matters out of it.
import page
import ./draw/journey
import ./draw/runner
import ./draw/scene { Camera, Margins }
import ./game

pub type Viewpoint {
  // The x that a narrow window keeps in view.
  focus: F64,
  // These shrink away once the round is over, so that the picture eases back to rest.
  round_margins: Margins = Margins {},
  // There are these only until the results appear.
  flight_margins: Margins? = none,
}

pub fn Viewpoint.new() -> Viewpoint { Viewpoint { focus: subject() } }

// Catches up with the game, `elapsed` seconds after the last frame. The page has to have been drawn
// since the game last changed, since this measures it.
pub fn Viewpoint.follow(edit self, elapsed: F64) {
  // The camera trails its subject a little, so that it never jumps.
  catch_up = min(1.0, 4.0 * elapsed)
  @focus = scene.blend(@focus, subject(), catch_up)
  @round_margins = measure_round() else (@round_margins * (1.0 - catch_up))
  @flight_margins = measure_flight()
}

// The camera for a window of this many pixels. In flight, it keeps every swan and name in the
// clear.
pub fn Viewpoint.camera(self, width: F64, height: F64) -> Camera {
  on_lake = Camera(width, height, @focus, margins: @round_margins)
  (some(flight), some(margins)) = (game.flight, @flight_margins) else return on_lake
  on_lake.framing(journey.highest_y(game.round, flight), journey.lowest_y, margins)
}

fn subject() -> F64 {
  match game.phase {
    :playing => runner.pose(game.round, game.part_tick).at.x - 40.0
    :choosing | :migrating(_) => journey.leader_x - 160.0
  }
}

// The room that the top bar and the dashboard take, which depends on the window and the font.
fn measure_round() -> Margins? {
  (goals, dashboard) = (try page.rect(".goals"), try page.rect(".dashboard"))
  Margins { top: goals.y + goals.height, bottom: dashboard.height }
}

// The same for the top bar and the count, which is either in the bar or at the foot of the window.
fn measure_flight() -> Margins? {
  if game.flight is none { return none }
  (bar, count) = (try page.rect(".top-bar"), try page.rect(".odometer"))
  bottom = if count.overlaps(bar) { 0.0 } else { F64(Window.size().1) - count.y }
  Margins { top: bar.height, bottom }
}
