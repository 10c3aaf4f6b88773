// The figures and the buttons that lie over the picture during a round.
import browser
import ./game
import ./press
import ./roster { Roster }
import ./rules/effort

pub view Dashboard() {
  <footer class="dashboard">
    <Roster/>
    <Figures/>
    <p role="status">{game.remark}</p>
    <RunButton/>
  </footer>
}

view Figures() {
  <dl class="figures">
    <div class.low={game.round.laps_left() <= 2}>
      <dt>"Laps left"</dt>
      <dd>{game.round.laps_left()}</dd>
    </div>
    <div><dt>"Shared effort"</dt><dd>"{effort.shared_effort(game.round.formation)}%"</dd></div>
    <div><dt>"Range"</dt><dd>"{game.round.range().with_commas()} km"</dd></div>
  </dl>
}

view RunButton() {
  live label = match game.round.attempt {
    :ready if not game.round.is_over() => "Hold to run"
    :running(_) => if game.round.liftoff() is none { "Keep holding" } else { "Let go to fly" }
    else => "Wait…"
  }

  <button
    id="run"
    class="run"
    class.held={game.round.attempt is :running(_)}
    class.waiting={@label == "Wait…"}
    autofocus
    on.keydown.enter={if not event.repeat { game.hold(:key("Enter")) }}
    on.mount={press.listen(element)}
  >
    <strong>{@label}</strong>
    if game.round.line.first() is some(swan) {
      <small>"{swan.name}, {swan.kilograms} kg, needs {swan.run_needed() / 100} m"</small>
    }
  </button>
}
