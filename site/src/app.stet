// Room in the Flock: a game of timing a swan's run so that it meets a gap in the circling flock.
import ./dashboard { Dashboard }
import ./game
import ./results { Odometer, Results }
import ./stage { Stage }

view Page() {
  <main class="game dark" on.keydown={press_key(event)} on.keyup={lift_key(event)}>
    <Stage/>
    <header class="bar">
      <h1>{game.lake.title}</h1>
      if game.phase == :playing {
        <button class="glass" disabled={not game.round.can_leave()} on.click={game.leave_early()}>
          "Set off now"
        </button>
      }
    </header>
    match game.phase {
      :playing => <Dashboard/>
      :migrating(flight) if flight.has_landed() => <Results kilometers={flight.kilometers}/>
      :migrating(flight) => <Odometer flight={flight}/>
    }
  </main>
}

// Space runs a swan wherever the focus is, and so mustn't also press the button that has it.
fn press_key(event: KeyEvent) {
  if event.key != " " or game.phase != :playing { return }
  event.prevent_default()
  if not event.repeat { game.hold(:key(" ")) }
}

fn lift_key(event: KeyEvent) {
  if event.key == " " and game.phase == :playing { event.prevent_default() }
  game.release(:key(event.key))
}
