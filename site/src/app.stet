// Room in the Flock: a game of timing a swan's run so that it meets a gap in the circling flock.
import ./dashboard { Dashboard }
import ./game
import ./stage { Stage }

view Page() {
  <main class="game dark" on.keydown={press_key(event)} on.keyup={lift_key(event)}>
    <Stage/>
    <Dashboard/>
  </main>
}

// Space runs a swan wherever the focus is, and so mustn't also press the button that has it.
fn press_key(event: KeyEvent) {
  if event.key != " " { return }
  event.prevent_default()
  if not event.repeat { game.hold(:key(" ")) }
}

fn lift_key(event: KeyEvent) {
  if event.key == " " { event.prevent_default() }
  game.release(:key(event.key))
}
