// Room in the Flock: a game of timing a swan's run so that it meets a gap in the circling flock.
import ./dashboard { Dashboard }
import ./game
import ./menu { Menu }
import ./results { Odometer, Results }
import ./stage { Stage }
import ./top_bar { TopBar }

view Page() {
  <main class="game dark" on.keydown={press_key(event)} on.keyup={lift_key(event)}>
    <Stage/>
    match game.phase {
      :choosing => <Menu/>
      :playing => <Dashboard/>
      :migrating(flight) if flight.has_landed() => <Results kilometers={flight.kilometers}/>
      :migrating(flight) => <Odometer flight={flight}/>
    }
    <TopBar/>
  </main>
}

// Space runs a swan wherever the focus is, and so mustn't also press the button that has it. Nor
// may a Space that's still held when the round ends.
fn press_key(event: KeyEvent) {
  if event.key != " " { return }
  if event.repeat or game.phase == :playing { event.prevent_default() }
  if not event.repeat { game.hold(:key(" ")) }
}

fn lift_key(event: KeyEvent) {
  if event.key == " " and game.phase == :playing { event.prevent_default() }
  game.release(:key(event.key))
}
