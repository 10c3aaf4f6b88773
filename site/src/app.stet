// Room in the Flock: a game of timing a swan's run so that it meets a gap in the circling flock.
import widgets/tooltips
import ./dashboard { Dashboard }
import ./game
import ./help { Help }
import ./keys
import ./menu { Menu }
import ./results { Results }
import ./stage { Stage }
import ./top_bar { TopBar }

view Page() {
  <main class="game dark" on.keydown={keys.press(event)} on.keyup={keys.lift(event)}>
    <Stage/>
    match game.phase {
      :choosing => <Menu/>
      :playing => <Dashboard/>
      :migrating(flight) => if flight.has_landed() { <Results kilometers={flight.kilometers}/> }
    }
    <TopBar/>
    if game.is_paused { <Help/> }
    <tooltips.Tooltips/>
  </main>
}
