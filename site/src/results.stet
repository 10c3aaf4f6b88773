// The migration's count of kilometers.
import ./commentary
import ./game
import ./migration { Migration }

pub view Odometer(flight: Migration) {
  <section class="odometer" aria-label="Migration">
    <p role="status">{commentary.farewell(game.round)}</p>
    <p class="distance">"{flight.whole_kilometers_flown().with_commas()} km"</p>
    <button class="glass" on.click={game.skip_flight()}>"Skip"</button>
  </section>
}
