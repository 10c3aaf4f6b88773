// The card that sums up a migration.
import ./commentary
import ./game
import ./rules/effort
import ./stars { Stars }

pub view Results(kilometers: Int) {
  live stars = game.lake.stars_for(kilometers)

  <section class="results" aria-label="Results">
    <header>
      <h2 class="distance">"{kilometers.with_commas()} km"</h2>
      <Stars count={@stars}/>
    </header>
    <p class="verdict" role="status">{commentary.verdict(game.lake, kilometers)}</p>
    <Savings/>
    <p class="sums">{commentary.sums(game.round)}</p>
    if game.previous_best is some(best) {
      <p class="record">
        if kilometers > best {
          "A new best! You had flown {best.with_commas()} km."
        } else {
          "Your best here is {best.with_commas()} km."
        }
      </p>
    }
    <footer>
      next = game.lake.next()
      suggests_next = @stars > 0 and next is not none
      if next is some(lake) {
        <button
          class={if suggests_next { "primary" } else { "glass" }}
          autofocus={suggests_next}
          on.click={game.start(lake)}
        >
          "Next lake"
        </button>
      }
      <button
        class={if suggests_next { "glass" } else { "primary" }}
        autofocus={not suggests_next}
        on.click={game.start(game.lake)}
      >
        "Try again"
      </button>
      <button class="glass" on.click={game.show_menu(game.lake)}>"All lakes"</button>
    </footer>
  </section>
}

view Savings() {
  <ul class="savings" aria-label="The swans">
    for member in game.round.formation.members key member.swan.name {
      saving = effort.saving(game.round.formation, member.place)
      <li class.sheltered={saving > 0}>
        "{member.swan.name} "
        if member.place == :lead {
          "led"
        } else if saving > 0 {
          "saved {saving}%"
        } else {
          "had no shelter"
        }
      </li>
    }
    for swan in game.round.line key swan.name { <li class="left">"{swan.name} stayed behind"</li> }
  </ul>
}
