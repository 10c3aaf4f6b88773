// How to play. During a round, this is also the pause screen.
import widgets/dialog
import widgets/shortcuts
import ./commentary
import ./game
import ./keys
import ./rules/effort { saving_behind }
import ./rules/place { clean_radius }
import ./rules/round { kilometers_a_clean_join, kilometers_a_lap }

const clean_meters = F64(clean_radius) / 100.0

pub view Help() {
  live is_playing = game.phase == :playing
  live title = if @is_playing { "Paused" } else { "How to play" }

  <dialog.Dialog
    class="help"
    aria-label={@title}
    on.close={game.resume()}
    on.keydown={if event.key != "Escape" { keys.press(event) }}
  >
    <header>
      <h2>{@title}</h2>
      <div class="choices">
        <button class="primary" autofocus on.click={game.resume()}>
          if @is_playing { "Resume" } else { "Close" }
        </button>
        if @is_playing {
          <button on.click={game.start(game.lake)}>"Start over"</button>
          <button on.click={game.show_menu(game.lake)}>"All lakes"</button>
        }
      </div>
    </header>
    <ol>
      <li>
        <strong>"Hold as a gap {commentary.start_cue}. "</strong>
        "Use Space, the button, or anywhere on the picture."
      </li>
      <li>
        <strong>"Run past the buoy. "</strong>
        "A heavy swan needs more lake before it can fly, and a longer run climbs higher."
      </li>
      <li>
        <strong>"Let go when the gap lights up. "</strong>
        "The swan takes the nearest open place whose middle is inside its ring. If there's none, it returns to the lake."
      </li>
      <li>
        <strong>"Join cleanly. "</strong>
        "If the dot in the middle of the ring is within {clean_meters} m of the middle of the gap that the swan takes, the join is clean. Each clean join adds {kilometers_a_clean_join} km to the migration."
      </li>
      <li>
        <strong>"Leave no gaps. "</strong>
        "A bird saves energy only with another just ahead: {saving_behind(1)}% behind one bird, and up to {saving_behind(4)}% behind a line of four. Heavy birds count for more."
      </li>
      <li>
        <strong>"Call any swan. "</strong>
        "Press its button or its number key. If another swan is on the move, the one that you called goes next."
      </li>
      <li>
        <strong>"Mind the marks. "</strong>
        "The front swan can't get a gap that's crossed out. A warning triangle means that taking that gap would leave another swan without one. A star that's struck out can't be won in this round."
      </li>
      <li>
        <strong>"Don't keep the leader waiting. "</strong>
        "Each lap takes {kilometers_a_lap} km off the migration, and after the last the flock leaves. It leaves at once if no swan on the lake can reach a gap."
      </li>
    </ol>
    <shortcuts.Sheet class="keys wide-only" commands={keys.commands}/>
  </dialog.Dialog>
}
