// The strip along the top, which names the lake and what's needed for each star, or counts
// the migration's kilometers.
import browser
import icons { Icon }
import ./commentary
import ./game
import ./migration { Migration }
import ./press
import ./rules/outlook { Outlook, Standing }
import ./sound

pub view TopBar() {
  live is_counting = game.flight is some(flight) and not flight.has_landed()

  <header class="top-bar" class.counting={@is_counting}>
    if game.phase != :choosing { <Heading/> }
    if @is_counting and game.flight is some(flight) { <Odometer flight={flight}/> }
    if game.phase == :playing {
      <button class="glass" disabled={not game.round.can_leave()} on.click={game.leave_early()}>
        "Set off now"
      </button>
      <button
        class="glass icon"
        aria-label="Pause"
        data-tip="Pause"
        data-tip-keys="Esc"
        on.click={game.pause()}
      >
        <Icon name={icons.pause}/>
      </button>
    } else {
      <button class="glass" on.click={game.pause()}>"How to play"</button>
    }
    <button
      class="glass icon"
      aria-label="Mute"
      aria-pressed={sound.is_muted}
      data-tip="Mute"
      data-tip-keys="M"
      on.click={sound.toggle_mute()}
    >
      <Icon name={if sound.is_muted { icons.volume_x } else { icons.volume_2 }}/>
    </button>
  </header>
}

view Heading() {
  <div class="heading">
    <h1>{game.lake.title}</h1>
    if game.phase == :playing { <Goals/> }
  </div>
}

view Goals() {
  // The standing is a live value of its own, so that the search isn't run again at every tick.
  live standing = Standing(game.round)
  live outlook = Outlook(@standing)

  // A browser gives a tap to a button that's close by, unless what's under the finger hears the
  // mouse. So the distances take presses themselves, and do as the picture does.
  <ul
    class="goals"
    aria-label="The range needed for each star"
    on.mousedown.prevent={}
    on.mount={press.listen(element)}
  >
    for landmark in game.lake.landmarks() key landmark.name {
      distance = "{landmark.kilometers.with_commas()} km"
      is_lost = @outlook.is_lost(game.round, landmark.kilometers)
      <li class.met={game.round.range() >= landmark.kilometers} class.lost={is_lost}>
        <Icon name={icons.star}/>
        if is_lost {
          <s>{distance}</s>
          <span class="sr-only">" lost"</span>
        } else {
          {distance}
        }
      </li>
    }
  </ul>
}

view Odometer(flight: Migration) {
  <section class="odometer" aria-label="Migration">
    <p role="status">{commentary.farewell(game.round)}</p>
    <p class="distance">"{flight.whole_kilometers_flown().with_commas()} km"</p>
    <button class="glass" on.click={game.skip_flight()}>"Skip"</button>
  </section>
}
