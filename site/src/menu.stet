// The first screen, where the player picks a lake.
import icons { Icon }
import ./game
import ./rules/lakes { Lake }
import ./stars { Stars }

pub view Menu() {
  <div class="menu">
    <hgroup>
      <h1>"Room in the Flock"</h1>
      <p>"Hold to run a swan across the lake. Let go to lift it into a gap in the flock."</p>
    </hgroup>
    <div class="start">
      <p class="advice">{lakes.advice(game.lake)}</p>
      <button class="primary play" autofocus on.click={game.start(game.lake)}>
        <Icon name={icons.play}/>
        "Play {game.lake.title}"
      </button>
    </div>
    <div class="lakes" role="group" aria-label="Lakes">
      for lake in Lake.all { <LakeButton lake={lake}/> }
    </div>
  </div>
}

view LakeButton(lake: Lake) {
  <button
    class="lake lake-{lake.name}"
    aria-pressed={game.lake == lake}
    on.click={game.show_menu(lake)}
  >
    <strong>{lake.title}</strong>
    <Stars count={game.records.stars(lake)}/>
    <small>
      if game.records.best(lake) is some(best) {
        "Best {best.with_commas()} km"
      } else {
        "{lake.swans().size} swans"
      }
    </small>
  </button>
}
