// The keyboard: Space runs a swan, and a few shortcuts do the rest.
import widgets/shortcuts { Command }
import ./game

pub type Shortcut = pause | start_over

pub live commands: List<Command<Shortcut>> = if game.phase == :playing {
  [
    Command { id: :pause, label: "Pause", keys: "escape" },
    Command { id: :start_over, label: "Start over", keys: "r" },
  ]
} else {
  []
}

var listener = shortcuts.Listener()

pub fn press(event: KeyEvent) {
  if event.key == " " {
    press_space(event)
  } else if not event.repeat and @listener.press(event, @commands) is some(shortcut) {
    match shortcut {
      :pause => game.pause()
      :start_over => game.start(game.lake)
    }
  }
}

// Space runs a swan wherever the focus is, and so mustn't also press the button that has it. Nor
// may a Space that's still held when the round ends.
fn press_space(event: KeyEvent) {
  if event.repeat or game.is_under_way { event.prevent_default() }
  if not event.repeat { game.hold(:key(" ")) }
}

pub fn lift(event: KeyEvent) {
  if event.key == " " and game.is_under_way { event.prevent_default() }
  game.release(:key(event.key))
}
