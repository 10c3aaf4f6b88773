// The keyboard: Space runs a swan, a number calls one, and a few shortcuts do the rest.
import browser
import widgets/shortcuts { Command }
import ./game
import ./rules/swan { Swan }
import ./sound

pub type Shortcut = pause | start_over | mute | call(Swan)

const all_commands: List<Command<Shortcut>> = [
  Command { id: :pause, label: "Pause", keys: "escape" },
  Command { id: :start_over, label: "Start over", keys: "r" },
  Command { id: :mute, label: "Mute", keys: "m" },
]

pub live commands = all_commands.filter(command => command.id == :mute or game.phase == :playing)

// The help explains these in a sentence, so they're kept off its list of keys.
live calls = List.filled_by(game.lake.swans().size, i => {
  swan = game.lake.swans()[i]
  Command { id: Shortcut.call(swan), label: "Call {swan.name}", keys: "{i + 1}" }
})

var listener = shortcuts.Listener()

pub fn press(event: KeyEvent) {
  if event.key == " " {
    press_space(event)
  } else if not event.repeat and @listener.press(event, @commands + @calls) is some(shortcut) {
    match shortcut {
      :pause => {}  // `hear_escape` has done this.
      :start_over => game.start(game.lake)
      :mute => sound.toggle_mute()
      :call(swan) => game.call(swan)
    }
  }
}

// A tooltip takes Esc for itself, so that `press` never hears it. The window hears it first.
task listen_for_escape {
  window.on_keydown(hear_escape, capture: true)
  await sleep(forever)
}

// The browser would close the pause screen at this very press, or at a repeat of it.
fn hear_escape(event: KeyboardEvent) {
  if event.key != "Escape" { return }
  if event.repeat or game.is_under_way { event.prevent_default() }
  if not event.repeat and game.is_under_way { game.pause() }
}

// Space runs a swan wherever the focus is, and so mustn't also press the button that has it. Nor
// may a Space that's still held when the round ends.
fn press_space(event: KeyEvent) {
  if event.repeat or game.is_under_way { event.prevent_default() }
  if not event.repeat { game.hold(:key(" ")) }
}

pub fn lift(event: KeyEvent) {
  if event.key == " " and game.is_under_way { event.prevent_default() }
  game.release(:key(event.key))
}
