// The pointer's way to run a swan. keys.stet has the keyboard's.
import browser
import ./game

// Has a swan run for as long as the mouse or a finger is held on an element. Call this as the
// element is mounted.
pub fn listen(element: HTMLElement) {
  element.on_pointerdown(event => {
    // This keeps hold of a pointer that strays outside, so that it's still heard to let go.
    element.set_pointer_capture(event.pointer_id)
    if event.button == 0 { game.hold(:pointer(event.pointer_id)) }
  })

  element.on_pointerup(event => game.release(:pointer(event.pointer_id)))
  element.on_pointercancel(event => game.lose_grip(:pointer(event.pointer_id)))

  // A long touch would open the browser's menu.
  element.on_contextmenu(event => event.prevent_default())
}
