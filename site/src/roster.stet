// A button for each of the lake's swans, which calls it to the front.
import ./game
import ./rules/swan { Swan }

pub view Roster() {
  <div class="roster" role="group" aria-label="Call a swan">
    for i, swan in game.lake.swans() key i { <SwanButton number={i + 1} swan={swan}/> }
  </div>
}

view SwanButton(number: Int, swan: Swan) {
  live has_joined = not game.round.line.has(swan)
  live is_in_front = game.round.line.first() == swan
  live is_next = game.round.next == swan
  live has_no_gap = not @has_joined and not game.round.has_gap_for(swan)
  live states = [
    (@has_joined, ", joined"),
    (@is_in_front, ", in front"),
    (@is_next, ", next"),
    (@has_no_gap, ", no gap"),
  ]
    .filter(((holds, _)) => holds)
    .map(((_, words)) => words)
    .join("")

  // A browser sends no click for a tap while another finger is down. The mouse leaves the focus
  // where it is, so that Enter still works the run button.
  <button
    class.front={@is_in_front}
    class.next={@is_next}
    aria-label="{number} {swan.name}, {swan.kilograms} kg{@states}"
    disabled={@has_joined}
    on.click={game.call(swan)}
    on.pointerup={if event.touch { game.call(swan) }}
    on.mousedown.prevent={}
    on.contextmenu.prevent={}
  >
    <span><b>{number}</b> " {swan.name}"</span>
    <small>
      <span>"{swan.kilograms} kg"</span>
      if @is_next { <mark>"next"</mark> }
      if @has_no_gap { <em>"no gap"</em> }
    </small>
  </button>
}
