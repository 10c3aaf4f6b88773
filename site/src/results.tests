import test_tabs { BrowserTab, becomes_true, css, wait }
import ./player {
  climb_time, figures, hold_space, leave, open_round, remark, send_pip, small_window,
}

with test_tabs

test "a finished flock sets off by itself, and the count rises to its range" {
  set_time_limit(3m)
  tab = open_round(:dawn).tab

  // A lap takes 11.1 seconds, and each swan starts 0.4 seconds later in its lap than the last.
  send_pip(tab)
  for (pause, run) in [(7600ms, 3100ms), (7200ms, 3400ms)] {
    wait(pause)
    hold_space(tab, run)
    wait(climb_time)
  }

  expect remark(tab) == "Every swan has a place."
  expect tab.texts(css(".distance")) == ["0 km"]
  wait(10_100ms)

  // The work is 1000 + 7 × 60 + 8 × 50 + 9 × 40 = 2180, of 3400. That's 1559 km, less two laps.
  // Pip and Alba join cleanly, but Otto is a little late and low.
  expect tab.texts(css(".distance")) == ["1,559 km"]
  expect tab.attribute(css(".results .stars"), "aria-label") == "3 of 3 stars"
  expect remark(tab) == "The flock flew all the way to Seal Bay."
  expect tab.texts(css(".savings li"))
    == ["Greta led", "Pip saved 40%", "Alba saved 50%", "Otto saved 60%"]
  expect tab.texts(css(".sums")) == [
    "A shared effort of 64% is good for 1,559 km, less 20 km for 2 laps of circling, plus 20 km for 2 clean joins.",
  ]

  tab.press("enter")
  expect tab.texts(css("h1")) == ["Willow Water"] and tab.is_focused(css(".run"))
}

test "the flock can't be sent off while a swan is running" {
  tab = open_round(:dawn).tab
  tab.key_down("space")
  expect tab.is_disabled("Set off now")
  tab.key_up("space")
  tab.click("Set off now")
  expect remark(tab) == "The flock sets off early."
  tab.click("Skip")
  expect tab.texts(css(".distance")) == ["1,000 km"]
}

test "the flock can't be sent off during a climb, but can as soon as the swan has missed" {
  tab = open_round(:dawn).tab
  hold_space(tab, 2s)
  wait(1s)
  expect remark(tab) == "Pip is off the water…" and tab.is_disabled("Set off now")
  wait(200ms)
  expect remark(tab).starts_with("Pip returns to the lake.")
  leave(tab)
  expect tab.texts(css(".savings li"))
    == ["Greta led", "Pip stayed behind", "Alba stayed behind", "Otto stayed behind"]
}

test "a swan behind a gap saves nothing, and the rest stay behind" {
  tab = open_round(:dawn).tab
  wait(4700ms)
  hold_space(tab, 2900ms)
  wait(climb_time)
  leave(tab)

  // The join is clean, which is all that it adds.
  expect tab.texts(css(".distance")) == ["1,010 km"] and tab.count(css(".results .won")) == 0
  expect tab.texts(css(".savings li"))
    == ["Greta led", "Pip had no shelter", "Alba stayed behind", "Otto stayed behind"]

  tab.click("Try again")
  expect figures(tab) == ["7", "100%", "1,000 km"] and tab.is_visible("Pip, 7 kg, needs 28 m")
}

test "a record outlasts a reload and a worse flight" {
  tab = open_round(:dawn).tab
  leave(tab)
  expect tab.count(css(".record")) == 0
  tab.click("Try again")
  send_pip(tab)
  leave(tab)
  expect tab.texts(css(".record")) == ["A new best! You had flown 1,000 km."]

  // That won a star, so the menu comes back at the next lake.
  tab.reload()
  tab.click(css(".lake-dawn"))
  tab.click("Play Dawn Mere")
  leave(tab)
  expect tab.texts(css(".record")) == ["Your best here is 1,207 km."]
}

test "a record is kept if the page is left during the flight, and equaling it isn't a new best" {
  tab = open_round(:dawn).tab
  tab.click("Set off now")
  tab.reload()
  tab.click("Play Dawn Mere")
  leave(tab)
  expect tab.texts(css(".record")) == ["Your best here is 1,000 km."]
}

test "two tabs that are playing at once keep each other's records" {
  (first, second) = (open_round(:dawn).tab, open_round(:tarn).tab)
  leave(first)
  leave(second)
  first.reload()
  expect first.texts(css(".lake-dawn small, .lake-tarn small"))
    == ["Best 1,000 km", "Best 1,000 km"]
}

test "the game goes on when nothing can be saved" {
  tab = open_round(:dawn).tab
  tab.set_storage_full(true)
  leave(tab)
  expect tab.texts(css(".distance")) == ["1,000 km"]
}

test "a tired leader leaves by itself, with whoever has joined" {
  set_time_limit(5m)
  player = open_round(:gale, window: small_window)
  tab = player.tab
  player.send_in_turn([:low_1])

  // Nine laps take 69.2 seconds.
  expect becomes_true(60s, () => figures(tab)[0] == "1")
  wait(7s)
  tab.key_down("space")
  wait(1s)
  expect remark(tab) == "Fergus can circle no longer."

  // A key that's still down when the results come doesn't press their button.
  wait(10s)
  tab.key_repeat("space")
  tab.key_up("space")

  // The work is 1000 + 800 + 9 × 60 + 12 × 50 = 2940, of 3900. That's 1326 km, less nine laps.
  expect tab.texts(css(".distance")) == ["1,236 km"] and tab.count(css(".savings .left")) == 5
}

test "the stars in the top bar light up as the range passes each" {
  set_time_limit(3m)
  player = open_round(:willow, window: small_window)
  tab = player.tab
  expect tab.count(css(".goals .met")) == 0
  player.send_in_turn([:high_1, :low_4])

  // The work is 1000 + 8 × 60 + 9 × 50 + 1000 + 11 × 60 = 3590, of 4800. That's 1337 km, less one
  // lap, plus two clean joins.
  expect figures(tab) == ["6", "75%", "1,347 km"]
  expect tab.texts(css(".goals .met")) == ["1,300 km"]
}

test "someone who asks for less motion goes straight to the results" {
  tab = open_round(:dawn).tab
  tab.set_reduced_motion(true)
  tab.click("Set off now")
  expect tab.is_visible("Try again")
}

// Pip and Alba have joined cleanly, and it's tick 1,900.
fn two_joined() -> BrowserTab {
  player = open_round(:dawn, window: small_window)
  player.run_at(386, 245)
  player.run_at(1419, 279)
  player.wait_for(1900)
  player.tab.set_frame_rate(10)
  player.tab
}

test "a flock that's sent off without its last swan comes down just short of Tern Sands" {
  set_time_limit(2m)
  tab = two_joined()
  expect tab.name_of(css("canvas")).ends_with(". 1 swan has no place.")
  leave(tab)
  expect tab.texts(css(".distance")) == ["1,383 km"]
  expect remark(tab) == "The flock passed Heron Marsh, and came down 17 km short of Tern Sands."
  expect tab.texts(css(".sums")) == [
    "A shared effort of 73% is good for 1,373 km, less 10 km for 1 lap of circling, plus 20 km for 2 clean joins.",
  ]
}

fn expect_ignored(tab: BrowserTab, key: Str) {
  before = tab.screen()
  tab.press(key)
  expect tab.screen() == before
}

test "the flight waits while the help is open, and neither it nor the results can be started over" {
  set_time_limit(3m)
  tab = two_joined()
  tab.click("Set off now")
  wait(4s)
  for key in ["r", "3"] { expect_ignored(tab, key) }

  count = tab.texts(css(".distance"))
  expect count != ["0 km"] and count != ["1,383 km"]
  tab.click("How to play")
  wait(12s)
  expect tab.texts(css("dialog button")) == ["Close"] and tab.texts(css(".distance")) == count
  tab.click("Close")
  expect tab.texts(css(".distance")) == count

  wait(6200ms)
  expect tab.texts(css(".results .distance")) == ["1,383 km"]
  expect_ignored(tab, "r")
}

test "a flock that nobody joins wins no star, so the same lake is offered again" {
  set_time_limit(5m)
  player = open_round(:dawn, window: small_window)
  tab = player.tab
  player.wait_for(6999)
  expect figures(tab)[0] == "1"
  player.wait_for(7000)
  expect remark(tab) == "Greta can circle no longer."
  tab.click("Skip")
  expect tab.texts(css(".distance")) == ["930 km"]
  expect remark(tab) == "The flock came down 270 km short of Heron Marsh."

  tab.press("enter")
  expect tab.texts(css("h1")) == ["Dawn Mere"] and figures(tab) == ["7", "100%", "1,000 km"]
  tab.reload()
  expect tab.texts(css(".lake-dawn small")) == ["Best 930 km"] and tab.is_visible("Play Dawn Mere")
}
