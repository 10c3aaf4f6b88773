import test_tabs { BrowserTab, css }
import ./player { figures, open_round, remark, small_window }
import ./rules/place { Place }

with test_tabs

fn struck_out(tab: BrowserTab) -> List<Text> { tab.texts(css(".goals s")) }

test "a well-planned flock wins three stars on Little Tarn, and none is ever struck out" {
  set_time_limit(3m)
  player = open_round(:tarn, window: small_window)
  tab = player.tab
  for (number, place) in [(4, Place.high_1), (2, :high_2), (5, :low_1), (1, :low_2), (3, :low_3)] {
    // Magnus and Bruno come to the front by themselves.
    if number != 1 and number != 3 { tab.press("{number}") }
    expect tab.count(css(".goals li")) == 3 and struck_out(tab) == []
    player.send(number, place)
  }

  tab.click("Skip")

  // That's 1,797 km, and five clean joins.
  expect tab.texts(css(".distance")) == ["1,847 km"] and tab.count(css(".results .won")) == 3
}

test "two stars are struck out as Dot takes Bruno's last gap, and the round goes on" {
  set_time_limit(3m)
  player = open_round(:tarn, window: small_window)
  tab = player.tab
  for (number, place) in [(1, Place.low_1), (2, :low_2), (4, :low_3)] {
    tab.press("{number}")
    expect struck_out(tab) == []
    player.send(number, place)
  }

  expect struck_out(tab) == ["1,550 km", "1,750 km"]
  expect tab.texts(css(".goals li")) == ["1,350 km", "1,550 km lost", "1,750 km lost"]
  expect tab.texts(css(".front")) == ["3 Bruno 13 kg no gap"]

  // Edda has to run nearly the whole lake, which can't be timed at ten frames a second.
  tab.press("5")
  player.run_at(3390, 285)
  player.wait_for(3775)
  expect remark(tab) == "No swan on the lake can reach a gap."
  tab.click("Skip")

  // That's 1,490 km, and Tansy's and Dot's clean joins.
  expect tab.texts(css(".distance")) == ["1,510 km"]
  expect tab.texts(css(".savings .left")) == ["Bruno stayed behind"]
}

test "a star is struck out as Fern takes the last high place, and starting over brings it back" {
  player = open_round(:willow, window: small_window)
  tab = player.tab
  player.send(1, :high_4)
  expect struck_out(tab) == ["1,700 km"]
  tab.press("r")
  expect struck_out(tab) == []
}

test "a star is struck out just as the lap that loses it is flown" {
  set_time_limit(3m)
  player = open_round(:willow, window: small_window)
  tab = player.tab

  // Wren starts ten ticks late, so the best is 1,729 km, and the other three swans' clean joins.
  tab.press("3")
  player.send(3, :high_3, late: 10)
  player.wait_for(5999)
  expect figures(tab)[0] == "2" and struck_out(tab) == []
  player.wait_for(6000)
  expect figures(tab)[0] == "1" and struck_out(tab) == ["1,700 km"]
}

test "a star whose distance is exactly the best range stands until the next lap is flown" {
  set_time_limit(3m)
  player = open_round(:mist, window: small_window)
  tab = player.tab
  player.run_at(486, 315)
  player.wait_for(901)
  expect remark(tab)
    == "Sedge is last on the high wing, but saves nothing behind a gap. A clean join, worth 10 km."
  tab.press("3")
  player.run_at(1496, 187)
  player.wait_for(1783)
  expect remark(tab)
    == "Teal is last on the low wing, but saves nothing behind a gap. A clean join, worth 10 km."

  player.wait_for(4999)
  expect struck_out(tab) == ["1,500 km", "1,680 km"]
  player.wait_for(5000)
  expect struck_out(tab) == ["1,250 km", "1,500 km", "1,680 km"]
}

test "a star that needs three late clean joins is never struck out, and is won" {
  set_time_limit(3m)
  player = open_round(:willow, window: small_window)
  tab = player.tab
  always(
    () => tab.count(css(".goals s")) == 0,
    () => {
      for (start, held) in [(463, 297), (4420, 255), (5386, 245), (6386, 241)] {
        player.run_at(start, held)
      }

      player.wait_for(6727)
    },
  )

  tab.click("Skip")
  expect tab.texts(css(".distance")) == ["1,709 km"] and tab.count(css(".results .won")) == 3
  expect tab.has_text(css(".sums"), "plus 30 km for 3 clean joins.")
}
