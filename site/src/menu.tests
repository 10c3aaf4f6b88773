import test_tabs { css, wait }
import ./player { figures, leave, open_menu, open_round }

with test_tabs

test "nothing runs behind the menu, and a lake starts with its own swans and laps" {
  tab = open_menu()
  tab.click(css(".lake-tarn"))
  wait(2s)
  tab.click("Play Little Tarn")
  expect figures(tab) == ["8", "100%", "1,000 km"] and tab.is_visible("Magnus, 12 kg, needs 48 m")
  expect tab.texts(css(".goals li")) == ["1,350 km", "1,550 km", "1,750 km"]
}

test "Space starts the game without starting a run" {
  tab = open_menu()
  tab.press("space")
  expect tab.is_visible("Hold to run")
}

test "the menu shows each lake's record, and offers the first that has no star" {
  tab = open_menu(records: `{"kilometers": {"dawn": 1410, "willow": 1299, "gale": 1900}}`)
  expect tab.texts(css(".lake small"))
    == ["Best 1,410 km", "Best 1,299 km", "5 swans", "Best 1,900 km", "4 swans", "8 swans"]
  expect Lake.all.map(lake => tab.count(css(".lake-{lake.name} .won"))) == [2, 0, 0, 3, 0, 0]
  expect tab.is_visible("Play Willow Water")
}

test "the menu offers the first lake once each has a star, but not a kilometer sooner" {
  (last_record, last_stars, offer) =
    each((1500, 1, "Play Dawn Mere"), (1499, 0, "Play Northern Light"))
  others = `"dawn": 1200, "willow": 1300, "tarn": 1350, "gale": 1450, "mist": 1250`
  tab = open_menu(records: "\{\"kilometers\": \{{others}, \"aurora\": {last_record}}}")
  expect Lake.all.map(lake => tab.count(css(".lake-{lake.name} .won")))
    == [1, 1, 1, 1, 1, last_stars]
  expect tab.texts(css(".play")) == [offer]
}

test "records that can't be read are treated as none" {
  expect open_menu(records: `{"kilometers": 7`).is_visible("Play Dawn Mere")
}

test "the last lake has no next one, and its results lead back to the menu" {
  tab = open_round(:aurora).tab
  leave(tab)
  expect tab.texts(css(".results button")) == ["Try again", "All lakes"]
  tab.click("All lakes")
  expect tab.texts(css(".lake-aurora small")) == ["Best 1,000 km"]
}
