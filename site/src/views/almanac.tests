import test_tabs { css, role, wait }
import ../testing/clicks { play_first_year }
import ../testing/move_lists { plain_moves }
import ../testing/opening { open_farm }
import ../testing/reading { table_rows }

with test_tabs

test "the almanac says so when there's nothing in it yet" {
  tab = open_farm()
  tab.click("Almanac")
  expect tab.is_visible("Your yields and soils will be charted here after the first harvest.")
  tab.click("Close")
  expect tab.count(css("dialog")) == 0
}

test "the charts show a year that was worked out by hand" {
  tab = open_farm()
  play_first_year(tab)
  tab.click("Almanac")
  expect tab.texts(css(".yield")) == ["6", "✕", "16", "2"]
  expect tab.texts(css("figcaption span")) == ["6 bushels", "0 bushels", "16 bushels", "2 bushels"]
  expect tab.texts(css(".nutrients")) == ["9", "7", "8", "5", "6", "5", "7", "6"]

  // At five units to a card, the weeds lie from 9 to 11 cards up, and then from 7 to 10.
  outline = tab.attribute(css("#chart-0 .layer[data-tone=weed]"), "points")
  expect outline == "46,177.0 79,182.0 79,197.0 46,187.0"
  expect tab.attribute(css("#chart-0 .year"), "transform") == "translate(79 0)"
  tab.hover(css("#chart-1 .year"))
  wait(1s)
  expect tab.is_visible("Year 1, pumpkins: ruined. It left 5 nutrients, 5 weeds, 3 snails.")
}

test "the keyboard can find out which pests a year left" {
  tab = open_farm()
  play_first_year(tab)
  tab.press_in("Almanac", "enter")
  var tips = List<Text>()
  for _ in 0..6 {
    tab.press("tab")
    wait(1s)
    tips.append(tab.texts(role(:tooltip)))
  }

  expect tips.has("Year 1, pumpkins: ruined. It left 5 nutrients, 5 weeds, 3 snails.")
}

test "the ledger has the same figures" {
  tab = open_farm()
  play_first_year(tab)
  tab.click("Almanac")
  tab.click("Ledger")
  expect table_rows(tab, 8) == [
    "1, Home Field, Wheat, Harvested, 6, 7, 3, 3",
    "1, Oak Field, Pumpkins, Ruined, 0, 5, 5, 3",
    "1, Mill Field, Cabbages, Harvested, 16, 5, 2, 2",
    "1, Chapel Field, Potatoes, Harvested, 2, 6, 1, 4",
  ]
}

test "the almanac lists the player's orders so far, and none that are still to come" {
  tab = open_farm(28, plain_moves(28, years: 7, taken: [1, 3]))
  tab.click("Almanac")
  tab.click("Orders")
  expect table_rows(tab, 2) == [
    "28 beans by year 4, Filled",
    "84 wheat by year 6, Passed",
    "24 pumpkins by year 8, Open 0 of 24",
    "40 potatoes by year 10, Posted",
  ]
}

test "in year 7, the almanac lists only the player's three orders, with what a failed one cost" {
  tab = open_farm(28, plain_moves(28, years: 6, taken: [1, 2, 3]))
  tab.click("Almanac")
  tab.click("Orders")
  expect tab.texts(css("thead th")) == ["Order", "You"]
  expect table_rows(tab, 2) == [
    "28 beans by year 4, Filled",
    "84 wheat by year 6, Failed 13 of 84, cost 40",
    "24 pumpkins by year 8, Open 0 of 24",
  ]
}

test "in year 1, the almanac says when the first order comes" {
  tab = open_farm()
  play_first_year(tab)
  tab.click("Almanac")
  tab.click("Orders")
  expect tab.is_visible("The first order is posted in year 2.")
}
