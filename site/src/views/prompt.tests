import test_tabs { css, wait }
import ../helpers { open_as, open_farm, plan_in_order, play_first_year }

with test_tabs

test "the seed that's promised for next year is the seed that comes" {
  tab = open_farm()
  promised = List.filled_by(5, i => tab.name_of(css(".coming svg:nth-of-type({i + 1})")))
  good_potatoes = "Potatoes, in a good year"
  expect promised == ["Wheat", "Pumpkins", good_potatoes, good_potatoes, "Clover"]
  play_first_year(tab)
  tab.click("Next year")
  expect tab.texts(css(".packet strong")) == ["Wheat", "Pumpkins", "Potatoes", "Potatoes", "Clover"]
}

test "the last year promises none" {
  tab = open_as(:hal, years: 11)
  expect tab.is_visible("Spring, year 12") and tab.count(css(".coming")) == 0
}

test "a double click on Sow only sows, and a click a second later starts the safe draws" {
  tab = open_farm(moves: plan_in_order)
  tab.double_click("Sow the fields")
  wait(1s)
  expect tab.is_visible("Summer, year 1")
  expect tab.count(css(".drawn .face")) == 0
  tab.click("Draw while it's safe")
  wait(2s)
  expect tab.count(css(".drawn .face")) == 14
}
