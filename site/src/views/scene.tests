import test_tabs { css }
import ../testing/clicks { draw, sow_in_order }
import ../testing/opening { open_farm }

test "the picture shows the weeds and pests that were drawn, and how it ended" with test_tabs {
  tab = open_farm()
  sow_in_order(tab)
  draw(tab, 0, 5)
  expect (tab.count(css(".weed")), tab.count(css(".pest")), tab.count(css(".withered")))
    == (2, 1, 0)
  tab.click("Harvest 6 from Home Field")
  draw(tab, 1, 4)
  expect (tab.count(css("#field-0 .sack")), tab.count(css("#field-1 .withered"))) == (2, 1)
}
