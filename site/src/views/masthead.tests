import test_tabs { css }
import ../testing/clicks { draw, draw_safe_cards, sow_in_order }
import ../testing/opening { open_farm }
import ../testing/reading { score }

test "only a harvested crop counts toward the barn and its year" with test_tabs {
  tab = open_farm()
  sow_in_order(tab)
  draw_safe_cards(tab)
  expect score(tab) == "0"
  draw(tab, 1, 1)  // This ruins the pumpkins.
  for field in [0, 2, 3] { tab.click(css("#field-{field} .harvest")) }
  tab.click("Next year")
  expect score(tab) == "16"
  expect tab.texts(css(".years b")) == ["16", "0"]
  expect tab.texts(css("[aria-current=step] small")) == ["2"]
}
