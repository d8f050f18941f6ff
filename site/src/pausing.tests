// Draw pauses after an automatic draw's bite. views/growing.tests lists farm 10's cards.
import test_tabs { BrowserTab, css, wait }
import ./helpers { open_farm, sow_in_order }

with test_tabs

fn cards_drawn(tab: BrowserTab, field: Int) -> Text {
  tab.texts(css("#field-{field} .drawn .sr-only")).join(" ").replace(":", "")
}

// Starts the safe draws, and returns just as their third round turns up Oak Field's snail.
fn wait_for_snail(tab: BrowserTab) {
  tab.click("Draw while it's safe")
  wait(559ms)
  expect tab.texts(css("#field-1 .risk strong")) == ["Risk 0 in 14"]
  wait(1ms)
  expect tab.texts(css("#field-1 .risk strong")) == ["Risk 2 in 13"]
}

test "a Draw that comes just after an automatic bite is dropped, by button or key" {
  tab = open_farm()
  sow_in_order(tab)
  wait_for_snail(tab)
  wait(100ms)
  tab.click("Draw from Oak Field")
  wait(400ms)
  tab.press("2")
  wait(2s)
  expect cards_drawn(tab, 1) == "nutrient nutrient snail"
  expect tab.is_visible("Harvest 12 from Oak Field")
  tab.click("Draw from Oak Field")
  expect tab.is_visible("The snails got the pumpkins.")
}

test "a crop can be harvested just after an automatic bite, and the safe draws go on" {
  tab = open_farm()
  sow_in_order(tab)
  wait_for_snail(tab)
  wait(100ms)
  tab.click("Harvest 12 from Oak Field")
  expect tab.texts(css(".outcome strong")) == ["12 bushels"]
  wait(2s)
  expect cards_drawn(tab, 0) == "weed weed nutrient nutrient mouse"
}

test "a bite from the player's own Draw brings no pause" {
  tab = open_farm()
  sow_in_order(tab)
  for _ in 0..4 {
    tab.click("Draw from Oak Field")
    wait(100ms)
  }

  expect cards_drawn(tab, 1) == "nutrient nutrient snail snail"
  expect tab.is_visible("The snails got the pumpkins.")
}
