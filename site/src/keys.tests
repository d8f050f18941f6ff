import test_tabs { css, wait }
import ./testing/clicks { sow_in_order }
import ./testing/opening { open_farm }
import ./testing/reading { card_effects, score }

with test_tabs

test "a year can be played by the keys that the rules list" {
  tab = open_farm()
  for key in "q 1 w 2 e 3 t 4 r 4 s s".words() { tab.press(key) }
  wait(20s)
  for key in "1 q w e r s".words() { tab.press(key) }
  expect tab.is_visible("Spring, year 2") and score(tab) == "32"
}

test "a held key draws one card, and keys do nothing behind a dialog" {
  tab = open_farm()
  sow_in_order(tab)
  tab.key_down("1")
  tab.key_repeat("1")
  tab.key_up("1")
  tab.click("Rules")
  tab.press("1")
  tab.click("Close")
  expect card_effects(tab, 0) == ["−1"]
}
