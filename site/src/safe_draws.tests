// Safe draws stop before a weed can cost an order that's due this year.
import test_tabs { BrowserTab, css, wait }
import ./helpers { draw, draw_safe_cards, open_at_last_field, open_farm }

with test_tabs

const reason = "Safe draws stop: a weed would leave it short."

fn chapel_field(tab: BrowserTab) -> List<Text> { tab.texts(css(".risk strong, .harvest")) }

fn cards_drawn(tab: BrowserTab) -> Int { tab.count(css("#field-3 .drawn .face")) }

test "safe draws stop at a harvest that would fill a due order, and the field says why" {
  set_time_limit(2m)
  tab = open_at_last_field(1519, year: 4, taken: [1])
  expect tab.texts(css(".barn strong, .progress")) == ["112", "16 of 32"]
  expect not tab.is_visible(reason)
  draw_safe_cards(tab)
  expect cards_drawn(tab) == 8 and chapel_field(tab) == ["Risk 0 in 15", "Harvest 16"]
  expect tab.is_visible(reason) and tab.is_disabled("Draw while it's safe")
  tab.press("s")
  wait(1s)
  expect cards_drawn(tab) == 8
  tab.click("Harvest 16 from Chapel Field")
  expect tab.texts(css(".barn strong, .news")) == ["178", "Filled! +50"]
}

test "with no order taken, the same safe draws go on to the crow" {
  set_time_limit(2m)
  tab = open_at_last_field(1519, year: 4)
  draw_safe_cards(tab)
  expect cards_drawn(tab) == 10 and tab.texts(css("#field-3 .drawn .sr-only")).last() == "crow:"
  expect tab.is_visible("Harvest 15 from Chapel Field") and not tab.is_visible(reason)
}

test "the player's own Draw still works, and safe draws go on once a weed can be spared" {
  set_time_limit(2m)
  tab = open_at_last_field(20, year: 6, taken: [2])
  draw_safe_cards(tab)
  expect cards_drawn(tab) == 6 and tab.is_visible("Harvest 12 from Chapel Field")
  expect tab.has_text(css("#field-3 .makeup"), ", 1 weed,") and tab.is_visible(reason)
  draw(tab, 3, 1)
  expect tab.is_visible("Harvest 15 from Chapel Field") and not tab.is_visible(reason)
  draw_safe_cards(tab)
  expect tab.is_visible("Harvest 24 from Chapel Field")
}

test "the rules give the stop's limits" {
  tab = open_farm()
  tab.click("Rules")
  expect tab.has_text(
    css(".market"),
    "Each field is judged by its own harvest alone, and an order that's due later stops nothing.",
  )
}
