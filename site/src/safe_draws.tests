// Where "Draw while it's safe" stops, and the reason that a field gives.
import test_tabs { BrowserTab, css, wait }
import ./testing/clicks { draw, draw_safe_cards, draw_to_bite, sow_in_order }
import ./testing/move_lists { plain_moves, plan_and_sow }
import ./testing/opening { open_at_last_field, open_farm }
import ./testing/reading { cards_drawn, draw_counts, score }

with test_tabs

const reason = "Safe draws stop: a weed would leave it short."

fn chapel_field(tab: BrowserTab) -> List<Text> { tab.texts(css(".risk strong, .harvest")) }

test "safe draws stop with the last nutrient, and the player's own Draw goes on" {
  tab = open_farm(6)
  sow_in_order(tab)
  home_field = css("#field-0 .risk strong, #field-0 .hint, #field-0 .harvest")
  expect tab.texts(css("#field-0 .hint")) == ["It can survive one snail."]
  draw_safe_cards(tab)
  expect cards_drawn(tab, 0).size == 12
  expect tab.texts(home_field) == ["Risk 0 in 2", "No nutrients are left to draw.", "Harvest 52"]
  expect tab.is_visible("Harvest what you have, or push your luck with another card.")
  draw(tab, 0, 1)
  expect cards_drawn(tab, 0).last() == "snail"
  expect tab.texts(home_field) == ["Risk 1 in 1", "No nutrients are left to draw.", "Harvest 52"]
}

test "safe draws stop at a harvest that would fill a due order, and the field says why" {
  set_time_limit(2m)
  tab = open_at_last_field(1519, year: 4, taken: [1])
  expect score(tab) == "112" and tab.texts(css(".progress")) == ["16 of 32"]
  expect not tab.is_visible(reason)
  draw_safe_cards(tab)
  expect cards_drawn(tab, 3).size == 8 and chapel_field(tab) == ["Risk 0 in 15", "Harvest 16"]
  expect tab.is_visible(reason) and tab.is_disabled("Draw while it's safe")
  tab.press("s")
  wait(1s)
  expect cards_drawn(tab, 3).size == 8
  tab.click("Harvest 16 from Chapel Field")
  expect score(tab) == "178" and tab.texts(css(".news")) == ["Filled! +50"]
}

test "with no order taken, the same safe draws go on to the crow" {
  set_time_limit(2m)
  tab = open_at_last_field(1519, year: 4)
  draw_safe_cards(tab)
  expect cards_drawn(tab, 3).size == 10 and cards_drawn(tab, 3).last() == "crow"
  expect tab.is_visible("Harvest 15 from Chapel Field") and not tab.is_visible(reason)
}

test "the player's own Draw still works, and safe draws go on once a weed can be spared" {
  set_time_limit(2m)
  tab = open_at_last_field(20, year: 6, taken: [2])
  draw_safe_cards(tab)
  expect cards_drawn(tab, 3).size == 6 and tab.is_visible("Harvest 12 from Chapel Field")
  expect tab.has_text(css("#field-3 .makeup"), ", 1 weed,") and tab.is_visible(reason)
  draw(tab, 3, 1)
  expect tab.is_visible("Harvest 15 from Chapel Field") and not tab.is_visible(reason)
  draw_safe_cards(tab)
  expect tab.is_visible("Harvest 24 from Chapel Field")
}

test "safe draws go on in the other fields while an order stops them in one" {
  set_time_limit(2m)
  tab = open_farm(1519, plain_moves(1519, years: 3, taken: [1]) + plan_and_sow)
  draw(tab, 3, 8)
  expect tab.has_text(css("#field-3"), reason) and tab.is_enabled("Draw while it's safe")
  draw_safe_cards(tab)
  expect draw_counts(tab) == [0, 3, 3, 8]
  expect tab.texts(css(".harvest")) == ["Harvest 0", "Harvest 4", "Harvest 4", "Harvest 16"]
  expect tab.texts(css("#field-0 .hint")) == ["No nutrients are left to draw."]
}

test "an order that's due in a later year stops nothing" {
  set_time_limit(2m)
  tab = open_at_last_field(1196, year: 5, taken: [2])
  expect tab.texts(css(".gist")) == ["Taken 36 beans by year 6 18 of 36"]
  draw(tab, 3, 6)
  expect tab.texts(css(".harvest, .outlook"))
    == ["Harvest 18", "Harvesting now would fill the year 6 order."]
  expect tab.has_text(css("#field-3 .makeup"), ", 1 weed,") and not tab.is_visible(reason)
  draw_safe_cards(tab)
  expect cards_drawn(tab, 3).size == 15 and cards_drawn(tab, 3).last() == "crow"
  expect tab.is_visible("Harvest 29 from Chapel Field")
}

test "a bitten field gives the bite as its reason, even if a weed would cost an order too" {
  set_time_limit(2m)
  tab = open_at_last_field(191, year: 4, taken: [1])
  expect tab.has_text(css(".due"), "12 beans by year 4")
  draw_to_bite(tab, 3)
  expect cards_drawn(tab, 3).size == 7 and tab.has_text(css("#field-3 .makeup"), ", 2 weeds,")
  expect tab.texts(css(".hint, .harvest, .outlook"))
    == ["One more crow ruins it.", "Harvest 12", "Harvesting now would fill the year 4 order."]
  expect not tab.is_visible(reason)
}

test "the rules give the stop's limits" {
  tab = open_farm()
  tab.click("Rules")
  expect tab.has_text(
    css(".market"),
    "Each field is judged by its own harvest alone, and an order that's due later stops nothing.",
  )
}
