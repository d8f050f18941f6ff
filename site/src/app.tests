import test_tabs { BrowserTab, css, open_tab }
import ./testing/clicks { draw, draw_safe_cards, harvest_all, sow_in_order }
import ./testing/opening { open_as, open_farm }

with test_tabs

test "each field starts with its own deck, laid face up" {
  tab = open_tab("/")
  expect tab.texts(css(".makeup")) == [
    "9 nutrients, 2 weeds, 1 mouse",
    "8 nutrients, 5 weeds, 1 snail",
    "6 nutrients, 1 weed, 1 crow",
    "7 nutrients, 3 weeds, 1 moth, 2 beetles",
  ]
  expect tab.count(css("#field-3 .spread .face")) == 13
  expect tab.count(css("#field-3 .spread .face[data-tone=potatoes]")) == 2
}

test "the year that README.md walks through goes as it says" {
  tab = open_tab("/?farm=10")
  sow_in_order(tab)
  draw_safe_cards(tab)
  expect tab.texts(css("#field-1 .risk strong, #field-1 .hint, #field-1 .harvest"))
    == ["Risk 2 in 13", "One more snail ruins it.", "Harvest 12"]
  draw(tab, 1, 1)
  expect tab.is_visible("The snails got the pumpkins.")
    and tab.is_visible("Harvest 8 from Mill Field")
  draw(tab, 2, 2)
  expect tab.is_visible("Harvest 16 from Mill Field")
  for field in [0, 2, 3] { tab.click(css("#field-{field} .harvest")) }
  expect tab.has_text(css(".advice"), "This year brought in 24 bushels.")
  expect tab.texts(css("#field-0 .makeup")) == ["7 nutrients, 3 weeds, 3 mice"]
  expect tab.is_enabled("Next year")
}

test "on every screen, whatever has a tooltip can be reached by Tab" {
  set_time_limit(120s)
  tab = open_farm()
  check_tooltips(tab)
  sow_in_order(tab)
  check_tooltips(tab)
  harvest_all(tab)
  check_tooltips(tab)
  for book in ["Rules", "Almanac"] {
    tab.click(book)
    check_tooltips(tab)
    tab.click("Close")
  }

  check_tooltips(open_as(:hal))
}

fn check_tooltips(tab: BrowserTab) {
  reachable = tab.count(css("button[data-tip], [data-tip][tabindex='0']"))
  expect reachable == tab.count(css("[data-tip]"))
  expect reachable > 0
}

test "clicking at random breaks nothing" {
  set_time_limit(120s)
  tab = open_farm()
  sow_in_order(tab)
  tab.run_random_steps(60)
}
