import test_tabs { BrowserTab, css, open_tab }
import ./testing/clicks { harvest_all, sow_in_order }
import ./testing/opening { open_as, open_farm }

with test_tabs

test "each field starts with its own deck, laid face up" {
  tab = open_tab("/")
  expect tab.texts(css(".makeup")) == [
    "9 nutrients, 2 weeds, 1 mouse",
    "8 nutrients, 5 weeds, 1 snail",
    "6 nutrients, 1 weed, 1 crow",
    "7 nutrients, 3 weeds, 1 moth, 2 beetles",
  ]
  expect tab.count(css("#field-3 .spread .face")) == 13
  expect tab.count(css("#field-3 .spread .face[data-tone=potatoes]")) == 2
}

test "on every screen, whatever has a tooltip can be reached by Tab" {
  set_time_limit(120s)
  tab = open_farm()
  check_tooltips(tab)
  sow_in_order(tab)
  check_tooltips(tab)
  harvest_all(tab)
  check_tooltips(tab)
  for book in ["Rules", "Almanac"] {
    tab.click(book)
    check_tooltips(tab)
    tab.click("Close")
  }

  check_tooltips(open_as(:hal))
}

fn check_tooltips(tab: BrowserTab) {
  reachable = tab.count(css("button[data-tip], [data-tip][tabindex='0']"))
  expect reachable == tab.count(css("[data-tip]"))
  expect reachable > 0
}

test "clicking at random breaks nothing" {
  set_time_limit(120s)
  tab = open_farm()
  sow_in_order(tab)
  tab.run_random_steps(60)
}
