import test_tabs { css, open_tab }

with test_tabs

test "each field starts with its own deck, laid face up" {
  tab = open_tab("/")
  expect tab.texts(css(".makeup")) == [
    "9 nutrients, 2 weeds, 1 mouse",
    "8 nutrients, 5 weeds, 1 snail",
    "6 nutrients, 1 weed, 1 crow",
    "7 nutrients, 3 weeds, 1 moth, 2 beetles",
  ]
  expect tab.count(css("#field-3 .spread .face")) == 13
  expect tab.count(css("#field-3 .spread .face[data-tone=potatoes]")) == 2
}
