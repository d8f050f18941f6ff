import test_tabs { css }
import ../helpers { open_farm }

with test_tabs

test "each packet prints its changes to the deck" {
  tab = open_farm()
  lines = List.filled_by(5, index => tab.texts(css("#packet-{index} .change")).join(", "))
  expect lines == [
    "+2 mice, −2 nutrients, +1 weed, −1 of each other pest",
    "+2 snails, −3 nutrients, −1 of each other pest",
    "+2 moths, −1 nutrient, +1 weed, −1 of each other pest",
    "+2 beetles, −1 nutrient, −2 weeds, −1 of each other pest",
    "+2 rabbits, +3 nutrients, −1 of each other pest",
  ]
}

test "a packet prints what its draws are worth, with the bonus for a good year" {
  tab = open_farm()
  expect tab.texts(css("#packet-1 .worth")) == ["+6 per nutrient", "−1 per weed"]
  expect tab.texts(css("#packet-2 .worth")) == ["+4 per nutrient", "−3 per weed"]
  expect tab.has_text(css("#packet-1"), "Good year")
  expect not tab.has_text(css("#packet-2"), "Good year")
}

test "one packet is held at a time, and a second click puts it down" {
  tab = open_farm()
  tab.click(css("#packet-0"))
  tab.click(css("#packet-3"))
  expect tab.texts(css("[aria-pressed=true] strong")) == ["Potatoes"]
  tab.click(css("#packet-3"))
  expect tab.count(css("[aria-pressed=true]")) == 0
}

test "a packet can be dragged to a field, and a drag that misses or is canceled plants nothing" {
  tab = open_farm()
  tab.drag(css("#packet-4"), css("#field-1"))
  expect tab.count(css("[aria-pressed=true]")) == 0
  tab.drag(css("#packet-0"), css("h1"))
  tab.point_at(css("#packet-2"), 20.0, 20.0)
  tab.pointer_down()
  tab.point_at(css("#field-0"), 50.0, 50.0)
  expect tab.count(css(".carried")) == 1
  tab.press("escape")
  tab.pointer_up()
  expect tab.texts(css(".slot strong")) == ["Bare soil", "Clover", "Bare soil", "Bare soil"]
  tab.click(css("#packet-0"))
  expect tab.is_visible("Now choose a field for the wheat.")
}
