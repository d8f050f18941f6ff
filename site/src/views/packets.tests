import test_tabs { css }
import ../helpers { open_farm }

with test_tabs

test "each packet prints its changes to the deck" {
  tab = open_farm()
  lines = List.filled_by(5, index => tab.texts(css("#packet-{index} .change")).join(", "))
  expect lines == [
    "+2 mice, −2 nutrients, +1 weed, −1 of each other pest",
    "+2 snails, −3 nutrients, −1 of each other pest",
    "+2 moths, −1 nutrient, +1 weed, −1 of each other pest",
    "+2 beetles, −1 nutrient, −2 weeds, −1 of each other pest",
    "+2 rabbits, +3 nutrients, −1 of each other pest",
  ]
}

test "a packet prints what its draws are worth, with the bonus for a good year" {
  tab = open_farm()
  expect tab.texts(css("#packet-1 .worth")) == ["+6 per nutrient", "−1 per weed"]
  expect tab.texts(css("#packet-2 .worth")) == ["+4 per nutrient", "−3 per weed"]
  expect tab.has_text(css("#packet-1"), "Good year")
  expect not tab.has_text(css("#packet-2"), "Good year")
}

test "one packet is held at a time, and a second click puts it down" {
  tab = open_farm()
  tab.click(css("#packet-0"))
  tab.click(css("#packet-3"))
  expect tab.texts(css("[aria-pressed=true] strong")) == ["Potatoes"]
  tab.click(css("#packet-3"))
  expect tab.count(css("[aria-pressed=true]")) == 0
}
