// When farm 10 is sown in order, its fields give these cards in the first year.
//   Wheat:    weed, weed, nutrient, nutrient, mouse, nutrient, nutrient, nutrient, mouse
//   Pumpkins: nutrient, nutrient, snail, snail
//   Cabbages: nutrient, nutrient, moth, nutrient, nutrient, crow, moth
//   Potatoes: weed, nutrient, beetle, nutrient, beetle
import test_tabs { css, wait }
import ../testing/clicks { draw, draw_safe_cards, harvest_all, sow_in_order }
import ../testing/opening { open_farm }
import ../testing/reading { card_effects }

with test_tabs

test "safe draws stop at each field's first bite, and show its risk" {
  tab = open_farm()
  sow_in_order(tab)
  expect tab.texts(css(".risk strong"))
    == ["Risk 0 in 14", "Risk 0 in 16", "Risk 0 in 10", "Risk 0 in 15"]
  expect tab.count(css(".alarming")) == 0
  draw_safe_cards(tab)
  expect tab.texts(css(".risk strong"))
    == ["Risk 2 in 9", "Risk 2 in 13", "Risk 1 in 7", "Risk 3 in 12"]
  expect tab.texts(css(".risk span")) == ["≈ 22%", "≈ 15%", "≈ 14%", "25%"]
  expect tab.texts(css(".harvest")) == ["Harvest 6", "Harvest 12", "Harvest 8", "Harvest 2"]
  expect tab.is_disabled("Draw while it's safe")
}

test "the pile and the meter mark the crop's own pests, and no others" {
  tab = open_farm()
  sow_in_order(tab)
  draw(tab, 3, 3)
  expect tab.texts(css("#field-3 .crop")) == ["Potatoes nutrient +3, weed −1"]
  expect card_effects(tab, 3) == ["−1", "+3", "bite"]
  expect tab.texts(css("#field-3 .makeup")) == ["6 nutrients, 2 weeds, 1 moth, 3 beetles"]
  expect (tab.count(css(".alarming")), tab.count(css(".alarming > [data-tone=potatoes]"))) == (3, 3)
  expect (tab.count(css("#field-3 .ruinous")), tab.count(css("#field-3 .notches i"))) == (3, 12)
  expect tab.is_visible("One more beetle ruins it.")
}

test "a crow doesn't hurt cabbages that have been bitten, but a second moth ruins them" {
  tab = open_farm()
  sow_in_order(tab)
  draw(tab, 2, 6)
  expect card_effects(tab, 2) == ["+4", "+4", "bite", "+4", "+4", "0"]
  expect tab.is_visible("Risk 1 in 4") and tab.is_visible("Harvest 16 from Mill Field")
  draw(tab, 2, 1)
  expect tab.is_visible("The moths got the cabbages.") and tab.count(css("#field-2 button")) == 0
  expect tab.texts(css("#field-2 .makeup")) == ["5 nutrients, 2 weeds, 2 moths"]
  expect (tab.count(css(".added")), tab.count(css(".removed"))) == (1, 2)
}

test "a field says how many bushels there are to make up, for just as long as there are any" {
  tab = open_farm()
  sow_in_order(tab)
  offer = css("#field-0 .harvest, .shortfall")
  expect tab.texts(offer) == ["Harvest 0"]
  draw(tab, 0, 1)
  expect tab.texts(offer) == ["Harvest 0", "1 bushel to make up"]
  draw(tab, 0, 1)
  expect tab.texts(offer) == ["Harvest 0", "2 bushels to make up"]
  draw(tab, 0, 1)
  expect tab.texts(offer) == ["Harvest 2"]
}

test "a field that's harvested while safe cards are being drawn gets no more of them" {
  tab = open_farm()
  sow_in_order(tab)
  tab.double_click("Draw while it's safe")
  tab.click("Harvest 6 from Oak Field")
  wait(20s)
  expect tab.texts(css(".outcome strong")) == ["6 bushels"]
  expect tab.texts(css(".harvest")) == ["Harvest 6", "Harvest 8", "Harvest 2"]
}

test "a reload neither undoes a ruin nor changes the next card" {
  tab = open_farm()
  sow_in_order(tab)
  draw(tab, 1, 3)
  tab.reload()
  draw(tab, 1, 1)
  tab.reload()
  expect tab.is_visible("The snails got the pumpkins.")
}

test "the next year starts with the decks that the crops left, and warns of a repeat" {
  tab = open_farm()
  sow_in_order(tab)
  draw_safe_cards(tab)
  harvest_all(tab)
  expect tab.has_text(css(".advice"), "This year brought in 28 bushels.")
  tab.click("Next year")
  expect tab.is_visible("Spring, year 2")
  expect tab.texts(css(".makeup")) == [
    "7 nutrients, 3 weeds, 3 mice",
    "5 nutrients, 5 weeds, 3 snails",
    "5 nutrients, 2 weeds, 2 moths",
    "6 nutrients, 1 weed, 4 beetles",
  ]
  tab.click(css("#packet-0"))
  expect tab.has_text(css("#field-0 .slot"), "Repeat! Faces 5 mice")
    and tab.count(css(".repeat")) == 1
}
