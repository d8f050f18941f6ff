import test_tabs { css, wait }
import ../testing/clicks { Press, plant }
import ../testing/move_lists { plain_moves, plan_in_order }
import ../testing/opening { open_farm }

with test_tabs

test "a held packet shows how many of its pests each field would have, and its likely yield" {
  tab = open_farm()
  tab.click(css("#packet-3"))
  expect tab.is_visible("Now choose a field for the potatoes.")
  expect tab.texts(css(".slot small")) == [
    "Faces 2 beetles, averages 11.2 bushels",
    "Faces 2 beetles, averages 8.8 bushels",
    "Faces 2 beetles, averages 7.8 bushels",
    "Faces 4 beetles, averages 4.9 bushels",
  ]
}

test "a slot says what's in it, what a held packet would do there, and what grew last year" {
  slot = css("#field-0 .slot strong, #field-0 .slot small")
  tab = open_farm()
  expect tab.texts(slot) == ["Bare soil", "Waiting for a packet"]
  tab.press("q")
  expect tab.texts(slot)[0] == "Plant wheat here"
  tab.click(css("#field-0 .slot"))
  expect tab.texts(css(".advice")) == ["3 more fields need a packet."]
  expect tab.texts(css("#field-0 .deck-title")) == ["After wheat · 13 cards"]
  tab.press("t")
  expect tab.texts(slot) == ["Wheat → clover", "Faces 2 rabbits, averages 4.0 bushels"]
  expect open_farm(10, plain_moves(10, years: 1)).texts(slot) == ["Bare soil", "Last year: wheat"]
}

test "planting shows the deck that the crop will leave, and taking it back undoes that" {
  tab = open_farm()
  plant(tab, 0, 3)
  expect tab.texts(css("#field-3 .makeup")) == ["5 nutrients, 4 weeds, 2 mice, 1 beetle"]
  expect (tab.count(css(".added")), tab.count(css(".removed"))) == (3, 4)
  expect tab.texts(css(".tag")) == ["In Chapel Field"]
  tab.click(css("#field-3 .slot"))
  expect tab.texts(css("#field-3 .makeup")) == ["7 nutrients, 3 weeds, 1 moth, 2 beetles"]
  expect tab.count(css(".tag")) == 0
}

test "a planted field shows its deck as it stands while a packet is held, and not afterward" {
  tab = open_farm()
  deck = css("#field-0 .makeup")
  plant(tab, 0, 0)
  expect tab.texts(deck) == ["7 nutrients, 3 weeds, 3 mice"]
  tab.click(css("#packet-2"))
  expect tab.texts(deck) == ["9 nutrients, 2 weeds, 1 mouse"]
  tab.click(css("#packet-2"))
  expect tab.texts(deck) == ["7 nutrients, 3 weeds, 3 mice"]
}

test "whichever packet is held, even one that's planted, every field shows what it did when bare" {
  decks = css(".deck-title, .makeup")
  bare = open_farm().texts(decks)
  tab = open_farm(moves: plan_in_order)
  for key in "q w e r t".words() {
    tab.press(key)
    expect tab.texts(decks) == bare and tab.count(css(".added, .removed")) == 0
  }
}

test "a packet that's planted again moves, and trades places with what's there" {
  tab = open_farm()
  plant(tab, 0, 0)
  plant(tab, 0, 1)
  plant(tab, 4, 2)
  plant(tab, 4, 1)
  expect tab.texts(css(".slot strong")) == ["Bare soil", "Clover", "Wheat", "Bare soil"]
}

test "choosing a field before a packet says what to do" {
  tab = open_farm()
  tab.click(css("#field-0 .slot"))
  expect tab.is_visible("Pick a seed packet first, and then its field.")
}

test "sowing waits for all four fields, and a half-made plan outlasts a reload" {
  tab = open_farm()
  for index in 0..3 { plant(tab, index, index) }
  tab.reload()
  expect tab.is_disabled("Sow the fields") and tab.is_visible("One more field needs a packet.")
  plant(tab, 4, 3)
  expect tab.is_enabled("Sow the fields")
}

test "a double click or tap on a slot counts once, whether it plants, replaces or takes back" {
  set_time_limit(2m)
  press = Press.all[each(0..Press.all.size)]
  tab = open_farm()
  for (key, planted) in [("q", "Wheat"), ("q", "Wheat"), ("t", "Clover"), ("escape", "Bare soil")] {
    tab.press(key)
    press.make(tab, css("#field-0 .slot"))
    wait(1s)
    expect tab.texts(css("#field-0 .slot strong")) == [planted]
    expect not tab.is_visible("Pick a seed packet first, and then its field.")
    expect tab.is_focused(css("#field-0 .slot"))
  }
}

test "two quick presses of a key on a slot both count" {
  tab = open_farm()
  key = each("1", "enter", "space")
  tab.press("q")
  for planted in ["Wheat", "Bare soil"] {
    tab.press_in(css("#field-0 .slot"), key)
    expect tab.texts(css("#field-0 .slot strong")) == [planted]
  }
}
