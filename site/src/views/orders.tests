import test_tabs { BrowserTab, css, wait }
import ../rules/game { Move }
import ../testing/clicks { Press, draw, draw_to_bite, harvest_all, sow_in_order }
import ../testing/move_lists { moves_to_last_field, plain_moves, plan_and_sow, plan_in_order }
import ../testing/opening { open_at_last_field, open_farm }
import ../testing/reading { score, table_rows }

with test_tabs

// These are live regions, so a screen reader announces each change.
fn gists(tab: BrowserTab) -> List<Text> { tab.texts(css(".order [role=status]")) }

test "year 1 has no order, and year 2 posts one with all its terms" {
  expect gists(open_farm(28)) == []
  tab = open_farm(28, plain_moves(28, years: 1))
  expect gists(tab) == ["New order 28 beans by year 4 0 of 28"]
  expect tab.texts(css(".order .terms p")) == [
    "Pays 50, or costs 4 per bushel short, 40 at most",
    "Packets: 0 in year 2, 2 in year 3, 1 in year 4",
  ]
}

test "an order is taken or given back by its button or by A, until the fields are sown" {
  tab = open_farm(28, plain_moves(28, years: 1))
  taken: List<Text> = ["Taken 28 beans by year 4 0 of 28"]
  tab.click("Take the order")
  expect gists(tab) == taken
  tab.press("a")
  tab.press("a")
  tab.click("Give it back")
  is_taken = each(true, false)
  if is_taken { tab.press("a") }
  sow_in_order(tab)
  for keys in ["a", "q w e r s a"] {
    for key in keys.words() { tab.press(key) }
    expect gists(tab) == if is_taken { taken } else { [] }
    expect tab.count(css(".answer")) == 0
  }

  expect tab.is_visible("Spring, year 3")
}

test "a full plan warns that sowing lets an untaken order go" {
  tab = open_farm(28, plain_moves(28, years: 1) + plan_in_order)
  expect tab.has_text(css(".advice"), "If you sow without taking the new order, it goes.")
  tab.press("a")
  expect tab.has_text(css(".advice"), "Sow them")
}

// Farm 28's first order is for 28 beans by year 4, when Chapel Field has the beans.
test "a harvest that fills an order pays at once, and that's shown until the year ends" {
  tab = open_at_last_field(28, year: 4, taken: [1])
  expect gists(tab) == ["Due this year 28 beans by year 4 0 of 28"] and score(tab) == "65"
  draw_to_bite(tab, 3)
  expect tab.is_visible("Risk 1 in 2")
  tab.click("Harvest 28 from Chapel Field")
  expect score(tab) == "143" and tab.texts(css(".years b"))[3] == "50"
  expect tab.texts(css(".outcome strong")) == ["8 bushels", "5 bushels", "9 bushels", "28 bushels"]
  tab.reload()
  expect gists(tab) == ["Filled! +50 28 beans by year 4 28 of 28"] and score(tab) == "143"
  tab.click("Next year")
  expect gists(tab) == [] and score(tab) == "143"
}

test "an order fails when its last crop is ruined, and that's shown until the year ends" {
  tab = open_at_last_field(28, year: 4, taken: [1])
  draw_to_bite(tab, 3)
  draw(tab, 3, 1)
  expect tab.is_visible("The crows got the beans.")
  expect gists(tab) == ["Failed! −40 28 beans by year 4 0 of 28"] and score(tab) == "25"
  tab.click("Next year")
  expect gists(tab) == [] and score(tab) == "25"
}

test "a near miss fails only with the year's fourth crop, and is announced with what it cost" {
  set_time_limit(2m)
  tab = open_farm(28, plain_moves(28, years: 3, taken: [1]) + plan_and_sow)
  draw(tab, 3, 12)
  expect score(tab) == "43"
  tab.click("Harvest 26 from Chapel Field")
  expect score(tab) == "69"
  for field in 0..3 { draw_to_bite(tab, field) }
  tab.click("Harvest 8 from Home Field")
  tab.click("Harvest 5 from Oak Field")
  expect gists(tab) == ["Due this year 28 beans by year 4 26 of 28"] and score(tab) == "82"
  tab.click("Harvest 9 from Mill Field")
  expect score(tab) == "83" and tab.texts(css(".years b"))[3] == "48"
  tab.reload()
  expect gists(tab) == ["Failed! −8 28 beans by year 4 26 of 28"] and score(tab) == "83"
  tab.click("Next year")
  expect gists(tab) == [] and score(tab) == "83"
  tab.click("Almanac")
  tab.click("Orders")
  expect table_rows(tab, 2)[0] == "28 beans by year 4, Failed 26 of 28, cost 8"
}

test "an order that was taken and given back costs nothing" {
  moves = moves_to_last_field(28, year: 4, taken: [1])
  answered = 1 + (moves.find(:take_order) else panic("no order was taken"))
  tab = open_farm(28, moves[..answered] + [:give_back_order] + moves[answered..])
  draw_to_bite(tab, 3)
  draw(tab, 3, 1)
  expect tab.is_visible("The crows got the beans.") and gists(tab) == [] and score(tab) == "65"
}

test "an order that's filled early is shown for just that year" {
  set_time_limit(2m)
  tab = open_farm(3616, plain_moves(3616, years: 2, taken: [1]) + plan_in_order)
  tab.click("Sow the fields")
  for field in 0..4 { draw_to_bite(tab, field) }
  harvest_all(tab)
  expect tab.is_visible("Autumn, year 3") and tab.texts(css(".news")) == ["Filled! +50"]
  tab.click("Next year")
  expect tab.texts(css(".news")) == ["New order"]
}

test "a crop's packets are marked while an order for it is taken" {
  tab = open_farm(28, plain_moves(28, years: 3, taken: [1]))
  marked = css(".packet:has(.wanted) strong")
  expect tab.texts(marked) == ["Beans"]
  tab.press("a")
  expect tab.texts(marked) == ["Wheat", "Wheat", "Beans"]
  tab.press("a")
  expect tab.texts(marked) == ["Beans"]
}

test "a wanted crop's field says what harvesting now would do for its order" {
  tab = open_at_last_field(28, year: 4, taken: [1])
  offer = css(".harvest, .outlook")
  draw(tab, 3, 12)
  expect tab.texts(offer) == ["Harvest 26", "Harvesting now would leave the year 4 order 2 short."]
  draw(tab, 3, 1)
  expect tab.texts(offer) == ["Harvest 29", "Harvesting now would fill the year 4 order."]
  draw_to_bite(tab, 3)
  expect tab.texts(offer) == ["Harvest 28", "Harvesting now would fill the year 4 order."]
}

test "with two orders for its crop, a field speaks of the sooner, and its harvest goes to both" {
  spring: List<Move> = [:take_order, :place(0, 0), :place(1, 1), :place(3, 2), :place(2, 3), :sow]
  tab = open_farm(16, plain_moves(16, years: 3, taken: [1]) + spring)
  expect tab.texts(css(".outlook")) == ["Harvesting now would leave the year 4 order 10 short."]
  draw_to_bite(tab, 2)
  tab.click("Harvest 11 from Mill Field")
  expect gists(tab)
    == ["Filled! +50 28 beans by year 4 28 of 28", "Taken 32 beans by year 6 1 of 32"]
}

test "the rules explain orders, and say when a game is too old to have them" {
  tab = open_farm()
  is_old = each(false, true)
  if is_old { tab.store(:local, "farm", `{"farm": 10}`) }
  tab.click("Rules")
  expect tab.has_text(css(".market"), "A filled order pays 50 more bushels at once.")
  expect tab.has_text(css(".market"), "and costs 4 for each bushel that it's short, and 40 at most")
  expect tab.has_text(css(".market"), "begun before there were orders") == is_old
  expect tab.is_visible("Take a new order, or give it back")
}

test "a double click or tap on an order's button counts once" {
  set_time_limit(2m)
  press = Press.all[each(0..Press.all.size)]
  tab = open_farm(10, plain_moves(10, years: 1))
  for (button, news) in [("Take the order", "Taken"), ("Give it back", "New order")] {
    press.make(tab, button)
    wait(1s)
    expect gists(tab) == ["{news} 44 pumpkins by year 4 0 of 44"]
  }
}

test "two quick presses of Enter take an order and give it back, and the focus stays" {
  tab = open_farm(10, plain_moves(10, years: 1))
  tab.press_in("Take the order", "enter")
  expect tab.is_focused("Give it back")
  tab.press("enter")
  expect tab.is_focused("Take the order")
}
