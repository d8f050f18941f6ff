// An earlier version of the page stored the files in old_saves/, so never write them again.
import test_tabs { BrowserTab, css }
import ./testing/clicks { draw_to_bite, harvest_all, sow_in_order }
import ./testing/move_lists { plain_moves }
import ./testing/opening { open_farm, open_save }
import ./testing/reading { card_effects, score }

with test_tabs

// Each year was sown in order, drawn until each field's first bite, and harvested.
const farm_10: Str = embed "old_saves/farm_10.json"
const farm_99999: Str = embed "old_saves/farm_99999.json"

// This one took all five orders, back when every failed order cost 40.
const farm_28: Str = embed "old_saves/farm_28.json"

test "a finished game that an earlier version saved reopens with the same results" {
  set_time_limit(2m)
  (save, fields, total) = each((farm_10, [6, 15, 27, 16], 64), (farm_99999, [54, 21, 45, 73], 193))
  tab = open_save(save)
  expect tab.texts(css("figcaption span")) == fields.map(bushels => "{bushels} bushels")
  expect tab.texts(css(".verdict h2")) == ["{total} bushels"]
}

test "an old game's neighbors score what they did, and its results have no orders" {
  tab = open_save(farm_10)
  expect tab.texts(css(".standings strong, .standings b"))
    == ["Old Mabel", "386", "Timid Tilly", "296", "Hasty Hal", "134", "You", "64"]
  expect tab.count(css("table, .breakdown")) == 0
  expect tab.texts(css("[role=tab]")) == ["Charts", "Ledger"]
}

test "a summer that an earlier version saved reopens with its crops and cards, and can go on" {
  tab = open_save(
    `{"farm":10,"moves":[{"place":[4,0]},{"take_back":0},{"place":[0,1]},{"place":[1,0]},`
      + `{"place":[0,0]},{"place":[2,2]},{"place":[3,3]},"sow",{"draw":1},{"draw":1},{"draw":1},`
      + `{"draw":2},{"harvest":2},{"draw":3}]}`
  )
  expect tab.texts(css(".crop strong")) == ["Wheat", "Pumpkins", "Potatoes"]
  expect List.filled_by(4, field => card_effects(tab, field))
    == [[], ["+6", "+6", "bite"], ["+4"], ["−1"]]
  expect score(tab) == "4"
  tab.click("Draw from Oak Field")
  expect tab.is_visible("The snails got the pumpkins.")
}

fn play_bare_year(tab: BrowserTab) {
  sow_in_order(tab)
  harvest_all(tab)
  tab.click("Next year")
}

test "a game that an earlier version saved in year 1 gets no order, even after a reload" {
  tab = open_save(each(`{"farm":10}`, `{"farm":10,"moves":[{"place":[0,0]}]}`))
  play_bare_year(tab)
  tab.reload()
  saved = tab.stored(:local, "farm")
  tab.press("a")
  expect tab.is_visible("Spring, year 2") and tab.count(css(".order")) == 0
  expect tab.stored(:local, "farm") == saved
}

const todays_terms = "Pays 50, or costs 4 per bushel short, 40 at most"

test "an old game's farm has today's orders when it's tried again" {
  (save, order) = each((farm_10, "44 pumpkins by year 4"), (farm_28, "28 beans by year 4"))
  tab = open_save(save)
  tab.click("Try this farm again")
  play_bare_year(tab)
  expect tab.texts(css(".order strong")) == [order] and tab.is_visible(todays_terms)
}

type Start = first_visit | damaged_save | link | new_farm | from_results

test "every other way to start a game gives one that has today's orders, and keeps them" {
  set_time_limit(3m)
  tab = open_save(each(farm_10, farm_28))
  match Start.all[each(0..Start.all.size)] {
    :first_visit => tab.store(:local, "farm", none)
    :damaged_save => tab.store(:local, "farm", "nonsense")
    :link => tab.visit("/?farm=42")
    :new_farm => tab.click("New farm")
    :from_results => tab.click("Start a new farm")
  }

  if tab.is_visible("Leave") { tab.click("Leave") }
  tab.reload()
  play_bare_year(tab)
  tab.reload()
  expect tab.is_visible("Take the order") and tab.is_visible(todays_terms)
}

test "a game that ended when every failed order cost 40 reopens with the same results" {
  tab = open_save(farm_28)
  expect tab.texts(css(".breakdown")) == ["220 harvested + 50 paid − 160 in penalties"]
  expect tab.texts(css(".standings b")) == ["776", "524", "230", "110"]
  expect tab.count(css("table")) == 0
  tab.click("Orders")
  expect tab.texts(css("tbody td")).last() == "Failed 41 of 44, cost 40"
}

test "such a game's Rules give its own penalty, and the next game's" {
  tab = open_save(farm_28)
  tab.click("Rules")
  expect tab.has_text(css(".market"), "fails, and costs 40, even if")
  expect tab.has_text(css(".market"), "In your next, a failed order will cost 4 for each bushel")
}

test "in such a game, the neighbors' near misses cost 40 too" {
  tab = open_farm(13, plain_moves(13), :with_flat_penalty)
  expect tab.texts(css(".standings strong, .standings b"))
    == ["Old Mabel", "473", "Timid Tilly", "449", "You", "179", "Hasty Hal", "−9"]
}

test "such a game's later orders say that they cost 40, and do, even after a reload" {
  set_time_limit(2m)
  tab = open_farm(24, plain_moves(24, years: 3), :with_flat_penalty)
  expect tab.texts(css(".order .terms p"))[0] == "Pays 50 if filled, costs 40 if not"
  tab.click("Take the order")
  for year in 4..=6 {
    sow_in_order(tab)
    for field in 0..4 { draw_to_bite(tab, field) }
    harvest_all(tab)
    if year < 6 { tab.click("Next year") }
    tab.reload()
  }

  expect tab.texts(css(".gist")) == ["Failed! −40 32 beans by year 6 23 of 32"]
}
