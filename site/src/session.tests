import test_tabs { BrowserTab, css, open_blank_tab, open_tab, wait }
import ./testing/clicks { draw, draw_safe_cards, sow_in_order }
import ./testing/move_lists { plain_moves, plan_in_order }
import ./testing/opening { open_as, open_farm, open_save }
import ./testing/reading { score }

with test_tabs

test "leaving a game that's under way is confirmed first" {
  tab = open_farm()
  sow_in_order(tab)
  tab.click("New farm")
  tab.click("Stay")
  expect tab.is_visible("Farm no. 10") and tab.is_visible("Summer, year 1")
  tab.click("New farm")
  tab.click("Leave")
  expect not tab.is_visible("Farm no. 10") and tab.is_visible("Spring, year 1")
}

test "safe draws don't carry on into a new farm" {
  tab = open_farm()
  sow_in_order(tab)
  tab.click("Draw while it's safe")
  tab.click("New farm")
  tab.click("Leave")
  sow_in_order(tab)
  wait(5s)
  expect tab.count(css(".nothing")) == 4
}

test "a finished farm can be tried again" {
  tab = open_as(:hal)
  tab.click("Try this farm again")
  expect tab.is_visible("Farm no. 10") and tab.is_visible("Spring, year 1")
}

test "two tabs that draw at once share one game, and never draw past the safe cards" {
  first = open_farm()
  sow_in_order(first)
  second = open_tab("/")
  first.click("Draw while it's safe")
  second.click("Draw while it's safe")
  wait(20s)
  for tab in [first, second] {
    expect tab.texts(css(".harvest")) == ["Harvest 6", "Harvest 12", "Harvest 8", "Harvest 2"]
  }
}

// Another tab has drawn the pumpkins' first snail, and this one hasn't heard yet. Their next card
// is the second snail.
fn open_with_unheard_bite() -> BrowserTab {
  tab = open_farm()
  sow_in_order(tab)
  before_bite = tab.stored(:local, "farm")
  draw(tab, 1, 3)
  after_bite = tab.stored(:local, "farm")
  tab.store(:local, "farm", before_bite)
  tab.store(:local, "farm", after_bite, is_heard: false)
  tab
}

test "a draw is dropped if another tab has changed the risk that was shown" {
  tab = open_with_unheard_bite()
  expect tab.is_visible("Risk 0 in 16")
  draw(tab, 1, 1)
  expect tab.is_visible("Risk 2 in 13")
}

test "safe draws take no risk in a field where another tab has just drawn a pest" {
  tab = open_with_unheard_bite()
  draw_safe_cards(tab)
  expect tab.texts(css(".outcome span")) == []
  expect tab.texts(css("#field-1 .risk strong")) == ["Risk 2 in 13"]

  // Now that it has caught up, the tab can draw the other fields' safe cards.
  draw_safe_cards(tab)
  expect tab.texts(css(".harvest")) == ["Harvest 6", "Harvest 12", "Harvest 8", "Harvest 2"]
}

test "if two tabs take an order at once it stays taken, and neither sows over an unseen answer" {
  tab = open_farm(28, plain_moves(28, years: 1) + plan_in_order)
  untaken = tab.stored(:local, "farm")
  tab.press("a")
  taken = tab.stored(:local, "farm")
  tab.store(:local, "farm", untaken)
  tab.store(:local, "farm", taken, is_heard: false)
  tab.click(each("Take the order", "Sow the fields"))
  expect tab.is_visible("Give it back") and tab.stored(:local, "farm") == taken
}

test "a tab that's out of date asks before it erases the years that another has played" {
  tab = open_as(:hal, years: 7)
  seven_years = tab.stored(:local, "farm")
  tab.store(:local, "farm", `{"farm": 10}`)
  tab.store(:local, "farm", seven_years, is_heard: false)
  tab.click("New farm")
  expect tab.is_visible("You're in year 8, and this game will be lost.")
  tab.click("Stay")
  tab.reload()
  expect tab.is_visible("Spring, year 8")
}

test "agreeing to leave one game doesn't erase another that has taken its place" {
  tab = open_farm(3)
  sow_in_order(tab)
  tab.click("New farm")
  other = open_as(:hal, years: 7)
  tab.click("Leave")
  expect other.is_visible("Spring, year 8")
  expect tab.is_visible("You're in year 8, and this game will be lost.")
}

test "whatever is done to a game that's out of date, the tab only catches up" {
  set_time_limit(2m)
  (years, steps) = each(
    (0, "New farm"),
    (3, "New farm, Leave"),
    (12, "Start a new farm"),
    (12, "Try this farm again"),
  )
  tab = open_as(:tilly, years: each(1, 3, 11))
  (newest, newest_score) = (tab.stored(:local, "farm"), score(tab))
  stale = open_as(:hal, years: years)
  stale.store(:local, "farm", newest, is_heard: false)
  for step in steps.split_text(", ") { stale.click(step) }
  expect score(stale) == newest_score
  stale.reload()
  expect score(stale) == newest_score
}

test "a save that can't be read gives a fresh game" {
  tab = open_tab("/")
  tab.store(:local, "farm", each("nonsense", `{"farm":10,"moves":[{"draw":9}]}`))
  tab.reload()
  sow_in_order(tab)
  expect tab.is_visible("Summer, year 1")
}

test "a save that can't be read isn't passed over in silence" {
  tab = open_save(`{"farm":10,"moves":[{"place":[0,`)
  expect tab.is_visible("Your saved game couldn't be read, so this is a new farm.")
}

test "the player is warned just when a save can't be read, however the page comes to it" {
  (text, is_readable) = each(
    (`{"farm":10,"moves":["sow"]}`, true),
    (`{"farm":10,"moves":["plough"]}`, false),
    (`{"farm":10,"moves":[{"draw":9}]}`, false),
    (`{"farm":0}`, false),
    ("nonsense", false),
  )
  tab = open_blank_tab()
  address = each(some("/"), some("/?farm=42"), none)
  if address is none { tab.visit("/") }
  tab.store(:local, "farm", text)
  if address is some(path) { tab.visit(path) }
  expect tab.has_text(css("body"), "couldn't be read") == not is_readable
}

test "the game goes on when it can't be saved" {
  tab = open_farm()
  tab.set_storage_full(true)
  sow_in_order(tab)
  expect tab.is_visible("Summer, year 1")
  tab.click("New farm")
  tab.click("Leave")
  expect not tab.is_visible("Farm no. 10") and tab.is_visible("Spring, year 1")
}

test "a new farm can be started after the save has been erased or damaged unheard" {
  tab = open_farm()
  tab.store(:local, "farm", each(none, some("nonsense")), is_heard: false)
  tab.set_storage_full(each(false, true))
  tab.click("New farm")
  sow_in_order(tab)
  expect not tab.is_visible("Farm no. 10") and tab.is_visible("Summer, year 1")
}
