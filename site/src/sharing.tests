import test_tabs { BrowserTab, open_tab }
import ./testing/clicks { play_first_year, sow_in_order }
import ./testing/move_lists { plain_moves }
import ./testing/opening { open_as, open_farm }

with test_tabs

test "a link opens its farm, which is kept after a reload" {
  tab = open_tab("/?farm=42")
  expect tab.address() == "/"
  tab.reload()
  expect tab.is_visible("Farm no. 42")
}

test "a link asks before it replaces a game, and a link to the same farm carries on" {
  tab = open_farm()
  sow_in_order(tab)
  tab.visit("/?farm=42")
  tab.click("Stay")
  tab.visit("/?farm=10")
  expect tab.is_visible("Summer, year 1") and not tab.is_visible("Stay")
}

test "a link asks before it replaces a finished game's results" {
  tab = open_as(:hal)
  tab.visit("/?farm=42")
  expect tab.is_visible("Your results and charts will be lost.")
  tab.click("Stay")
  expect tab.is_visible("Farm no. 10") and tab.is_visible("Third in the valley")
}

type Progress = one_packet | summer | autumn | second_spring | finished

fn Progress.open(self) -> BrowserTab {
  tab = match self {
    :one_packet => open_farm(moves: [:place(4, 3)])
    :summer | :autumn => open_farm()
    :second_spring => open_as(:hal, years: 1)
    :finished => open_as(:hal)
  }

  if self == :summer { sow_in_order(tab) }
  if self == :autumn { play_first_year(tab) }
  tab
}

test "from the first packet on, a link or New farm erases a game just when the player agrees" {
  set_time_limit(2m)
  tab = Progress.all[each(0..Progress.all.size)].open()
  saved = tab.stored(:local, "farm")
  is_by_link = each(true, false)
  for answer in ["Stay", "Leave"] {
    if is_by_link { tab.visit("/?farm=42") } else { tab.click("New farm") }
    expect tab.stored(:local, "farm") == saved
    tab.click(answer)
    expect tab.is_visible("Farm no. 10") == (answer == "Stay")
  }
}

test "a link to no farm says so, and there's still a game to play" {
  tab = open_tab("/?farm={each("", "0", "100000", "turnip")}")
  expect tab.is_visible("That link doesn't lead to a farm.") and tab.is_visible("Spring, year 1")
}

test "a challenge links to the farm that was played" {
  tab = open_as(:hal)
  tab.click("Challenge a friend")
  expect tab.copied()?.ends_with("/?farm=10") == true
}

test "a challenge gives the score and the page's own address, and says that it was copied" {
  tab = open_farm(10, plain_moves(10))
  expect tab.is_disabled("Almanac")
  tab.click("Challenge a friend")
  expect tab.is_visible("Copied your score, and a link to this farm.")
  expect tab.copied()
    == "I scored 64 bushels in Four Fields, Four Decks. Try the same farm: https://page.test/?farm=10"
}
