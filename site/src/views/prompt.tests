import json { Json }
import test_tabs { BrowserTab, css, wait }
import ../rules/game { Move }
import ../testing/clicks { Press, play_first_year }
import ../testing/move_lists { bare_year, plan_in_order }
import ../testing/opening { open_as, open_farm }
import ../testing/reading { draw_counts }

with test_tabs

test "the seed that's promised for next year is the seed that comes" {
  tab = open_farm()
  promised = List.filled_by(5, i => tab.name_of(css(".coming svg:nth-of-type({i + 1})")))
  good_potatoes = "Potatoes, in a good year"
  expect promised == ["Wheat", "Pumpkins", good_potatoes, good_potatoes, "Clover"]
  play_first_year(tab)
  tab.click("Next year")
  expect tab.texts(css(".packet strong")) == ["Wheat", "Pumpkins", "Potatoes", "Potatoes", "Clover"]
}

test "the last year promises none" {
  tab = open_as(:hal, years: 11)
  expect tab.is_visible("Spring, year 12") and tab.count(css(".coming")) == 0
}

test "a double click on Sow only sows, and a click a second later starts the safe draws" {
  tab = open_farm(moves: plan_in_order)
  tab.double_click("Sow the fields")
  wait(1s)
  expect tab.is_visible("Summer, year 1")
  expect draw_counts(tab) == [0, 0, 0, 0]
  tab.click("Draw while it's safe")
  wait(2s)
  expect draw_counts(tab) == [5, 3, 3, 3]
}

data Save { farm: Int, moves: List<Move> }
Save is Json

test "on each button that moves the game on, a double click or tap does just what one click does" {
  set_time_limit(2m)
  (moves_made, button) = each(
    (4, "Sow the fields"),
    (5, "Draw while it's safe"),
    (8, "Harvest 0 from Chapel Field"),
    (9, "Next year"),
    (119, "See the results"),
    (120, "Try this farm again"),
  )
  year = bare_year()
  moves = List.filled_by(moves_made, at => year[at % year.size])
  var saves = List<Save>()
  for press in Press.all {
    tab = open_farm(moves: moves)
    press.make(tab, button)
    wait(2s)
    saves.push(json.decode<Save>(tab.stored(:local, "farm") else ""))
    tab.close()
  }

  expect saves[0].moves != moves
  expect saves == List.filled(3, saves[0])
}

test "by the keyboard, two quick presses of S or Enter sow and then draw, and the focus stays" {
  tab = open_farm(moves: plan_in_order)
  key = each("s", "enter")
  tab.press_in("Sow the fields", key)
  expect tab.is_focused("Draw while it's safe")
  tab.press(key)
  wait(2s)
  expect draw_counts(tab) == [5, 3, 3, 3]
}
