// Draw pauses after a bite. views/growing.tests lists farm 10's cards.
import random
import test_tabs { BrowserTab, css, open_tab, wait }
import ./rules/calendar { FieldIndex }
import ./testing/clicks { sow_in_order }
import ./testing/move_lists { plan_and_sow }
import ./testing/opening { open_farm }
import ./testing/reading { bites_shown, cards_drawn }

with test_tabs

// Starts the safe draws, and returns just as their third round turns up Oak Field's snail.
fn wait_for_snail(tab: BrowserTab) {
  tab.click("Draw while it's safe")
  wait(559ms)
  expect tab.texts(css("#field-1 .risk strong")) == ["Risk 0 in 14"]
  wait(1ms)
  expect tab.texts(css("#field-1 .risk strong")) == ["Risk 2 in 13"]
}

test "a Draw that comes just after an automatic bite is dropped, by button or key" {
  tab = open_farm()
  sow_in_order(tab)
  wait_for_snail(tab)
  wait(100ms)
  tab.click("Draw from Oak Field")
  wait(400ms)
  tab.press("2")
  wait(2s)
  expect cards_drawn(tab, 1) == ["nutrient", "nutrient", "snail"]
  expect tab.is_visible("Harvest 12 from Oak Field")
  tab.click("Draw from Oak Field")
  expect tab.is_visible("The snails got the pumpkins.")
}

test "a crop can be harvested just after an automatic bite, and the safe draws go on" {
  tab = open_farm()
  sow_in_order(tab)
  wait_for_snail(tab)
  wait(100ms)
  tab.click("Harvest 12 from Oak Field")
  expect tab.texts(css(".outcome strong")) == ["12 bushels"]
  wait(2s)
  expect cards_drawn(tab, 0) == ["weed", "weed", "nutrient", "nutrient", "mouse"]
}

fn draw_twice(tab: BrowserTab, field: FieldIndex, by_key: Bool) {
  if by_key {
    tab.press("{field + 1}")
    wait(100ms)
    tab.press("{field + 1}")
  } else {
    tab.double_click(css("#field-{field} .draw"))
  }
}

test "a double Draw stops at a bite, and counts twice if there's none" {
  tab = open_farm(15)
  sow_in_order(tab)
  by_key = each(false, true)
  draw_twice(tab, 2, by_key)
  expect cards_drawn(tab, 2) == ["moth"]
  expect tab.is_visible("Risk 1 in 9") and tab.is_disabled("Draw from Mill Field")
  draw_twice(tab, 3, by_key)
  expect cards_drawn(tab, 3) == ["nutrient", "nutrient"]
  expect tab.is_visible("Harvest 8 from Chapel Field")
  wait(1s)
  tab.click("Draw from Mill Field")
  expect tab.is_visible("The moths got the cabbages.")
}

test "a paused Draw looks unavailable for just 0.7 seconds, and keeps the focus" {
  tab = open_farm()
  tab.set_storage_full(each(false, true))
  sow_in_order(tab)
  tab.press_in("Draw from Oak Field", "s")
  wait(560ms)
  expect tab.is_disabled("Draw from Oak Field") and tab.is_enabled("Draw from Home Field")
  wait(699ms)
  tab.click("Draw from Oak Field")
  tab.press("space")
  expect tab.is_disabled("Draw from Oak Field") and tab.is_focused("Draw from Oak Field")
  wait(1ms)
  expect tab.is_enabled("Draw from Oak Field")
    and cards_drawn(tab, 1) == ["nutrient", "nutrient", "snail"]
  tab.press("enter")
  expect tab.is_visible("The snails got the pumpkins.")
}

test "the pause holds in another tab, and after a reload" {
  first = open_farm()
  sow_in_order(first)
  second = open_tab("/")
  wait_for_snail(first)
  wait(100ms)
  first.reload()
  for tab in [first, second] {
    tab.click("Draw from Oak Field")
    expect tab.is_disabled("Draw from Oak Field")
  }

  wait(600ms)
  expect first.is_enabled("Draw from Oak Field") and second.is_enabled("Draw from Oak Field")
  second.click("Draw from Oak Field")
  expect first.is_visible("The snails got the pumpkins.")
}

test "the bite that ruins a crop holds its field too, however soon the next is sown" {
  tab = open_farm(15, plan_and_sow + [:draw(2), :harvest(0), :harvest(1), :harvest(3)])
  for key in "3 s q 1 w 2 e 3 r 4 s 3".words() { tab.press(key) }
  expect tab.is_visible("Summer, year 2") and cards_drawn(tab, 2) == []
  wait(700ms)
  tab.press("3")
  expect cards_drawn(tab, 2).size == 1
}

type Way = click | digit | enter
type Step = draw | harvest | draw_safely | reload | change_tab | watch

fn press_draw(tab: BrowserTab, field: FieldIndex, way: Way) {
  match way {
    :click => tab.click(css("#field-{field} .draw"))
    :digit => tab.press("{field + 1}")
    :enter => tab.press_in(css("#field-{field} .draw"), "enter")
  }
}

// A player who times the pauses by what the page shows.
type Watcher { bites: [Int; 4] = [0; 4], time_left: [Duration; 4] = [0s; 4] }

fn Watcher.look(edit self, tab: BrowserTab) {
  for field in 0..4 {
    bites = bites_shown(tab, field)
    if bites > @bites[field] { @time_left[field] = 700ms }
    @bites[field] = bites
  }
}

fn Watcher.draw(edit self, tab: BrowserTab, field: FieldIndex, way: Way) {
  button = css("#field-{field} .draw")
  if tab.count(button) == 0 { return }
  (earlier, looked_paused) = (cards_drawn(tab, field), tab.is_disabled(button))
  press_draw(tab, field, way)
  is_paused = @time_left[field] > 0s
  expect (cards_drawn(tab, field) == earlier) == is_paused
  expect looked_paused == is_paused
  @look(tab)
}

test "in any tab, a Draw is dropped just when it's within 0.7 seconds of any bite there" {
  set_time_limit(5m)
  farm = each(1..=18)
  var rng = random.new(farm)
  var tab = open_farm(farm, plan_and_sow)
  var other = open_tab("/"), watcher = Watcher {}

  // On the last few farms, the player makes the first draws.
  if farm <= 12 { tab.press("s") }
  for _ in 0..16 {
    way = Way.all[rng.below(Way.all.size)]
    watcher.look(tab)
    match Step.all[rng.below(Step.all.size)] {
      :draw => {
        field = rng.below(4)
        for _ in 0..3 { watcher.draw(tab, field, way) }
      }
      :harvest => tab.press(["q", "w", "e", "r"][rng.below(4)])
      :draw_safely => if tab.count(css(".draw")) > 0 { tab.press("s") }
      :reload => tab.reload()
      :change_tab => (tab, other) = (other, tab)
      :watch => {}
    }

    watcher.look(tab)
    for field in 0..4 {
      if watcher.time_left[field] > 0s { watcher.draw(tab, field, way) }
    }

    // This divides both the pause and the time between safe draws, so no bite is seen late.
    wait(140ms)
    for edit left in watcher.time_left { left -= 140ms }
  }
}
