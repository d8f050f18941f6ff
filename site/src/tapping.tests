// A finger can't rest on anything, so a tap shows its tooltip.
import test_tabs { BoundingBox, BrowserTab, css, wait }
import ./testing/move_lists { plain_moves, plan_in_order }
import ./testing/opening { open_phone }
import ./testing/screens { is_inside, phone_screen }

with test_tabs

// The tooltips that show, which have to be wholly on the screen.
fn tips(tab: BrowserTab) -> List<Text> {
  wait(400ms)
  shown = tab.texts(css("[role=tooltip]"))
  if not shown.is_empty() {
    expect is_inside(tab.bounding_box(css("[role=tooltip]")), phone_screen)
  }

  shown
}

fn open_fourth_spring() -> BrowserTab { open_phone(28, plain_moves(28, years: 3, taken: [1])) }

test "a tap on next year's seed names it, until something else is tapped" {
  set_time_limit(2m)
  tab = open_fourth_spring()
  for _ in 0..2 {
    tab.tap(css(".coming svg:nth-of-type(3)"))
    expect tips(tab) == ["Cabbages, in a good year"]
  }

  wait(10s)
  expect tips(tab) == ["Cabbages, in a good year"]
  tab.tap(css("#packet-0"))
  expect tips(tab) == [] and tab.is_visible("Now choose a field for the wheat.")
}

test "a tap on a chart's year tells its story until a scroll, in the Almanac and the results" {
  set_time_limit(2m)
  is_over = each(false, true)
  tab = if is_over { open_phone(28, plain_moves(28, taken: [1])) } else { open_fourth_spring() }
  if not is_over { tab.tap("Almanac") }
  tab.tap(css("#chart-0 .year:nth-of-type(1)"))
  expect tips(tab) == ["Year 1, pumpkins: 15 bushels. It left 6 nutrients, 2 weeds, 2 snails."]
  tab.tap(css("#chart-0 .year:nth-of-type(2)"))
  expect tips(tab) == ["Year 2, wheat: 0 bushels. It left 4 nutrients, 3 weeds, 2 mice, 1 snail."]
  tab.scroll_by(css("#chart-0"), 0.0, 40.0)
  expect tips(tab) == []
}

test "a tap on a tooltip presses nothing that's behind it" {
  set_time_limit(2m)
  tab = open_phone(28, plain_moves(28, years: 3) + plan_in_order)
  tab.tap(css("#coming-4"))
  expect tips(tab) == ["Clover"]
  (tip, button) = (tab.bounding_box(css("#tapped-tip")), tab.bounding_box("Sow the fields"))
  (x, y) = (tip.width - 10.0, tip.height - 3.0)
  expect is_inside(BoundingBox { x: tip.x + x, y: tip.y + y, width: 1.0, height: 1.0 }, button)
  tab.finger_down(css("#tapped-tip"), x, y)
  tab.finger_up()
  expect tips(tab) == [] and tab.is_visible("Spring, year 4")
}

// The selectors of a screen's tooltips. It fails if there's one that they leave out.
fn tipped(tab: BrowserTab, within: Str) -> List<Text> {
  var found = List<Text>()
  for group in [".coming", "#chart-0", "#chart-1", "#chart-2", "#chart-3"] {
    all = "{within} {group} [data-tip]"
    for at in 0..tab.count(css(all)) { found.push("{all}:nth-of-type({at + 1})") }
  }

  expect found.size == tab.count(css("{within} [data-tip]")) and not found.is_empty()
  found
}

test "on each screen, a tap on anything with a tooltip shows its words, and only those" {
  set_time_limit(5m)
  (years, within) = each((3, "main"), (3, "dialog"), (12, "main"))
  tab = open_phone(28, plain_moves(28, years))
  if within == "dialog" { tab.tap("Almanac") }
  for selector in tipped(tab, within) {
    tab.tap(css(selector))
    expect tips(tab) == [tab.attribute(css(selector), "data-tip") else ""]
  }
}
