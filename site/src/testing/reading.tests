// What the page says. audit.tests reads it for itself, so that a slip here can't fool it too.
import test_tabs { BrowserTab, css }

pub fn score(tab: BrowserTab) -> Text {
  shown = tab.texts(css(".barn strong"))
  expect shown.size == 1
  shown[0]
}

// The names of the cards that a field has drawn, each of which has to have its picture.
pub fn cards_drawn(tab: BrowserTab, field: Int) -> List<Text> {
  labels = tab.texts(css("#field-{field} .drawn .sr-only"))
  expect tab.count(css("#field-{field} .drawn .face")) == labels.size
  labels.map(label => label.replace(":", ""))
}

// How many cards each field has drawn.
pub fn draw_counts(tab: BrowserTab) -> List<Int> {
  List.filled_by(4, field => cards_drawn(tab, field).size)
}

// What each of a field's drawn cards did, such as "+4" or "bite".
pub fn card_effects(tab: BrowserTab, field: Int) -> List<Text> {
  tab.texts(css("#field-{field} .drawn small"))
}

pub fn bites_shown(tab: BrowserTab, field: Int) -> Int {
  tab.count(css("#field-{field} [data-role=own_pest]"))
}

pub fn table_rows(tab: BrowserTab, columns: Int) -> List<Text> {
  tab.texts(css("tbody td, tbody th")).chunks(columns).map(row => row.join(", "))
}
