// Plays a whole game as a suspicious player would, and checks the spec's rules by nothing but the
// words on the page. It shares no code with the rules.
import test_tabs { BrowserTab, css }
import ./helpers { open_farm, sow_in_order }

const nouns: List<(Text, Text)> = [
  ("nutrient", "nutrients"), ("weed", "weeds"), ("mouse", "mice"), ("snail", "snails"),
  ("moth", "moths"), ("beetle", "beetles"), ("crow", "crows"), ("rabbit", "rabbits"),
]

const first_pest = 2

fn number(text: Str) -> Int {
  text.replace("−", "-").to_int() else panic("that isn't a number")
}

fn kind_of(noun: Str) -> Size {
  nouns.find_where(((one, many)) => noun == one or noun == many) else panic("that isn't a card")
}

// Reads text such as "3 mice" or "−2 weeds" as a kind of card and an amount.
fn read_amount(text: Str) -> (Size, Int) {
  (amount, noun) = text.cut(' ')
  (kind_of(noun else ""), number(amount))
}

// The number of each kind of card that a field shows.
fn shown_deck(tab: BrowserTab, field: Int) -> List<Int> {
  var deck = List.filled(nouns.size, 0)
  for part in tab.texts(css("#field-{field} .makeup"))[0].split_text(", ") {
    (kind, amount) = read_amount(part)
    deck[kind] = amount
  }

  deck
}

fn apply(edit deck: List<Int>, line: Str, own_pest: Size) {
  if line == "−1 of each other pest" {
    for kind in first_pest..deck.size {
      if kind != own_pest { deck[kind] = max(0, deck[kind] - 1) }
    }
  } else {
    (kind, amount) = read_amount(line)
    deck[kind] = max(0, deck[kind] + amount)
  }
}

// Draws five cards, unless the crop is ruined first, and returns the bushels that it should yield.
fn grow(tab: BrowserTab, field: Int, take pile: List<Int>, own_pest: Size) -> Int {
  var is_bitten = false, tally = 0
  for turn in 0..5 {
    expect shown_deck(tab, field) == pile
    ruinous = if is_bitten { pile[own_pest] } else { 0 }
    expect tab.texts(css("#field-{field} .risk strong")) == ["Risk {ruinous} in {pile.sum()}"]

    tab.click(css("#field-{field} .draw"))
    kind = kind_of(tab.texts(css("#field-{field} .drawn .sr-only"))[turn].cut(':').0)
    is_ruined = tab.count(css("#field-{field} .ruined")) == 1
    expect is_ruined == (is_bitten and kind == own_pest)
    if is_ruined { return 0 }

    pile[kind] -= 1
    is_bitten = is_bitten or kind == own_pest
    if kind < first_pest {
      tally += number(tab.texts(css("#field-{field} .drawn small"))[turn])
    }
  }

  tab.click(css("#field-{field} .harvest"))
  max(0, tally)
}

test "for twelve years, each deck follows its packets and each risk is exact" with test_tabs {
  set_time_limit(5m)
  tab = open_farm(6)
  var decks = List.filled_by(4, field => shown_deck(tab, field)), total = 0
  for year in 1..=12 {
    expect List.filled_by(4, field => shown_deck(tab, field)) == decks
    packets = List.filled_by(4, packet => tab.texts(css("#packet-{packet} .change")))
    sow_in_order(tab)
    for field, lines in packets {
      own_pest = read_amount(lines[0]).0
      apply(edit decks[field], lines[0], own_pest)
      total += grow(tab, field, decks[field], own_pest)
      for line in lines[1..] { apply(edit decks[field], line, own_pest) }
      expect shown_deck(tab, field) == decks[field]
    }

    tab.click(if year < 12 { "Next year" } else { "See the results" })
  }

  expect tab.texts(css(".verdict h2")) == ["{total} bushels"] and tab.count(css(".bar")) == 48
  expect tab.has_text(css(".summary"), "Pests ruined {tab.count(css(".lost"))} of your 48 crops.")
  expect tab.has_text(css(".summary"), "and left {decks.sum(deck => deck[0])}.")
}
