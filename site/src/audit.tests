// Plays whole games as a suspicious player would, and checks the spec's rules by nothing but the
// words on the page. It shares no code with the rules.
import test_tabs { BrowserTab, css, wait }
import ./testing/clicks { draw_safe_cards, sow }
import ./testing/opening { open_farm }

with test_tabs

const nouns: List<(Text, Text)> = [
  ("nutrient", "nutrients"), ("weed", "weeds"), ("mouse", "mice"), ("snail", "snails"),
  ("moth", "moths"), ("beetle", "beetles"), ("crow", "crows"), ("rabbit", "rabbits"),
]

const first_pest = 2

fn number(text: Str) -> Int {
  text.replace("−", "-").to_int() else panic("that isn't a number")
}

fn kind_of(noun: Str) -> Size {
  nouns.find_where(((one, many)) => noun == one or noun == many) else panic("that isn't a card")
}

// Reads text such as "3 mice" or "−2 weeds" as a kind of card and an amount.
fn read_amount(text: Str) -> (Size, Int) {
  (amount, noun) = text.cut(' ')
  (kind_of(noun else ""), number(amount))
}

// The number of each kind of card that a field shows.
fn shown_deck(tab: BrowserTab, field: Int) -> List<Int> {
  var deck = List.filled(nouns.size, 0)
  for part in tab.texts(css("#field-{field} .makeup"))[0].split_text(", ") {
    (kind, amount) = read_amount(part)
    deck[kind] = amount
  }

  deck
}

fn apply(edit deck: List<Int>, line: Str, own_pest: Size) {
  if line == "−1 of each other pest" {
    for kind in first_pest..deck.size {
      if kind != own_pest { deck[kind] = max(0, deck[kind] - 1) }
    }
  } else {
    (kind, amount) = read_amount(line)
    deck[kind] = max(0, deck[kind] + amount)
  }
}

data Packet { name: Text, worths: List<Int>, lines: List<Text> }

fn shown_packet(tab: BrowserTab, index: Int) -> Packet {
  words = tab.texts(css("#packet-{index} strong, #packet-{index} .worth, #packet-{index} .change"))
  worths = words[1..3].map(worth => number(worth.cut(' ').0))
  Packet { name: words[0], worths, lines: words[3..] }
}

fn Packet.own_pest(self) -> Size { read_amount(@lines[0]).0 }

// A drawn card shows its name, and what it did.
fn Packet.card_words(self, kind: Size) -> List<Text> {
  worth = @worths.get(kind) else 0
  signed = if worth > 0 { "+{worth}" } else { "{worth}".replace("-", "−") }
  ["{nouns[kind].0}:", if kind == @own_pest() { "bite" } else { signed }]
}

// The player's own note of one crop: its packet, the deck that it found, and the cards it has
// drawn.
data Note { packet: Packet, found: List<Int>, drawn: List<Size> = [], is_harvested: Bool = false }

fn Note.bites(self) -> Int { @drawn.count(kind => kind == @packet.own_pest()) }

fn Note.is_ruined(self) -> Bool { @bites() == 2 }

fn Note.is_growing(self) -> Bool { not @is_harvested and not @is_ruined() }

fn Note.tally(self) -> Int { @drawn.sum(kind => @packet.worths.get(kind) else 0) }

fn Note.bushels(self) -> Int {
  if @is_ruined() { 0 } else { max(0, @tally()) }
}

// The cards that are left to draw, or the whole deck once the crop has gone.
fn Note.cards(self) -> List<Int> {
  var cards = copy @found
  lines = if @is_growing() { @packet.lines[..1] } else { @packet.lines[..] }
  for line in lines { apply(edit cards, line, @packet.own_pest()) }
  if @is_growing() {
    for kind in @drawn { cards[kind] -= 1 }
  }

  cards
}

fn Note.ruinous(self) -> Int {
  if @bites() == 0 { 0 } else { @cards()[@packet.own_pest()] }
}

fn makeup(cards: [Int]) -> Text {
  var parts = List<Text>()
  for kind, count in cards {
    if count != 0 { parts.push(count.with_noun(nouns[kind].0, nouns[kind].1)) }
  }

  parts.join(", ")
}

// Tries each percentage to find the nearest, or the higher of two that are as near.
fn percentage(part: Int, whole: Int) -> Text {
  errors = List.filled_by(101, percent => (percent * whole - 100 * part).abs())
  nearest = errors.find_last_where(error => errors.min() == error) else panic("there's no least")
  if errors[nearest] == 0 { "{nearest}%" } else { "≈ {nearest}%" }
}

// What the crop's field should say, from top to bottom.
fn Note.words(self) -> List<Text> {
  (ruinous, left) = (@ruinous(), @cards().sum())
  var state: List<Text> = if @is_growing() {
    [@packet.name, "Risk {ruinous} in {left}", percentage(ruinous, left), "Harvest {@bushels()}"]
  } else if @is_ruined() {
    ["Ruined"]
  } else {
    [@bushels().with_noun("bushel", "bushels")]
  }

  if @is_growing() and @tally() < 0 {
    state.push("{@tally().abs().with_noun("bushel", "bushels")} to make up")
  }

  state + @drawn.flat_map(kind => @packet.card_words(kind)) + [makeup(@cards())]
}

// These games take no orders, so `.stopped` is here to check that no field ever shows it.
const field_parts: List<Text> = [
  ".crop strong", ".risk strong", ".risk span", ".harvest", ".shortfall", ".stopped",
  ".outcome strong", ".drawn .sr-only", ".drawn small", ".makeup",
]

// This reads all four fields, since a move in one must leave the others alone.
fn check_fields(tab: BrowserTab, notes: [Note]) {
  expect tab.texts(css(field_parts.join(", "))) == notes.flat_map(note => note.words())

  ruinous = notes.filter(note => note.is_growing()).sum(note => note.ruinous())
  expect (tab.count(css(".ruinous")), tab.count(css(".alarming"))) == (ruinous, ruinous)
}

// The cards that a field shows as drawn, and that its note doesn't have yet.
fn new_cards(tab: BrowserTab, field: Int, note: Note) -> List<Size> {
  labels = tab.texts(css("#field-{field} .drawn .sr-only"))
  labels[note.drawn.size..].map(label => kind_of(label.cut(':').0))
}

fn take_safe_cards(tab: BrowserTab, edit notes: List<Note>) {
  if notes.all(note => note.cards()[0] == 0) {
    expect tab.is_disabled("Draw while it's safe")
    return
  }

  draw_safe_cards(tab)
  for field in 0..4 {
    edit note = notes[field]
    for kind in new_cards(tab, field, note) {
      expect note.ruinous() == 0 and note.cards()[0] > 0
      note.drawn.push(kind)
    }

    expect note.ruinous() > 0 or note.cards()[0] == 0
  }

  check_fields(tab, notes)
}

// A steady player sows the first four packets, and draws five cards. A careful one rotates all
// five, takes the safe cards, and then only small risks. A reckless one keeps clover in one field,
// which makes the largest deck that there can be, and draws until every crop is ruined.
type Player = steady | careful | reckless

fn Player.packets(self, year: Int) -> List<Int> {
  match self {
    :steady => [0, 1, 2, 3]
    :careful => List.filled_by(4, field => (year + 2 * field) % 5)
    :reckless => [0, 4, 3, 1]
  }
}

fn Player.would_draw(self, note: Note) -> Bool {
  match self {
    :steady => note.drawn.size < 5
    :careful => 5 * note.ruinous() <= note.cards().sum()
    :reckless => true
  }
}

// Goes round the fields, a move at a time, until every crop is in or lost.
fn Player.grow(self, tab: BrowserTab, edit notes: List<Note>) {
  check_fields(tab, notes)
  if self == :careful { take_safe_cards(tab, edit notes) }
  while notes.any(note => note.is_growing()) {
    for field in 0..4 {
      if not notes[field].is_growing() { continue }
      if @would_draw(notes[field]) {
        tab.click(css("#field-{field} .draw"))
        cards = new_cards(tab, field, notes[field])
        expect cards.size == 1 and notes[field].cards()[cards[0]] > 0
        notes[field].drawn.push(cards[0])
        if cards[0] == notes[field].packet.own_pest() { wait(700ms) }
      } else {
        tab.click(css("#field-{field} .harvest"))
        notes[field].is_harvested = true
      }

      check_fields(tab, notes)
    }
  }
}

fn check_results(tab: BrowserTab, years: [List<Note>]) {
  crops = years.flat_map(notes => notes)
  (total, lost) = (crops.sum(note => note.bushels()), crops.count(note => note.is_ruined()))
  expect tab.texts(css(".verdict h2")) == ["{total} bushels"]
  expect (tab.count(css(".bar")), tab.count(css(".lost"))) == (48, lost)
  expect tab.has_text(css(".summary"), "Pests ruined {lost} of your 48 crops.")
  expect tab.has_text(css(".summary"), "and left {years[11].sum(note => note.cards()[0])}.")
  expect tab.texts(css(".years b")) == years.map(notes => "{notes.sum(note => note.bushels())}")
  for field in 0..4 {
    history = years.map(notes => notes[field])
    yields = history.map(note => if note.is_ruined() { "✕" } else { "{note.bushels()}" })
    expect tab.texts(css("#chart-{field} .yield")) == yields
    for year, note in history {
      tip = tab.attribute(css("#chart-{field} .year:nth-of-type({year + 1})"), "data-tip") else ""
      expect tip.starts_with("Year {year + 1}, {note.packet.name.lower_ascii()}: ")
      expect tip.ends_with("It left {makeup(note.cards())}.")
    }
  }
}

// Plays twelve years, checking the page after each move, and returns the notes of all 48 crops.
fn audit(farm: Int, player: Player) -> List<Note> {
  tab = open_farm(farm)
  var decks = List.filled_by(4, field => shown_deck(tab, field)), years = List<List<Note>>()
  for year in 1..=12 {
    expect List.filled_by(4, field => shown_deck(tab, field)) == decks
    chosen = player.packets(year)
    var notes = List.filled_by(4, field => Note {
      packet: shown_packet(tab, chosen[field]),
      found: decks[field],
    })

    sow(tab, chosen)
    player.grow(tab, edit notes)
    decks = notes.map(note => note.cards())
    years.push(notes)
    tab.click(if year < 12 { "Next year" } else { "See the results" })
  }

  check_results(tab, years)
  years.flat_map(notes => notes)
}

// Each test ends by making sure that its game met the cases that it's there for.
test "for twelve years, each deck follows its packets and each risk is exact" {
  set_time_limit(20m)
  crops = audit(6, :steady)
  expect crops.any(note => note.is_ruined()) and crops.any(note => note.bushels() > 0)
}

test "the same holds for all six crops, and safe draws stop just where the risk begins" {
  set_time_limit(20m)
  crops = audit(99_999, :careful)
  expect Set.of(crops.filter(note => note.bushels() > 0).map(note => note.packet.name)).size == 6
}

test "the same holds in the largest deck, in worn-out soil, and down to a pile's last card" {
  set_time_limit(20m)
  crops = audit(1, :reckless)
  expect crops.any(note => note.cards().sum() == 73) and crops.any(note => note.found[0] == 0)
  expect crops.any(note => note.drawn.size == note.found.sum() + 2)
}
