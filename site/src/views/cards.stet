// Cards, laid face up so that they can be counted.
import ../art/cards { CardArt, tone_of }
import ../rules/crops { Card }
import ../rules/soil { Soil, card_kinds, copies }
import ../words

pub view CardFace(card: Card) {
  <svg class="face" viewBox="-3 -3 46 46" data-tone={tone_of(card)} aria-hidden="true">
    <CardArt card={card}/>
  </svg>
}

// A deck, sorted by kind, with a red ring round each card that's `alarming`.
pub view Spread(title: Str, cards: [Card], alarming: [Card] = []) {
  <Deck title={title} cards={cards}>
    for kind in card_kinds key kind {
      for i in 0..copies(cards, kind) key i {
        <span class.alarming={alarming.has(kind)}><CardFace card={kind}/></span>
      }
    }
  </Deck>
}

// A deck with the cards that it has gained marked, and those that it has lost crossed out.
pub view Changes(title: Str, earlier: Soil, later: Soil) {
  <Deck title={title} cards={later.cards}>
    for kind in card_kinds key kind {
      (had, has) = (earlier.count(kind), later.count(kind))
      for i in 0..max(had, has) key i {
        <span class.added={i >= had} class.removed={i >= has}><CardFace card={kind}/></span>
      }
    }
  </Deck>
}

view Deck(title: Str, cards: [Card], children: view()) {
  <div>
    <h3 class="deck-title">"{title} · {cards.size.with_noun("card", "cards")}"</h3>
    <div class="spread">children()</div>
    <p class="makeup">{words.makeup(cards)}</p>
  </div>
}
