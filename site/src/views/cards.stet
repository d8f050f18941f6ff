// Cards, laid face up so that they can be counted.
import ../art/cards { CardArt, tone_of }
import ../rules/crops { Card }
import ../rules/soil { card_kinds, copies }
import ../words

pub view CardFace(card: Card) {
  <svg class="face" viewBox="-3 -3 46 46" data-tone={tone_of(card)} aria-hidden="true">
    <CardArt card={card}/>
  </svg>
}

// A deck, sorted by kind.
pub view Spread(cards: [Card]) {
  <div class="spread">
    for kind in card_kinds key kind {
      for i in 0..copies(cards, kind) key i { <CardFace card={kind}/> }
    }
  </div>
  <p class="makeup">{words.makeup(cards)}</p>
}
