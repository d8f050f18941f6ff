// A field in summer, when cards are drawn from it, and in autumn, when its crop is in or lost.
import ../rules/calendar { FieldIndex }
import ../rules/crops { Card }
import ../rules/field { Season }
import ../rules/game { Stop }
import ../rules/orders { Order }
import ../rules/planting { Packet, Planting, Risk }
import ../session
import ../words
import ./cards { CardFace, Changes, Spread }

pub view GrowingField(index: FieldIndex, planting: Planting) {
  live name = words.field_names[index]
  live stop = session.game.why_safe_draws_stop(index)

  <div class="controls">
    <RiskMeter risk={planting.risk()}/>
    <p class="hint">{hint(planting.packet, @stop)}</p>
    <div class="choices">
      // A button that was `disabled` would lose the focus.
      <button
        class="draw"
        aria-label="Draw from {@name}"
        aria-disabled={session.is_paused[index]}
        on.click={session.play(:draw(index))}
      >
        "Draw"
      </button>
      <button
        class="harvest"
        aria-label="Harvest {planting.bushels()} from {@name}"
        on.click={session.play(:harvest(index))}
      >
        "Harvest {planting.bushels()}"
      </button>
    </div>
  </div>
  if session.game.market.order_wanting(planting.packet.crop) is some(order) {
    <p class="outlook" class.enough={order.short_after(planting.bushels()) == 0}>
      {outlook(order, planting.bushels())}
    </p>
  }
  <div class="remarks">
    if planting.shortfall() > 0 {
      <p class="shortfall">"{words.bushels(planting.shortfall())} to make up"</p>
    }
    if @stop == :order_at_risk {
      <p class="stopped">"Safe draws stop: a weed would leave it short."</p>
    }
  </div>
  <Drawn planting={planting}/>
  <Spread
    title="Left to draw"
    cards={planting.pile}
    alarming={planting.pile.filter(card => planting.would_ruin(card))}
  />
}

pub view ClearedField(season: Season) {
  <div class="controls outcome" class.ruined={season.grown.is_ruined()}>
    if season.grown.is_ruined() {
      <strong>"Ruined"</strong>
      <span>"The {words.plural(:pest(season.crop()))} got the {season.crop().name}."</span>
    } else {
      <strong>{words.bushels(season.grown.bushels())}</strong>
      <span>"of {season.crop().name} harvested"</span>
    }
  </div>
  <Drawn planting={season.grown}/>
  <Changes title="Deck now" earlier={season.grown.deck} later={season.soil}/>
}

fn hint(packet: Packet, stop: Stop?) -> Text {
  pest = words.singular(:pest(packet.crop))
  match stop {
    some(:no_nutrients) => "No nutrients are left to draw."
    some(:crop_at_risk) => "One more {pest} ruins it."
    else => "It can survive one {pest}."
  }
}

fn outlook(order: Order, bushels: Int) -> Text {
  name = "the year {order.terms.last_year + 1} order"
  match order.short_after(bushels) {
    0 => "Harvesting now would fill {name}."
    short => "Harvesting now would leave {name} {short} short."
  }
}

// The meter has a notch for each card that's left.
view RiskMeter(risk: Risk) {
  <div class="risk" class.at-risk={risk.ruinous > 0}>
    <p>
      <strong>"Risk {risk.ruinous} in {risk.remaining}"</strong> " "
      <span>{words.percent(risk)}</span>
    </p>
    <div class="notches">
      for i in 0..risk.remaining key i { <i class.ruinous={i < risk.ruinous}></i> }
    </div>
  </div>
}

view Drawn(planting: Planting) {
  <ol class="drawn" aria-label="Cards drawn">
    for i, card in planting.drawn key i {
      <li data-role={planting.packet.crop.role_of(card)}>
        <CardFace card={card}/>
        <span class="sr-only">"{words.singular(card)}: "</span>
        <small>{effect(planting.packet, card)}</small>
      </li>
    }
    if planting.drawn.is_empty() { <li class="nothing">"No cards drawn"</li> }
  </ol>
}

fn effect(packet: Packet, card: Card) -> Text {
  if card == :pest(packet.crop) { "bite" } else { words.signed(packet.worth(card)) }
}
