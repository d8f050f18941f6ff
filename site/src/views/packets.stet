// The year's seed packets, each printed with all that its crop does.
import ../art/plants { PlantArt }
import ../rules/calendar { PacketIndex }
import ../rules/crops { Card, Stage }
import ../rules/planting { Packet }
import ../session
import ../words
import ./cards { CardFace }

pub view SeedTray() {
  <section class="tray" aria-label="Seed packets">
    for index, packet in session.game.offer().packets key index {
      <SeedPacket index={index} packet={packet}/>
    }
  </section>
}

view SeedPacket(index: PacketIndex, packet: Packet) {
  live field = session.game.plan.field_of(index)

  <button
    id="packet-{index}"
    class="plain packet"
    class.placed={@field is not none}
    data-tone={packet.crop}
    aria-pressed={session.held == index}
    on.click={session.toggle_held(index)}
  >
    <span class="flap">
      <svg class="portrait" viewBox="-8 -6 56 56" aria-hidden="true">
        <PlantArt crop={packet.crop}/>
      </svg>
      <span class="title">
        <strong>{words.crop_name(packet.crop)}</strong>
        if packet.is_favored { <small>"☀ Good year"</small> }
      </span>
    </span>
    <span class="worths">
      for card in [Card.nutrient, Card.weed] key card {
        <span class="worth">
          <CardFace card={card}/>
          {words.signed(packet.worth(card))}
          <span class="sr-only">" per {words.singular(card)}"</span>
        </span>
      }
      <small>"bushels"</small>
    </span>
    for stage in Stage.all {
      <span class="printed">
        <small>
          if stage == :sowing { "Sown" } else { "After" }
        </small>
        <span>
          for line in words.printed_lines(packet.crop, stage) { <span class="change">{line}</span> }
        </span>
        if stage == :sowing { <CardFace card={:pest(packet.crop)}/> }
      </span>
    }
    if @field is some(field) { <span class="tag">"In {words.field_names[field]}"</span> }
  </button>
}
