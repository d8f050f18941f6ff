// The year's seed packets, each printed with all that its crop does.
import page
import extra/sortable/dragging
import ../art/plants { PlantArt }
import ../rules/calendar { FieldIndex, PacketIndex, field_count }
import ../rules/crops { Card, Stage }
import ../rules/planting { Packet }
import ../session
import ../words
import ./cards { CardFace }

pub view SeedTray() {
  live drag = dragging.drag<PacketIndex>(
    on.lift: session.hold(value),
    on.drop: drop(),
    on.cancel: session.hold(none),
  )

  fn drop() {
    if session.held is some(packet) and field_under(@drag.pointer) is some(field) {
      session.play(:place(packet, field))
    }

    session.hold(none)
  }

  <section
    class="tray"
    aria-label="Seed packets"
    on.touchmove={if @drag.is_lifted { event.prevent_default() }}
  >
    for index, packet in session.game.offer().packets key index {
      <SeedPacket index={index} packet={packet} on.pointerdown={@drag.begin(index, event.handle)}/>
    }
  </section>
  if @drag.is_lifted and session.held_packet is some(packet) {
    <svg
      class="portrait carried"
      viewBox="-8 -6 56 56"
      aria-hidden="true"
      data-tone={packet.crop}
      style.left="{@drag.pointer.x}px"
      style.top="{@drag.pointer.y}px"
    >
      <PlantArt crop={packet.crop}/>
    </svg>
  }
}

fn field_under(point: dragging.Point) -> FieldIndex? {
  // On a short screen, the tray covers part of the fields.
  if is_under(point, ".tray") { return none }
  for index in 0..field_count {
    if is_under(point, "#field-{index}") { return index }
  }

  none
}

fn is_under(point: dragging.Point, selector: Str) -> Bool {
  box = page.rect(selector) else return false
  box.x <= point.x <= box.x + box.width and box.y <= point.y <= box.y + box.height
}

view SeedPacket(index: PacketIndex, packet: Packet, ...button) {
  live field = session.game.plan.field_of(index)

  <button
    id="packet-{index}"
    class="plain packet"
    class.placed={@field is not none}
    data-tone={packet.crop}
    aria-pressed={session.held == index}
    on.click={session.toggle_held(index)}
    ...
  >
    <span class="flap">
      <svg class="portrait" viewBox="-8 -6 56 56" aria-hidden="true">
        <PlantArt crop={packet.crop}/>
      </svg>
      <span class="title">
        <strong>{words.crop_name(packet.crop)}</strong>
        if packet.is_favored { <small>"☀ Good year"</small> }
      </span>
    </span>
    <span class="small-print" style.--place="{index}">
      <span class="worths">
        for card in [Card.nutrient, Card.weed] key card {
          <span class="worth">
            <CardFace card={card}/>
            {words.signed(packet.worth(card))}
            <span class="sr-only">" per {words.singular(card)}"</span>
          </span>
        }
        <small>"bushels"</small>
      </span>
      for stage in Stage.all {
        <span class="printed">
          <small>
            if stage == :sowing { "Sown" } else { "After" }
          </small>
          <span>
            for line in words.printed_lines(packet.crop, stage) {
              <span class="change">{line}</span>
            }
          </span>
          if stage == :sowing { <CardFace card={:pest(packet.crop)}/> }
        </span>
      }
    </span>
    if session.game.market.order_wanting(packet.crop) is not none {
      <span class="wanted">"Wanted"</span>
    }
    if @field is some(field) { <span class="tag">"In {words.field_names[field]}"</span> }
  </button>
}
