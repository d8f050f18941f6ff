// The year's seed packets, each printed with all that its crop does.
import browser
import extra/sortable/dragging
import ../rules/calendar { FieldIndex, PacketIndex, field_count }
import ../rules/crops { Card, Stage }
import ../rules/planting { Packet }
import ../session
import ../words
import ./cards { CardFace }
import ./portrait { Portrait }

pub view SeedTray() {
  var was_dragged = false
  live drag =
    dragging.drag<PacketIndex>(on.lift: lift(value), on.drop: drop(), on.cancel: session.hold(none))

  fn press(packet: PacketIndex, event: PointerEvent) {
    @was_dragged = false
    @drag.begin(packet, event.handle)
  }

  fn lift(packet: PacketIndex) {
    @was_dragged = true
    session.hold(packet)
  }

  // A drag that ends on its own packet clicks it too, which mustn't pick it up again.
  fn click(packet: PacketIndex, event: PointerEvent) {
    is_key = event.click_count == 0
    if is_key or not @was_dragged { session.toggle_held(packet) }
  }

  fn drop() {
    if session.held is some(packet) and field_under(@drag.pointer) is some(field) {
      session.play(:place(packet, field))
    }

    session.hold(none)
  }

  <section
    class="tray"
    aria-label="Seed packets"
    on.touchmove={if @drag.is_lifted { event.prevent_default() }}
  >
    for index, packet in session.game.offer().packets key index {
      <SeedPacket
        index={index}
        packet={packet}
        on.pointerdown={press(index, event)}
        on.click={click(index, event)}
      />
    }
  </section>
  if @drag.is_lifted and session.held_packet is some(packet) {
    <Portrait
      crop={packet.crop}
      class="carried"
      aria-hidden="true"
      style.left="{@drag.pointer.x}px"
      style.top="{@drag.pointer.y}px"
    />
  }
}

// The field that shows at this point. One that's covered there, by anything at all, doesn't count.
fn field_under(point: dragging.Point) -> FieldIndex? {
  topmost = try document.element_from_point(point.x, point.y)
  for index in 0..field_count {
    if topmost.closest("#field-{index}") is not none { return index }
  }

  none
}

view SeedPacket(index: PacketIndex, packet: Packet, ...button) {
  live field = session.game.plan.field_of(index)

  <button
    id="packet-{index}"
    class="plain packet"
    class.placed={@field is not none}
    data-tone={packet.crop}
    aria-pressed={session.held == index}
    ...
  >
    <span class="flap">
      <Portrait crop={packet.crop} aria-hidden="true"/>
      <span class="title">
        <strong>{words.crop_name(packet.crop)}</strong>
        if packet.is_favored { <small>"☀ Good year"</small> }
      </span>
    </span>
    <span class="small-print" style.--place="{index}">
      <span class="worths">
        for card in [Card.nutrient, Card.weed] key card {
          <span class="worth">
            <CardFace card={card}/>
            {words.signed(packet.worth(card))}
            <span class="sr-only">" per {words.singular(card)}"</span>
          </span>
        }
        <small>"bushels"</small>
      </span>
      for stage in Stage.all {
        <span class="printed">
          <small>
            if stage == :sowing { "Sown" } else { "After" }
          </small>
          <span>
            for line in words.printed_lines(packet.crop, stage) {
              <span class="change">{line}</span>
            }
          </span>
          if stage == :sowing { <CardFace card={:pest(packet.crop)}/> }
        </span>
      }
    </span>
    if session.game.market.order_wanting(packet.crop) is not none {
      <span class="wanted">"Wanted"</span>
    }
    if @field is some(field) { <span class="tag">"In {words.field_names[field]}"</span> }
  </button>
}
