// A field in spring: the place for its packet, and what that crop would do to its deck.
import icons { Icon }
import ../rules/calendar { FieldIndex }
import ../rules/field { Field }
import ../rules/odds
import ../rules/planting { Packet, Planting }
import ../session
import ../words
import ./buttons { ToggleButton }
import ./cards { Changes, Spread }

pub view PlanningField(index: FieldIndex, field: Field) {
  <Slot index={index} field={field}/>

  // A held packet's forecast is for the deck as it stands.
  if session.held is none and session.game.planned_for(index) is some(packet) {
    <Changes
      title="After {packet.crop.name}"
      earlier={field.soil()}
      later={field.soil().after_year_of(packet.crop)}
    />
  } else {
    <Spread title="Deck" cards={field.soil().cards}/>
  }
}

view Slot(index: FieldIndex, field: Field) {
  live planned = session.game.planned_for(index)
  live shown = if session.held_packet is none { @planned } else { session.held_packet }

  <ToggleButton
    class="plain slot"
    class.inviting={session.held is not none}
    class.filled={@planned is not none}
    data-tone={@planned?.crop}
    on.press={session.choose_field(index)}
  >
    <span class="sr-only">"{words.field_names[index]}: "</span>
    <strong>{slot_title(session.held_packet, @planned)}</strong>
    if @shown is some(packet) {
      <Prospects field={field} packet={packet}/>
    } else if field.seasons.last() is some(season) {
      <small>"Last year: {season.crop().name}"</small>
    } else {
      <small>"Waiting for a packet"</small>
    }
    if @planned is not none and session.held is none {
      <span class="remove"><Icon name={icons.x}/><span class="sr-only">"Take back"</span></span>
    }
  </ToggleButton>
}

fn slot_title(held: Packet?, planned: Packet?) -> Text {
  match (held, planned) {
    (some(next), some(current)) if next != current =>
      "{words.crop_name(current.crop)} → {next.crop.name}"
    (_, some(current)) => words.crop_name(current.crop)
    (some(next), none) => "Plant {next.crop.name} here"
    (none, none) => "Bare soil"
  }
}

view Prospects(field: Field, packet: Packet) {
  live planting = Planting(packet, field.soil())
  live pests = words.counted(@planting.deck.count(:pest(packet.crop)), :pest(packet.crop))

  <small>
    if field.seasons.last()?.crop() == packet.crop { <b class="repeat">"Repeat!"</b> " " }
    "Faces {@pests}, averages {odds.expected_bushels(@planting).to_fixed(1)} bushels"
  </small>
}
