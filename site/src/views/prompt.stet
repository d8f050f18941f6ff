// Says what to do now, and has the button that moves the year on.
import ../session

pub view Prompt() {
  <div class="prompt">
    <p role="status">
      <strong>"Spring, year {session.game.year + 1}"</strong>
      <span class="advice">{planning_advice()}</span>
    </p>
    <button class="primary" disabled={not session.game.allows(:sow)} on.click={session.play(:sow)}>
      "Sow the fields"
    </button>
  </div>
}

fn planning_advice() -> Text {
  if session.held_packet is some(packet) { return "Now choose a field for the {packet.crop.name}." }
  match session.game.plan.empty_fields() {
    0 => "Each field has a crop. Sow them, or click a field to take its packet back."
    1 => "One more field needs a packet."
    4 => "Each field is a deck, and each crop changes it. Pick a seed packet below, then a field."
    count => "{count} more fields need a packet."
  }
}
