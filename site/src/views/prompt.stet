// Says what to do now, and has the button that moves the year on.
import ../rules/calendar { Offer, year_count }
import ../session
import ../words
import ./buttons { FreshButton }
import ./orders { OrderBoard }
import ./portrait { Portrait }

data Step { season: Text, advice: Text, button: Text }

live step = match session.game.phase {
  :planning => Step { season: "Spring", advice: planning_advice(), button: "Sow the fields" }
  :growing => Step { season: "Summer", advice: growing_advice(), button: "Draw while it's safe" }
  :gathered | :over => Step {
    season: "Autumn",
    advice: autumn_report(),
    button: if session.game.year + 1 < year_count { "Next year" } else { "See the results" },
  }
}

pub view Prompt() {
  <div class="prompt">
    <p role="status">
      <strong>"{@step.season}, year {session.game.year + 1}"</strong>
      <span class="advice">{@step.advice}</span>
    </p>
    if session.game.next_offer() is some(offer) { <ComingSeed offer={offer}/> }
    // Sow has a turn of its own, so that a double click on it doesn't start the safe draws too.
    <FreshButton
      turn={if session.game.phase == :planning { 0 } else { 1 }}
      class="primary"
      disabled={not session.can_advance}
      on.click={session.advance()}
    >
      {@step.button}
    </FreshButton>
    <OrderBoard/>
  </div>
}

// Seeing a year ahead lets the player plan a rotation.
view ComingSeed(offer: Offer) {
  <div class="coming">
    <small>"Next year's seed"</small>
    for index, packet in offer.packets key index {
      name = words.crop_name(packet.crop) + if packet.is_favored { ", in a good year" } else { "" }
      <Portrait
        crop={packet.crop}
        is_ringed
        id="coming-{index}"
        viewBox="-7 -6 54 54"
        role="img"
        tabindex="0"
        aria-label={name}
        data-tip={name}
      >
        if packet.is_favored { <circle class="sun" cx="40" cy="0" r="7"/> }
      </Portrait>
    }
  </div>
}

fn growing_advice() -> Text {
  if session.can_advance {
    "Draw nutrients to grow each crop. Drawing a second of its own pest ruins it."
  } else {
    "Harvest what you have, or push your luck with another card."
  }
}

fn planning_advice() -> Text {
  if session.held_packet is some(packet) { return "Now choose a field for the {packet.crop.name}." }
  match session.game.plan.empty_fields() {
    0 if session.game.allows(:take_order) =>
      "Each field has a crop. If you sow without taking the new order, it goes."
    0 => "Each field has a crop. Sow them, or click a field to take its packet back."
    1 => "One more field needs a packet."
    4 => "Each field is a deck, and each crop changes it. Pick a seed packet below, then a field."
    count => "{count} more fields need a packet."
  }
}

fn autumn_report() -> Text {
  harvest = words.bushels(session.game.bushels_in(session.game.year))
  "This year brought in {harvest}. Each crop has left its mark on its deck."
}
