// How to play.
import widgets/shortcuts { KeyCaps }
import ../art/plants { PlantArt }
import ../rules/crops { Crop }
import ../rules/orders { max_penalty, pay, penalty_per_bushel }
import ../session
import ../words
import ./cards { CardFace }

pub view Help() {
  <p>
    "Grow as many bushels as you can in twelve years. Each field is a deck of nutrients, weeds "
    "and pests, and it changes only as its crops' packets say."
  </p>
  <div class="seasons">
    <div>
      <h3>"Spring: plant"</h3>
      <p>
        "Give four of the five packets a field each. Sowing a crop shuffles two of its own pest "
        "into the deck. In its good year, a crop's packet shows a bushel more for each nutrient."
      </p>
    </div>
    <div>
      <h3>"Summer: draw"</h3>
      <p>
        "Nutrients add bushels, and weeds cost them. A crop survives one of its own pest, and the "
        "second ruins it, so harvest in time. Other crops' pests are harmless."
      </p>
    </div>
    <div>
      <h3>"Autumn: the soil changes"</h3>
      <p>
        "The drawn cards go back, and the packet's “After” changes are made, even if the crop was "
        "ruined. Pests stay behind, so repeating a crop breeds them, and rotating starves them."
      </p>
    </div>
  </div>
  <ul class="pests" aria-label="Each crop's pest">
    for crop in Crop.all {
      <li>
        <svg viewBox="0 0 40 40" width="44" aria-hidden="true"><PlantArt crop={crop}/></svg>
        <CardFace card={:pest(crop)}/>
        <small>"{words.plural(:pest(crop))} eat {crop.name}"</small>
      </li>
    }
  </ul>
  <p>
    <strong>"Risk 2 in 9"</strong>
    " means that exactly two of the nine cards left would ruin the crop if drawn next. "
    <strong>"Averages 12.5 bushels"</strong>
    " is what a crop would yield over many tries, ruins included, if you always stopped at the "
    "best moment."
  </p>
  <OrderRules/>
  <dl class="keys">
    <Keys keys="q w e r t">"Pick a packet, or harvest a field"</Keys>
    <Keys keys="1 2 3 4">"Plant a field, or draw from it"</Keys>
    <Keys keys="a">"Take a new order, or give it back"</Keys>
    <Keys keys="s">"Sow, draw while it's safe, or go on"</Keys>
  </dl>
}

const near_miss_rule: Text =
  "{penalty_per_bushel} for each bushel that it's short, and {max_penalty} at most"

view OrderRules() {
  <div class="market">
    <h3>"Market orders"</h3>
    if not session.game.version.has_orders() {
      <p>
        <strong>"This game was begun before there were orders. Your next will have them."</strong>
      </p>
    }
    <p>
      "An order is posted in the spring of years 2, 4, 6, 8 and 10, and runs for that year and the "
      "next two. It's for the crop whose good year is the last of those, and asks for four times "
      "the bushels per nutrient of all that crop's packets in the three. Until you sow that first "
      "spring, you can take it or give it back. One that you don't take goes, and costs nothing."
    </p>
    <p>
      "A harvest counts toward your open order for its crop, and still counts in your score. With "
      "two such orders, the sooner gets what it needs and the other gets the rest. Nothing is kept "
      "for later orders, and a ruined crop gives nothing."
    </p>
    <p>
      "“Draw while it's safe” skips a field whose harvest would fill an order that's due this "
      "year, if a weed in its pile would leave that order short. Your own Draw still works. Each "
      "field is judged by its own harvest alone, and an order that's due later stops nothing."
    </p>
    <p>
      "A filled order pays {pay} more bushels at once. One that's still short when its last year's "
      "fourth crop is in or lost fails, and costs "
      if session.game.version.penalty() == :flat {
        "{max_penalty}, even if that takes you below zero. "
        <strong>"This game was begun before near misses cost less."</strong>
        " In your next, a failed order will cost {near_miss_rule}."
      } else {
        "{near_miss_rule}, even if that takes you below zero."
      }
    </p>
  </div>
}

view Keys(keys: Str, children: view()) {
  <div>
    <dt>
      for name in keys.words().list() { <KeyCaps keys={name}/> }
    </dt>
    <dd>children()</dd>
  </div>
}
