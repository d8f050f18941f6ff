// One field: the crop above the ground, and its deck below.
import ../rules/calendar { FieldIndex }
import ../session
import ../words
import ./growing { ClearedField, GrowingField }
import ./planning { PlanningField }
import ./scene { Scene }

pub view FieldPanel(index: FieldIndex) {
  live field = session.game.fields[index]

  <section id="field-{index}" class="field" tabindex="-1" aria-label={words.field_names[index]}>
    <h2>{words.field_names[index]}</h2>
    if @field.planting?.packet is some(packet) {
      <p class="crop" data-tone={packet.crop}>
        <strong>{words.crop_name(packet.crop)}</strong> " "
        <span>
          "nutrient {words.signed(packet.worth(:nutrient))}, weed {words.signed(packet.worth(:weed))}"
        </span>
      </p>
    }
    <Scene index={index} field={@field}/>
    <div class="underground">
      if session.game.phase == :planning {
        <PlanningField index={index} field={@field}/>
      } else if @field.planting is some(planting) {
        <GrowingField index={index} planting={planting}/>
      } else if @field.seasons.last() is some(season) {
        <ClearedField season={season}/>
      }
    </div>
  </section>
}
