// One field: the crop above the ground, and its deck below.
import ../art/landscape { Landscape }
import ../rules/calendar { FieldIndex }
import ../session
import ../words
import ./growing { ClearedField, GrowingField }
import ./planning { PlanningField }

pub view FieldPanel(index: FieldIndex) {
  live field = session.game.fields[index]

  <section id="field-{index}" class="field" tabindex="-1" aria-label={words.field_names[index]}>
    <h2>{words.field_names[index]}</h2>
    <svg viewBox="0 0 300 150" aria-hidden="true"><Landscape index={index}/></svg>
    <div class="underground">
      if session.game.phase == :planning {
        <PlanningField index={index} field={@field}/>
      } else if @field.planting is some(planting) {
        <GrowingField index={index} planting={planting}/>
      } else if @field.seasons.last() is some(season) {
        <ClearedField season={season}/>
      }
    </div>
  </section>
}
