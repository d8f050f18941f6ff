// The record of the years so far.
import ../rules/field { Field }
import ../rules/soil { card_kinds }
import ../words
import ./cards { CardFace }
import ./chart { FieldChart, Scale }

pub view Almanac(fields: List<Field>) {
  <section aria-label="Almanac"><Charts fields={fields}/></section>
}

view Charts(fields: List<Field>) {
  live scale = Scale.fitting(fields)

  <ul class="legend" aria-label="Key">
    for kind in card_kinds key kind { <li><CardFace card={kind}/> {words.plural(kind)}</li> }
    <li><b class="danger">"✕"</b> "ruined"</li>
  </ul>
  <div class="charts">
    for index, field in fields key index {
      name = words.field_names[index]
      <figure id="chart-{index}">
        <figcaption>
          <strong>{name}</strong> " " <span>{words.bushels(field.bushels())}</span>
        </figcaption>
        <FieldChart name={name} field={field} scale={@scale}/>
      </figure>
    }
  </div>
}
