// The record of the years so far.
import widgets/tabs
import ../rules/field { Field }
import ../rules/game { Game }
import ../rules/soil { card_kinds }
import ../words
import ./cards { CardFace }
import ./chart { FieldChart, Scale }
import ./farmers { Farmer }
import ./ledger { Ledger }
import ./order_book { OrderBook }

table Leaf | title: Str {
  charts   | "Charts"
  ledger   | "Ledger"
  orders   | "Orders"
}

// The charts and the ledger are of `game`, and the Orders tab lists each of the farmers.
pub view Almanac(game: Game, farmers: List<Farmer>) {
  var leaf = Leaf.charts

  if game.fields.all(field => field.seasons.is_empty()) {
    <p class="empty">"Your yields and soils will be charted here after the first harvest."</p>
  } else {
    <div>
      <tabs.Tabs
        id="almanac"
        aria-label="Records"
        items={Leaf.all.filter(it => it != :orders or game.version.has_orders())}
        selected={@leaf}
        on.select={@leaf = value}
      >
        view label(tab) { {tab.title} }
      </tabs.Tabs>
      <tabs.Panel id="almanac">
        match @leaf {
          :charts => <Charts fields={game.fields}/>
          :ledger => <Ledger farm_fields={game.fields}/>
          :orders => <OrderBook
            label={if farmers.size == 1 { "Your orders" } else { "Everyone's orders" }}
            farmers={farmers}
          />
        }
      </tabs.Panel>
    </div>
  }
}

view Charts(fields: List<Field>) {
  live scale = Scale.fitting(fields)

  <ul class="legend" aria-label="Key">
    for kind in card_kinds key kind { <li><CardFace card={kind}/> {words.plural(kind)}</li> }
    <li><b class="danger">"✕"</b> "ruined"</li>
    <li class="muted">"The figures in the soil count its nutrients after each year."</li>
  </ul>
  <div class="charts">
    for index, field in fields key index {
      name = words.field_names[index]
      <figure id="chart-{index}">
        <figcaption>
          <strong>{name}</strong> " " <span>{words.bushels(field.bushels())}</span>
        </figcaption>
        <FieldChart index={index} field={field} scale={@scale}/>
      </figure>
    }
  </div>
}
