// One field's story: a bar for each year's yield, above the layers of the deck that the year left.
import ../art/cards { tone_of }
import ../art/plants { PlantArt }
import ../rules/calendar { FieldIndex, year_count }
import ../rules/field { Field, Season }
import ../rules/soil { Soil, card_kinds }
import ../words

const yield_floor = 92.0
const yield_height = 72.0
const soil_floor = 232.0
const soil_height = 100.0

// The tops of the two axes. All four charts share them, so that they can be compared.
pub data Scale { bushels: Int, cards: Int }

pub fn Scale.fitting(fields: [Field]) -> Scale {
  yields = fields.flat_map(field => field.seasons.map(season => season.grown.bushels()))
  sizes = fields.flat_map(field => field.soils().map(soil => soil.cards.size))
  Scale { bushels: axis_top(yields), cards: axis_top(sizes) }
}

fn axis_top(values: [Int]) -> Int { max(1, (values.max() else 0).ceil_div(10)) * 10 }

fn Scale.yield_y(self, bushels: Int) -> F64 {
  yield_floor - yield_height * F64(bushels) / F64(@bushels)
}

fn Scale.soil_y(self, cards: Int) -> F64 { soil_floor - soil_height * F64(cards) / F64(@cards) }

// Year 0 is the start.
fn year_x(year: Int) -> Int { 46 + year * 33 }

pub view FieldChart(index: FieldIndex, field: Field, scale: Scale) {
  live soils = field.soils()

  <svg
    viewBox="0 0 460 252"
    role="group"
    aria-label="Yields and soil of {words.field_names[index]}"
  >
    <AxisTitle title="Bushels" y={yield_floor - yield_height / 2.0}/>
    <AxisTitle title="Cards in the soil" y={soil_floor - soil_height / 2.0}/>
    for half in 0..=2 {
      <GridLine value={scale.bushels * half / 2} y={scale.yield_y(scale.bushels * half / 2)}/>
      <GridLine value={scale.cards * half / 2} y={scale.soil_y(scale.cards * half / 2)}/>
    }
    for depth, kind in card_kinds key kind {
      <polygon
        class="layer"
        data-tone={tone_of(kind)}
        points={layer_outline(@soils, depth, scale)}
      />
    }
    for year, soil in @soils key year {
      nudge = if year == 0 { 8 } else if year == field.seasons.size { -8 } else { 0 }
      <text class="nutrients" x={year_x(year) + nudge} y={soil_floor - 4.0}>
        {soil.count(:nutrient)}
      </text>
    }
    for year in 0..=year_count {
      <text x={year_x(year)} y={soil_floor + 15.0}>
        if year == 0 { "Start" } else { {year} }
      </text>
    }
    for at, season in field.seasons key at {
      <Yield id="yield-{index}-{at}" year={at + 1} season={season} scale={scale}/>
    }
  </svg>
}

view AxisTitle(title: Str, y: F64) {
  <text transform="translate(10 {y}) rotate(-90)">{title}</text>
}

view GridLine(value: Int, y: F64) {
  <line x1={year_x(0)} x2="456" y1={y} y2={y}/>
  <text class="tick" x={year_x(0) - 7} y={y + 4.0}>{value}</text>
}

view Yield(id: HtmlName, year: Int, season: Season, scale: Scale) {
  live top = scale.yield_y(season.grown.bushels())
  live description = describe(year, season)

  <g
    id={id}
    class="year"
    transform="translate({year_x(year)} 0)"
    role="img"
    tabindex="0"
    aria-label={@description}
    data-tip={@description}
  >
    <rect class="band" x="-16" y="4" width="32" height={soil_floor + 15.0} rx="4"/>
    <rect
      class="bar"
      data-tone={season.crop()}
      x="-11"
      y={@top}
      width="22"
      height={yield_floor - @top}
      rx="2"
    />
    <text class="yield" class.lost={season.grown.is_ruined()} y={@top - 4.0}>
      if season.grown.is_ruined() { "✕" } else { {season.grown.bushels()} }
    </text>
    <g transform="translate(-13 {yield_floor + 4.0}) scale(0.65)">
      <PlantArt crop={season.crop()}/>
    </g>
  </g>
}

// The outline runs forward along the layer's top, and back along its bottom.
fn layer_outline(soils: [Soil], depth: Size, scale: Scale) -> Text {
  (surface(soils, depth + 1, scale) + surface(soils, depth, scale).reversed()).join(" ")
}

// The points along the top of the lowest few layers.
fn surface(soils: [Soil], layers: Size, scale: Scale) -> List<Text> {
  List.filled_by(soils.size, year => {
    cards = card_kinds[..layers].sum(kind => soils[year].count(kind))
    "{year_x(year)},{scale.soil_y(cards).to_fixed(1)}"
  })
}

fn describe(year: Int, season: Season) -> Text {
  outcome = if season.grown.is_ruined() { "ruined" } else { words.bushels(season.grown.bushels()) }
  "Year {year}, {season.crop().name}: {outcome}. It left {words.makeup(season.soil.cards)}."
}
