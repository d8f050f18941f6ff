// The picture above a field, in which each card that's drawn shows up.
import ../art/cards { CardArt }
import ../art/landscape { Landscape }
import ../art/plants { PlantArt }
import ../rules/calendar { FieldIndex }
import ../rules/crops { Crop }
import ../rules/field { Field }
import ../rules/planting { Planting }
import ../rules/soil { copies }
import ../session

const bushels_per_sack = 5
const max_sacks = 11

pub view Scene(index: FieldIndex, field: Field) {
  <svg viewBox="0 0 300 150" preserveAspectRatio="xMidYMid slice" aria-hidden="true">
    <Landscape index={index}/>
    if session.game.phase == :planning {
      if session.game.planned_for(index) is some(packet) {
        <Rows crop={packet.crop} nutrients={0}/>
      }
    } else if field.planting is some(planting) {
      <CropInField planting={planting}/>
    } else if field.seasons.last() is some(season) {
      if season.grown.is_ruined() {
        <CropInField planting={season.grown}/>
      } else {
        <Sacks grown={season.grown}/>
      }
    }
  </svg>
}

view CropInField(planting: Planting) {
  <g class.withered={planting.is_ruined()}>
    <Rows crop={planting.packet.crop} nutrients={copies(planting.drawn, :nutrient)}/>
  </g>
  for i in 0..copies(planting.drawn, :weed) {
    <g class="weed" transform="translate({(8 + i * 113) % 270} 114) scale(0.8)">
      <CardArt card={:weed}/>
    </g>
  }
  for i in 0..planting.bites() {
    <g class="pest" transform="translate({170 - i * 100} 108)">
      <CardArt card={:pest(planting.packet.crop)}/>
    </g>
  }
}

view Rows(crop: Crop, nutrients: Int) {
  // Each nutrient adds less than the last, so the plants never outgrow the picture.
  live size = 1.6 - 4.0 / (4.0 + F64(nutrients))

  for i in 0..9 {
    <Plant crop={crop} x={18 + i * 33} y={116} size={@size * 0.7}/>
  }
  for i in 0..7 {
    <Plant crop={crop} x={24 + i * 42} y={139} size={@size}/>
  }
}

view Plant(crop: Crop, x: Int, y: Int, size: F64) {
  <g transform="translate({x} {y})">
    <g class="plant" style.scale="{size}">
      <g transform="translate(-20 -40)"><PlantArt crop={crop}/></g>
    </g>
  </g>
}

view Sacks(grown: Planting) {
  live count = min(grown.bushels().ceil_div(bushels_per_sack), max_sacks)

  for i in 0..@count {
    <g transform="translate({163 - 13 * @count + 26 * i} {134 + i % 2 * 5})">
      <g class="sack" style.animation-delay="{i * 60}ms">
        <path
          d="M-12 0Q-19-18-6-31L-10-38H10L6-31Q19-18 12 0ZM-6-31H6"
          fill="#ecd9ae"
          stroke="#6b4a32"
        />
        <g transform="translate(-11 -25) scale(0.55)"><PlantArt crop={grown.packet.crop}/></g>
      </g>
    </g>
  }
}
