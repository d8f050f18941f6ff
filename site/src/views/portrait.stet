// A crop's plant in a circle. The caller's sheet gives it a size, and any children are drawn on
// top.
import ../art/plants { PlantArt }
import ../rules/crops { Crop }

pub view Portrait(crop: Crop, is_ringed: Bool = false, children: view(), ...svg) {
  <svg class="portrait" class.ringed={is_ringed} viewBox="-8 -6 56 56" data-tone={crop} ...>
    <PlantArt crop={crop}/>
    children()
  </svg>
}
