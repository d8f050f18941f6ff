// A full-grown plant of each crop, standing on the bottom of a square of 40 units.
import ../rules/crops { Crop }

pub view PlantArt(crop: Crop) {
  <g stroke-linecap="round" stroke-linejoin="round">
    match crop {
      :wheat => <Wheat/>
      :pumpkins => <Pumpkin/>
      :cabbages => <Cabbage/>
      :potatoes => <Potatoes/>
      :beans => <Beans/>
      :clover => <Clover/>
    }
  </g>
}

view Wheat() {
  for lean in [-19, 19, 0] {
    <g transform="rotate({lean} 20 39)" fill="#f7d566" stroke="#9a6b14" stroke-width="0.6">
      <path d="M20 39V16" stroke="#c2922a" stroke-width="1.4"/>
      <path d="M20 10Q17 6 20 1Q23 6 20 10Z"/>
      for y in [13, 17, 21] { <path d="M20 {y}q-5-1-4-6q4 1 4 6q0-5 4-6q1 5-4 6z"/> }
    </g>
  }
}

view Pumpkin() {
  <path
    d="M21 15C24 6 34 6 37 12C33 19 25 18 21 15Z"
    fill="#4f9140"
    stroke="#2f5f27"
    stroke-width="0.7"
  />
  <path d="M20 19Q21 13 17 10" fill="none" stroke="#4d5f27" stroke-width="3"/>
  <g fill="#ee7d1f" stroke="#a84a0c" stroke-width="0.8">
    <ellipse cx="20" cy="28" rx="16" ry="11"/>
    <ellipse cx="20" cy="28" rx="10.5" ry="11" fill="#f68f2c"/>
    <ellipse cx="20" cy="28" rx="4.5" ry="11" fill="#fba13f"/>
  </g>
}

view Cabbage() {
  <g stroke="#25604c" stroke-width="0.8">
    <path d="M20 38C2 36 2 14 12 14Q20 6 28 14C38 14 38 36 20 38Z" fill="#3f8f72"/>
    <circle cx="20" cy="25" r="10.5" fill="#d3eebb"/>
    <path d="M14 17Q25 20 24 34M27 17Q22 19 20 21" fill="none" stroke="#7fb583"/>
    <path d="M21 39C8 41 1 33 1 23C11 21 20 28 21 39Z" fill="#62b08a"/>
    <path d="M19 39C32 41 39 33 39 23C29 21 20 28 19 39Z" fill="#79c29a"/>
    <path d="M17 36L7 27M23 36L33 27" stroke="#d3eebb"/>
  </g>
}

view Potatoes() {
  for lean in [-48, 48, 0] {
    <g transform="rotate({lean} 20 28)" fill="#559a45" stroke="#2b5a25" stroke-width="0.7">
      <path d="M20 28V14" stroke-width="1.3"/>
      <path d="M20 16q-6-5 0-11q6 6 0 11zM20 21q-7 0-7-6q6 0 7 6q1-6 7-6q0 6-7 6z"/>
    </g>
  }
  <circle cx="20" cy="6" r="2" fill="#f7d566" stroke="#f7f0ff" stroke-width="2.2"/>
  <g fill="#e2b97f" stroke="#86592a" stroke-width="0.8">
    <ellipse cx="12" cy="34" rx="8" ry="5.5"/>
    <ellipse cx="27" cy="33" rx="9" ry="6.5"/>
    <path d="M8 33h0.6M13 36h0.6M24 31h0.6M31 32h0.6M27 36h0.6" stroke-width="1.2"/>
  </g>
}

view Beans() {
  <path d="M20 40V1" stroke="#a37a45" stroke-width="1.8"/>
  <path d="M18 40Q27 34 20 28T20 16T20 4" fill="none" stroke="#3c7a30" stroke-width="1.4"/>
  <g stroke="#2b5a25" stroke-width="0.7">
    <path d="M19 12Q8 15 6 5Q16 2 19 12ZM21 33Q25 24 35 29Q30 38 21 33Z" fill="#559a45"/>
    <path d="M22 9Q34 11 32 26Q25 20 22 9ZM18 18Q6 21 8 36Q15 30 18 18Z" fill="#b5dd6c"/>
  </g>
  <path d="M26 5h0.1M29 7h0.1M12 18h0.1" stroke="#e2402f" stroke-width="3.6"/>
}

view Clover() {
  <path
    d="M20 40Q18 30 10 27M20 40V12M20 40Q23 32 30 29"
    fill="none"
    stroke="#3c7a30"
    stroke-width="1.3"
  />
  for (x, y) in [(10, 26), (30, 28)] key x {
    for turn in [0, 120, 240] {
      <path
        transform="translate({x} {y}) rotate({turn})"
        d="M0 0C-8-5-4-11 0-8C4-11 8-5 0 0Z"
        fill="#5cab4d"
        stroke="#2b5a25"
        stroke-width="0.7"
      />
    }
  }
  <circle cx="20" cy="11" r="6.5" fill="#e0609a" stroke="#9c2f63" stroke-width="0.7"/>
  <path d="M20 6.5v2M16.5 9l1 2M23.5 9l-1 2M20 12v2.5" stroke="#ffd9e8" stroke-width="1.3"/>
}
