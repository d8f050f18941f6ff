// The picture on each card, in a square of 40 units. The silhouettes take the text's color, and
// their details are cut out in the card's own.
import ../rules/crops { Card }

// The name of a card's color in style.css.
pub fn tone_of(card: Card) -> Literal {
  match card {
    :nutrient => "nutrient"
    :weed => "weed"
    :pest(host) => host.name
  }
}

pub view CardArt(card: Card) {
  <g fill="currentColor" data-tone={tone_of(card)}>
    match card {
      :nutrient => <Nutrient/>
      :weed => <Thistle/>
      :pest(:wheat) => <Mouse/>
      :pest(:pumpkins) => <Snail/>
      :pest(:cabbages) => <Moth/>
      :pest(:potatoes) => <Beetle/>
      :pest(:beans) => <Crow/>
      :pest(:clover) => <Rabbit/>
    }
  </g>
}

view Nutrient() {
  <path fill="#fbffe9" d="M20 3C25 11 32 17 32 25A12 12 0 0 1 8 25C8 17 15 11 20 3Z"/>
  <path class="cut" d="M20 17Q21 24 27 25Q21 26 20 33Q19 26 13 25Q19 24 20 17Z"/>
}

view Thistle() {
  <path class="line" d="M20 38V16M20 9V2M17 9L14 3M23 9L26 3"/>
  <circle cx="20" cy="13" r="5"/>
  <path d="M20 35L11 35L13 32L6 30L9 27L4 20L12 23L13 20L16 26L18 25Z"/>
  <path d="M20 35L29 35L27 32L34 30L31 27L36 20L28 23L27 20L24 26L22 25Z"/>
}

view Mouse() {
  <path d="M1 25C5 19 9 16 14 16C22 9 34 14 34 24Q34 29 28 29H10Q4 29 1 25Z"/>
  <circle cx="13" cy="13" r="6"/>
  <circle class="cut" cx="13" cy="13" r="3"/>
  <circle class="cut" cx="8" cy="23" r="1.3"/>
  <path class="line" d="M33 25C41 28 38 35 30 34S20 33 16 36"/>
}

view Snail() {
  <path d="M4 20Q4 16 8 16T12 21V27H32L39 33H11Q4 33 4 26Z"/>
  <circle cx="24" cy="19" r="11"/>
  <path class="cut-line" d="M24 19a2 2 0 0 1 4 0a4.5 4.5 0 0 1-9 0a6.5 6.5 0 0 1 13 0q0 8-9 10"/>
  <path class="line" d="M6 17L3 9M9 17L11 9"/>
}

view Moth() {
  <path d="M18 19C14 9 5 7 1 10C1 18 5 22 10 23C5 27 7 34 11 34S17 29 18 25Z"/>
  <path d="M22 19C26 9 35 7 39 10C39 18 35 22 30 23C35 27 33 34 29 34S23 29 22 25Z"/>
  <path class="line" d="M20 30V14Q19 8 15 5M20 14Q21 8 25 5"/>
  <circle class="cut" cx="9" cy="16" r="2.4"/>
  <circle class="cut" cx="31" cy="16" r="2.4"/>
}

view Beetle() {
  <ellipse cx="20" cy="24" rx="10" ry="12"/>
  <circle cx="20" cy="11" r="5"/>
  <path class="line" d="M12 18L5 14M10 24H3M12 30L6 36M28 18L35 14M30 24H37M28 30L34 36"/>
  <path class="line" d="M18 7L14 3M22 7L26 3"/>
  <path class="cut-line" d="M20 16V34M16 17Q12 24 16 32M24 17Q28 24 24 32"/>
}

view Crow() {
  <path d="M1 12L7 9C9 4 17 4 18 11C26 13 31 20 39 29L27 27C17 31 8 25 8 14Z"/>
  <path class="line" d="M17 27V36H13M22 27V36H19"/>
  <path class="cut-line" d="M15 17Q17 24 27 23"/>
  <circle class="cut" cx="12" cy="10" r="1.3"/>
}

view Rabbit() {
  <path d="M11 23C20 15 33 20 33 30Q33 36 27 36H9Q8 33 12 32Z"/>
  <ellipse cx="11" cy="20" rx="7.5" ry="6"/>
  <path d="M10 16C6 8 8 2 10 2S14 8 13 15C15 8 19 3 21 5S20 14 15 18Z"/>
  <circle cx="35" cy="31" r="3.5"/>
  <circle class="cut" cx="9" cy="19" r="1.3"/>
  <path class="cut-line" d="M26 26Q19 27 21 33"/>
}
