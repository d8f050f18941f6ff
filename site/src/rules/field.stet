// A field through the years. Its claims cover the field's whole history, so no code, here or
// anywhere else, can change its deck in a way that a crop didn't print.
import ./crops { Card, Crop }
import ./planting { Packet, Planting }
import ./soil { Soil, is_as_printed }

// A year that's over: the crop as it ended, and the deck that it left behind.
pub data Season { grown: Planting, soil: Soil }

pub fn Season.crop(self) -> Crop { @grown.packet.crop }

pub type Field {
  pub readonly first_soil: Soil,
  pub readonly seasons: List<Season>,
  pub readonly planting: Planting?,
}
  claim every year in 0..@seasons.size {
    earlier = if year == 0 { @first_soil } else { @seasons[year - 1].soil }
    @seasons[year].soil == earlier.after_year_of(@seasons[year].crop())
  }
  claim if @planting is some(growing) {
    is_as_printed(latest_soil(@first_soil, @seasons), growing.packet.crop, :sowing, growing.deck)
  }
  claim if @planting is some(growing) { not growing.is_ruined() }

fn latest_soil(first_soil: Soil, seasons: [Season]) -> Soil { seasons.last()?.soil else first_soil }

pub fn Field.new(first_soil: Soil) -> Field { Field { first_soil, seasons: [], planting: none } }

// The deck as the last crop left it.
pub fn Field.soil(self) -> Soil { latest_soil(@first_soil, @seasons) }

// The deck at the start, and then after each year.
pub fn Field.soils(self) -> List<Soil> {
  claim result.size == @seasons.size + 1 and result[0] == @first_soil
  claim every year, season in @seasons {
    result[year + 1] == result[year].after_year_of(season.crop())
  }

  claim result.last() == @soil()

  [@first_soil] + @seasons.map(season => season.soil)
}

pub fn Field.bushels(self) -> Int { @seasons.sum(season => season.grown.bushels()) }

pub spec fn Field.crops_sown(self) -> Int {
  @seasons.size + if @planting is none { 0 } else { 1 }
}

pub fn Field.sow(edit self, packet: Packet) {
  require @planting is none
  claim is_sowing(old self, packet, self)

  @planting = Planting(packet, @soil())
}

// Draws the card at this position in the pile, and clears the field if that ruins the crop.
pub fn Field.draw(edit self, position: Size) {
  claim old @planting is some(shown) and is_draw(old self, shown.pile[position], self)

  var growing = @planting else panic("nothing is growing")
  growing.draw(position)
  if growing.is_ruined() { @clear(growing) } else { @planting = growing }
}

pub fn Field.harvest(edit self) {
  claim is_harvest(old self, self)

  // The harvest brings in just what was on offer.
  claim if old @planting is some(growing) { @bushels() == old @bushels() + growing.bushels() }

  growing = copy @planting else panic("nothing is growing")
  @clear(growing)
}

fn Field.clear(edit self, grown: Planting) {
  soil = @soil().after_year_of(grown.packet.crop)
  @planting = none
  @seasons.push(Season { grown, soil })
}

// Whether this is the `earlier` field with nothing changed but what has happened since.
pub spec fn Field.continues(self, earlier: Field) -> Bool {
  @first_soil == earlier.first_soil
    and @seasons.size >= earlier.seasons.size
    and every year in 0..earlier.seasons.size { @seasons[year] == earlier.seasons[year] }
}

// The next three say all that one step does to a field. What becomes of its deck and its pile then
// follows from the claims on Field and Planting.

// A bare field gets this packet, with no cards drawn.
pub spec fn is_sowing(earlier: Field, packet: Packet, later: Field) -> Bool {
  sown = crop_still_growing(earlier, later) else return false
  earlier.planting is none and sown.packet == packet and sown.drawn.is_empty()
}

// The crop keeps the cards that it had drawn, and gains this one from its pile. It ends, ruined, if
// the card was one that the risk counted, and otherwise it's still growing.
pub spec fn is_draw(earlier: Field, card: Card, later: Field) -> Bool {
  was = earlier.planting else return false
  is_counted = was.would_ruin(card)
  found = if is_counted {
    crop_just_ended(earlier, later)
  } else {
    crop_still_growing(earlier, later)
  }

  now = found else return false
  was.pile.has(card)
    and now.packet == was.packet
    and now.deck == was.deck
    and now.drawn == was.drawn + [card]
    and now.is_ruined() == is_counted
}

// The crop ends just as it stood.
pub spec fn is_harvest(earlier: Field, later: Field) -> Bool {
  earlier.planting is not none and crop_just_ended(earlier, later) == earlier.planting
}

// The crop in `later`, if no season has ended since `earlier`.
spec fn crop_still_growing(earlier: Field, later: Field) -> Planting? {
  if later.continues(earlier) and later.seasons.size == earlier.seasons.size {
    later.planting
  } else {
    none
  }
}

// The last crop in `later`, if it's bare and just one season has ended since `earlier`.
spec fn crop_just_ended(earlier: Field, later: Field) -> Planting? {
  past = earlier.seasons.size
  if not later.continues(earlier) or later.seasons.size != past + 1 { return none }
  if later.planting is none { later.seasons[past].grown } else { none }
}
