// A save is only a farm's number and its moves, so it reopens as it was played only while the rules
// make the same of them. These fingerprints were taken from the rules that players have saved with.
//
// If one differs, their games have changed, whether by an edit here or by a new `random` library.
// Don't take it again. Add a version in versions.stet, and keep these rules for the older ones.
import ./calendar { FarmNumber, next_position, offer_for }
import ./crops { Card }
import ./game { Game, Move }
import ./neighbors { Neighbor }
import ./planting { Packet }
import ./versions { Version }

// Each step can be undone, so a change to any one number always changes the fingerprint.
type Fingerprint { value: u32 = 1 }

fn Fingerprint.add(edit self, number: Int) {
  mixed = (@value ^ u32.wrap(number)) *% 0x9e37_79b1
  @value = mixed ^ (mixed >> 15)
}

fn Fingerprint.add_name(edit self, name: Str) {
  for byte in name.bytes { @add(byte) }
}

fn Fingerprint.add_packet(edit self, packet: Packet) {
  @add_name(packet.crop.name)
  @add(if packet.is_favored { 1 } else { 0 })
}

fn Fingerprint.add_cards(edit self, cards: [Card]) {
  @add(cards.size)
  for card in cards {
    match card {
      :nutrient => @add(0)
      :weed => @add(1)
      :pest(crop) => @add_name(crop.name)
    }
  }
}

const offers_by_year: List<u32> = [
  0xcb2a_ae0a, 0x0085_b722, 0xcd40_9824, 0xd390_b5aa, 0xdcc8_fb18, 0xec50_c3fa, 0x3f89_4b4b,
  0x259e_5520, 0x8f0a_c84b, 0xb774_5559, 0xbb57_6d44, 0xfbf2_e264,
]

fn offers_in(year: Int) -> u32 {
  var found = Fingerprint {}
  for farm in 1..=99_999 {
    for packet in offer_for(farm, year).packets { found.add_packet(packet) }
  }

  found.value
}

test "every farm offers the packets that it always has, in the same order, in every year" {
  set_time_limit(2m)
  expect List.filled_by(12, year => offers_in(year)) == offers_by_year
}

const draws_by_year: List<u32> = [
  0x060e_8946, 0x5acc_6515, 0x3247_1174, 0x3bbc_c241, 0xf073_0a46, 0x308e_e37e, 0xce2c_bd7d,
  0xfefb_6647, 0x6091_0cd5, 0x53d1_8640, 0x3096_95bc, 0x84ed_1017,
]

// Twelve years of clover make the largest pile, which has 70 cards.
fn draws_in(year: Int) -> u32 {
  var found = Fingerprint {}
  for farm in 1..=99_999 {
    for field in 0..4 {
      for pile_size in 1..=70 { found.add(next_position(farm, year, field, pile_size)) }
    }
  }

  found.value
}

test "every farm draws as it always has, in every year and field, from a pile of any size" {
  set_time_limit(5m)
  year = each(0..12)
  expect draws_in(year) == draws_by_year[year]
}

// Twelve years of every kind of move, including some that aren't allowed. They depend on nothing
// but the farm's number, so they're the same save whatever becomes of the rules.
fn moves_for(farm: FarmNumber) -> List<Move> {
  var moves = List<Move>(), dice = Fingerprint {}
  dice.add(farm)
  for _ in 0..12 {
    first = roll(edit dice, 5)
    for field in 0..4 { moves.push(:place((first + field) % 5, field)) }
    emptied = roll(edit dice, 4)
    moves.extend([:take_back(emptied), :sow, :place((first + 4) % 5, emptied)])
    moved = roll(edit dice, 5)
    moves.extend([:place(moved, roll(edit dice, 4)), :sow])
    for _ in 0..24 { moves.push(:draw(roll(edit dice, 4))) }
    moves.extend([:harvest(0), :harvest(1), :harvest(2), :end_year, :harvest(3), :end_year])
  }

  moves
}

fn roll(edit dice: Fingerprint, sides: Int) -> Int {
  dice.add(sides)
  Int(dice.value) % sides
}

test "a thousand whole games replay with the crops, cards and bushels that they had" {
  set_time_limit(2m)
  version = Version.all[each(0..Version.all.size)]
  var found = Fingerprint {}, harvested = Set<Packet>(), ruined = Set<Packet>()
  for farm in 1..=1000 {
    // Taking every order that there is changes none of it.
    moves = moves_for(farm).flat_map(move => [move, :take_order])
    game =
      Game.replay(farm, if version == :before_orders { moves_for(farm) } else { moves }, version)
    expect game.phase == :over
    found.add(game.bushels())
    for season in game.fields.flat_map(field => field.seasons) {
      found.add_packet(season.grown.packet)
      found.add_cards(season.grown.drawn)
      found.add(season.grown.bushels())
      found.add_cards(season.soil.cards)
      if season.grown.bushels() > 0 { harvested.add(season.grown.packet) }
      if season.grown.is_ruined() { ruined.add(season.grown.packet) }
    }
  }

  expect found.value == 0xbf68_ae95

  // Each of the six crops was both harvested and ruined, in a good year and in a plain one.
  expect (harvested.size, ruined.size) == (12, 12)
}

// The neighbors aren't saved either, so an old game's ranking depends on how they play now.
// This covers which orders they take, if there are any, and what they sow and draw.
fn farming_of(neighbor: Neighbor, version: Version) -> u32 {
  var found = Fingerprint {}
  for farm in 1..=200 {
    game = neighbor.play(farm, version)
    for order in game.market.orders {
      found.add(if order.status == :passed { 0 } else { 1 })
    }

    for season in game.fields.flat_map(field => field.seasons) {
      found.add_packet(season.grown.packet)
      found.add_cards(season.grown.drawn)
    }
  }

  found.value
}

test "on two hundred farms without orders, the neighbors sow and draw as they always have" {
  set_time_limit(2m)
  expect Neighbor.all.map(neighbor => farming_of(neighbor, :before_orders))
    == [0x2a0b_e324, 0x4e9e_914a, 0xec38_80d6]
}

test "on two hundred farms with orders, the neighbors take, sow and draw as they always have" {
  set_time_limit(2m)
  version = each(Version.with_flat_penalty, Version.with_near_misses)
  expect Neighbor.all.map(neighbor => farming_of(neighbor, version))
    == [0x7216_d5fc, 0x0385_7315, 0x7e9c_0be3]
}
