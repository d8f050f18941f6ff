// The game that's being played. It's saved as the farm's number and the moves so far, and is always
// rebuilt by playing them, so even a save that's been edited gives a game that kept the rules.
import json { Json }
import storage
import widgets/toasts
import ./rules/calendar { FarmNumber, FieldIndex, PacketIndex }
import ./rules/game { Game, Move }

data Saved { farm: FarmNumber, moves: List<Move> = [] }
Saved is Json

var first_farm = random_farm()
live saved = storage.slot("farm", Saved { farm: @first_farm }, on.outside_change: @held = none)

// The packet that has been picked up, and is waiting for a field.
pub var held: PacketIndex? = none

pub live game = Game.replay(@saved.value.farm, @saved.value.moves)
pub live held_packet = @held.map(index => @game.offer().packets[index])

fn random_farm() -> FarmNumber { 1 + Random.below(calendar.max_farm_number) }

pub fn play(move: Move) {
  if not @game.allows(move) { return }
  @held = none
  @saved.change(saved => saved.moves.push(move))
}

pub fn toggle_held(packet: PacketIndex) {
  @held = if @held == packet { none } else { packet }
}

// Plants the packet that's held, or else takes back the one that's in the field.
pub fn choose_field(field: FieldIndex) {
  if @held is some(packet) {
    play(:place(packet, field))
  } else if @game.plan.packet_in(field) is not none {
    play(:take_back(field))
  } else {
    toasts.show("Pick a seed packet first, and then its field.")
  }
}
