// The game that's being played. It's saved as the farm's number and the moves so far, and is always
// rebuilt by playing them, so even a save that's been edited gives a game that kept the rules.
import json { Json }
import storage
import widgets/dialog
import widgets/toasts
import ./rules/calendar { FarmNumber, FieldIndex, PacketIndex, field_count }
import ./rules/game { Game, Move }
import ./rules/pauses { Pauses }
import ./rules/versions { Version, todays_version }

// The pauses take no part in a replay. They're saved to hold in other tabs, and after a reload.
data Saved {
  farm: FarmNumber,
  version: Version = :before_orders,  // The first saves had no version.
  moves: List<Move> = [],
  pauses: Pauses = Pauses(),
}

Saved is Json

fn new_game(farm: FarmNumber) -> Saved { Saved { farm, version: todays_version } }

var first_farm = random_farm()
live saved = storage.slot("farm", new_game(@first_farm), on.outside_change: interrupt())

// The packet that has been picked up, and is waiting for a field.
pub var held: PacketIndex? = none

// The fields whose Draw is waiting out a pause.
pub var is_paused = [false; field_count]

pub live game = Game.replay(@saved.value.farm, @saved.value.moves, @saved.value.version)
pub live held_packet = @held.map(index => @game.offer().packets[index])

pub live can_advance =
  @game.allows(:sow) or @game.allows(:end_year) or not @game.safe_draws().is_empty()

task warn_of_unreadable_save {
  run while @saved.is_unreadable

  toasts.show("Your saved game couldn't be read, so this is a new farm.", kind: :warning)
}

task show_pauses {
  restart on @saved.value.pauses

  loop {
    now = Clock.now()
    waits = List.filled_by(field_count, index => @saved.value.pauses.time_left(:draw(index), now))
    for index, wait in waits { @is_paused[index] = wait is not none }
    shortest = waits.filter_map(wait => wait).min() else return
    await sleep(shortest)
  }
}

pub fn random_farm() -> FarmNumber { 1 + Random.below(calendar.max_farm_number) }

pub fn play(move: Move) {
  if @game.allows(move) { play_together([move]) }
}

// Makes all of these moves and saves the pauses that they leave, or does nothing.
fn play_together(moves: [Move]) {
  @held = none
  (shown, now) = (@saved.value, Clock.now())
  if moves.any(move => shown.pauses.time_left(move, now) is not none) { return }
  var later = copy @game
  for move in moves { later.play(move) }
  pauses = shown.pauses.after_moves(@game, later, now)
  _ = save_over(shown, Saved { ..shown, moves: shown.moves + moves, pauses })
}

// If another tab has saved since `shown`, the player chose by risks or a farm that are out of date.
// Then this only catches up, and returns false.
fn save_over(shown: Saved, next: Saved) -> Bool {
  @saved.change(saved => {
    if saved != shown { return false }
    saved = copy next
    true
  })
}

// Stops whatever was under way in a game that's about to be replaced.
fn interrupt() {
  @held = none
  draw_safe_cards.stop()
}

pub action start_farm(farm: FarmNumber) {
  skip if running

  interrupt()

  // A yes is only for the game that was asked about, so a newer one gets a question of its own.
  loop {
    shown = @saved.value
    if @game.is_begun() and not await agrees_to_leave() { return }
    if save_over(shown, new_game(farm)) { return }
  }
}

fn agrees_to_leave() -> Bool {
  detail = if @game.phase == :over {
    "Your results and charts will be lost."
  } else {
    "You're in year {@game.year + 1}, and this game will be lost."
  }

  await dialog.confirm(
    "Leave this farm?",
    detail: detail,
    accept: "Leave",
    decline: "Stay",
    is_destructive: true,
  )
}

// The results' own buttons need no question, since the player is looking at what will go.
pub fn play_again(farm: FarmNumber) {
  if @game.phase == :over { _ = save_over(@saved.value, new_game(farm)) }
}

pub fn hold(packet: PacketIndex?) { @held = packet }

pub fn toggle_held(packet: PacketIndex) {
  @held = if @held == packet { none } else { packet }
}

// Plants the packet that's held, or else takes back the one that's in the field.
pub fn choose_field(field: FieldIndex) {
  if @held is some(packet) {
    play(:place(packet, field))
  } else if @game.plan.packet_in(field) is not none {
    play(:take_back(field))
  } else {
    toasts.show("Pick a seed packet first, and then its field.")
  }
}

// Takes this spring's new order, or gives it back if it's taken.
pub fn toggle_order() {
  play(if @game.allows(:take_order) { :take_order } else { :give_back_order })
}

// Takes the main step of the season.
pub fn advance() {
  match @game.phase {
    :planning => play(:sow)
    :growing => draw_safe_cards()
    :gathered => play(:end_year)
    :over => {}
  }
}

// Draws in every field until there's a risk to weigh, slowly enough to watch.
action draw_safe_cards() {
  skip if running

  while not @game.safe_draws().is_empty() {
    play_together(@game.safe_draws())
    await sleep(280ms)
  }
}
