// After a crop is bitten, its field takes no draw until the new risk can be read.
import json { Json }
import ./calendar { FieldIndex, field_count }
import ./game { Game, Move }

const pause_length = 700ms

// When a crop was last bitten in each field.
pub type Pauses { bitten_at: [Moment?; field_count] }

pub Pauses is Json

pub fn Pauses.new() -> Pauses { Pauses { bitten_at: [none; field_count] } }

// The pauses once some moves have turned `earlier` into `later`.
pub fn Pauses.after_moves(self, earlier: Game, later: Game, now: Moment) -> Pauses {
  claim every index in 0..field_count {
    spec is_bitten = bites(later, index) > bites(earlier, index)
    result.bitten_at[index] == if is_bitten { some(now) } else { @bitten_at[index] }
  }

  var next = self
  for index in 0..field_count {
    if bites(later, index) > bites(earlier, index) { next.bitten_at[index] = now }
  }

  next
}

// The bites on a field's latest crop, even one that they've just ruined.
fn bites(game: Game, index: FieldIndex) -> Int {
  field = game.fields[index]
  field.planting?.bites() else field.seasons.last()?.grown.bites() else 0
}

// How much longer this move has to wait, or none if it needn't.
pub fn Pauses.time_left(self, move: Move, now: Moment) -> Duration? {
  claim move is :draw(_) or result is none

  :draw(index) = move else return none
  age = now - try @bitten_at[index]

  // A clock that's set back puts the bite in the future, which mustn't hold the field until then.
  if age.abs() < pause_length { pause_length - age } else { none }
}

test "a pause lasts 0.7 seconds, and a bite that's dated far ahead holds nothing up" {
  bite = Moment.from_seconds(1_800_000_000)
  pauses = Pauses { bitten_at: [none, bite, none, none] }
  left = [-1h, -50ms, 0s, 699ms, 700ms].map(age => pauses.time_left(:draw(1), bite + age))
  expect left == [none, some(750ms), some(700ms), some(1ms), none]
}
