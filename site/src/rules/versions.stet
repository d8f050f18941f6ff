// The rules have changed twice, and a game keeps the version that it was started with to its end.
// To find out how a game plays, ask its version one of these questions, and don't compare it.
import json { Json }
import ./orders { Penalty }

pub type Version = before_orders | with_flat_penalty | with_near_misses

// Saves hold these names, so they mustn't change.
pub Version is Json { with_flat_penalty as "with_orders" }

// Every game that's started now gets this one.
pub const todays_version: Version = :with_near_misses

// What its orders' terms say of failing, if it has orders.
pub table Version.penalty(self) -> Penalty? {
  :before_orders     => none
  :with_flat_penalty => :flat
  :with_near_misses  => :per_bushel
}

pub fn Version.has_orders(self) -> Bool { @penalty() is not none }

test "each version is saved and read by the name that it has always had" {
  (version, saved) = each(
    (Version.before_orders, `"before_orders"`),
    (Version.with_flat_penalty, `"with_orders"`),
    (Version.with_near_misses, `"with_near_misses"`),
  )
  expect json.encode(version) == saved and json.decode<Version>(saved) == version
}
