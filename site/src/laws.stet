// What any change to the colony has to respect, in the words of SPEC.md. These compare the records
// before and after it, and use none of the colony's own helpers, so a slip in one can't hide here.
import ./colony { Colony, Cradle, YoungId }
import ./grips { AntId }

pub spec fn riders_on(colony: Colony, ant: AntId) -> Int {
  colony.roles.count(role => role == :riding(ant))
    + colony.young.count(cradle => cradle == :on_deck(ant))
}

// The room that's left on the ants that it holds, at two riders to a back.
pub spec fn support_for(colony: Colony, ant: AntId) -> Int {
  colony.grips.of(ant).sum(other => 2 - riders_on(colony, other))
}

// Young can't step aside, so an ant that has one on its back stays.
pub spec fn may_leave_hull(colony: Colony, ant: AntId) -> Bool {
  colony.roles[ant] == :hull
    and support_for(colony, ant) >= riders_on(colony, ant)
    and not colony.young.has(:on_deck(ant))
}

spec fn has_left_hull(before: Colony, after: Colony, ant: AntId) -> Bool {
  before.roles[ant] == :hull and after.roles[ant] != :hull
}

// An ant leaves the hull only if the remaining local support is enough for its riders.
pub spec fn leaves_with_support(before: Colony, after: Colony) -> Bool {
  every ant: AntId {
    if has_left_hull(before, after, ant) { support_for(before, ant) >= riders_on(before, ant) }
  }
}

// Whoever was riding on an ant that has left is now on one that it held.
pub spec fn keeps_riders_aboard(before: Colony, after: Colony) -> Bool {
  every rider: AntId {
    if before.roles[rider] is :riding(host) and has_left_hull(before, after, host) {
      after.roles[rider] is :riding(next) and before.grips.holds(host, next)
    }
  }
}

// An adult is at its own back and the one that it's riding, or on the ground if it's ashore.
pub spec fn is_at(colony: Colony, adult: AntId, place: Cradle) -> Bool {
  place == :on_deck(adult)
    or (colony.roles[adult] is :riding(host) and place == :on_deck(host))
    or (colony.roles[adult] == :ashore and place is :on_land(_))
}

// One of the young only moves into or out of the jaws of an adult that's there.
pub spec fn moves_young_by_hand(before: Colony, after: Colony) -> Bool {
  every young: YoungId {
    (from, to) = (before.young[young], after.young[young])
    from == to
      or (to is :carried(lifter) and is_at(before, lifter, from))
      or (from is :carried(bearer) and is_at(before, bearer, to))
  }
}
