// The young, and the riders who nurse them. They're kept in a heap in the middle of the raft.
import shading { Vec2, vec2 }
import ./ants { Ants }
import ./colony { YoungId }
import ./deck
import ./grips { AntId }
import ./trail { Trail }

// The nursery reaches this many grips from the middle.
const nursery_steps = 5

// One of the young is never passed farther than this between jaws and a back.
const longest_lift: F32 = 1.7

// The young have no bodies to move. Their places come from the colony's record of them.
pub fn place_of(ants: Ants, young: YoungId) -> Vec2 {
  match ants.colony.young[young] {
    :carried(ant) => jaws_of(ants, ant)
    :on_deck(ant) => ants.bodies[ant].shown_at()
    :on_land(spot) => vec2(F32(spot.x), F32(spot.y)) / 100
  }
}

fn jaws_of(ants: Ants, ant: AntId) -> Vec2 {
  ants.bodies[ant].shown_at() + ants.bodies[ant].facing * 0.95
}

// An ant that has just hopped is still drawn some way from the back that it has reached.
fn can_touch(ants: Ants, ant: AntId, place: Vec2) -> Bool {
  (place - jaws_of(ants, ant)).length() < longest_lift
}

pub fn lift(edit ants: Ants, ant: AntId, young: YoungId) -> Bool {
  can_touch(ants, ant, place_of(ants, young)) and ants.colony.pick_up(ant, young)
}

// An ant of the hull has to lift the young from its own back before it can leave.
pub fn lift_own(edit ants: Ants, ant: AntId) {
  if ants.colony.young_on(ant) is some(young) { _ = ants.colony.pick_up(ant, young) }
}

// Has a rider carry its young a step toward the nursery, or lift one that has strayed. It's false
// if the rider is free to do something else.
pub fn nurse(edit ants: Ants, ant: AntId, host: AntId, heart: Trail) -> Bool {
  if ants.colony.carried_by(ant) is none {
    young = ants.colony.young_on(host) else return false
    urge: F32 = if heart.steps[host] > nursery_steps { 0.6 } else { 0.012 }
    return ants.is_idle(ant) and ants.roll() < urge and lift(edit ants, ant, young)
  }

  is_home = heart.steps[host] <= 2 + ants.rng.below(nursery_steps - 1)
  if is_home and ants.roll() < 0.3 and lay_on(edit ants, ant, host) { return true }
  if heart.steps[host] < nursery_steps or not heart.reaches(host) { return false }

  deck.follow(edit ants, ant, host, heart)
  true
}

// A back is given only one, so that its owner can always lift it off alone.
pub fn lay_on(edit ants: Ants, ant: AntId, host: AntId) -> Bool {
  is_free = ants.colony.young_on(host) is none and ants.colony.carried_by(host) is none
  is_free
    and can_touch(ants, ant, ants.bodies[host].shown_at())
    and ants.colony.put_down(ant, :on_deck(host))
}
