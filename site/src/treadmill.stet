// Ants pull free of the hull and climb on deck, and the hull closes up behind them.
import ./ants { Ants }
import ./arms { Arms }
import ./brood
import ./grips { AntId, ant_count }
import ./islets { Islets }
import ./scouts { Scouts }
import ./trail { Trail }

// Nobody leaves a hull that's this small.
const least_hull = 740

// `heart` is the trail to the middle of the raft.
pub fn step(edit ants: Ants, heart: Trail, arms: Arms, scouts: Scouts) {
  if ants.census.hull <= least_hull { return }
  if ants.steps % 9 == 0 { rise_from_inside(edit ants) }
  if ants.steps % 5 == 0 { peel_farthest(edit ants, heart, arms, scouts) }
}

fn rise_from_inside(edit ants: Ants) {
  ant = ants.any_ant()
  around: List<AntId> = ants.colony.grips.of(ant)
  is_inside = around.size >= 5 and around.all(other => ants.colony.grips.of(other).size >= 5)
  if is_inside { pull_free(edit ants, ant) }
}

// An ant climbs on deck if it may, and two on opposite sides of the gap reach across it.
pub fn pull_free(edit ants: Ants, ant: AntId) {
  around: List<AntId> = ants.colony.grips.of(ant)
  if not climb_up(edit ants, ant) { return }

  one = around[0]
  if around.max_by(other => ants.offset(one, other).length()) is some(opposite) {
    ants.colony.link(one, opposite)
  }
}

// Whatever sticks out farthest is worn away from its tip, unless it's an arm that's growing or
// holding a stone.
fn peel_farthest(edit ants: Ants, heart: Trail, arms: Arms, scouts: Scouts) {
  center = ants.hull_center() else return
  var farthest: AntId? = none, distance: F32 = 0
  for ant in 0..ant_count {
    if not ants.is_hull(ant) or not heart.ends_at(ant, ants.colony.grips) { continue }
    if arms.is_growing(ants.bodies[ant].arm) or not can_climb(ants, ant) { continue }
    if scouts.needs(ant, heart) { continue }
    grips = F32(ants.colony.grips.of(ant).size)
    exposure = (ants.bodies[ant].at - center).length() - grips * 0.8 + ants.roll() * 2
    if exposure > distance { (farthest, distance) = (ant, exposure) }
  }

  if farthest is some(ant) { _ = climb_up(edit ants, ant) }
}

// Ants that meet a stone climb on deck, so the raft flows round it and isn't caught there.
pub fn wear_against(edit ants: Ants, islets: Islets, is_needed: fn(AntId) -> Bool) {
  // This leaves room on deck for any ants that are squeezed out.
  if ants.census.riding > ants.census.hull * 4 / 5 { return }

  for ant in 0..ant_count {
    if not ants.is_turn_of(ant, 15) or not ants.is_hull(ant) or is_needed(ant) { continue }
    if islets.touching(ants.bodies[ant].at) is none { continue }
    brood.lift_own(edit ants, ant)
    _ = climb_up(edit ants, ant)
  }
}

// Whether its neighbors have room for it, as well as for all its riders. If it's first going to
// lift one of the young from its back, that goes up in its jaws, and takes no room of its own.
pub fn can_climb(ants: Ants, ant: AntId, lifts_young: Bool = false) -> Bool {
  lifted = Int(lifts_young and ants.colony.young_on(ant) is not none)
  ants.colony.support(ant) > ants.colony.loads[ant] - lifted
}

// An ant leaves the hull for a neighbor's back.
pub fn climb_up(edit ants: Ants, ant: AntId) -> Bool {
  around: List<AntId> = ants.colony.grips.of(ant)
  if not can_climb(ants, ant) or not ants.leave_hull(ant) { return false }

  ants.bodies[ant].arm = none
  around.any(host => ants.become(ant, :riding(host)))
}
