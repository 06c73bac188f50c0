// Ants pull free of the hull and climb on deck, and the hull closes up behind them.
import ./ants { Ants }
import ./grips { AntId, ant_count }
import ./trail { Trail }

// Nobody leaves a hull that's this small.
const least_hull = 740

// `heart` is the trail to the middle of the raft.
pub fn step(edit ants: Ants, heart: Trail) {
  if ants.census.hull <= least_hull { return }
  if ants.steps % 9 == 0 { rise_from_inside(edit ants) }
  if ants.steps % 5 == 0 { peel_farthest(edit ants, heart) }
}

fn rise_from_inside(edit ants: Ants) {
  ant = ants.any_ant()
  around: List<AntId> = ants.colony.grips.of(ant)
  if around.size < 5 or not climb_up(edit ants, ant) { return }

  // Two ants on opposite sides of the gap reach across it.
  one = around[0]
  if around.max_by(other => ants.offset(one, other).length()) is some(opposite) {
    ants.colony.link(one, opposite)
  }
}

// Whatever sticks out farthest is worn away from its tip.
fn peel_farthest(edit ants: Ants, heart: Trail) {
  center = ants.hull_center() else return
  var farthest: AntId? = none, distance: F32 = 0
  for ant in 0..ant_count {
    if not ants.is_hull(ant) or not heart.ends_at(ant, ants.colony.grips) { continue }
    grips = F32(ants.colony.grips.of(ant).size)
    exposure = (ants.bodies[ant].at - center).length() - grips * 0.8 + ants.roll() * 2
    if exposure > distance { (farthest, distance) = (ant, exposure) }
  }

  if farthest is some(ant) { _ = climb_up(edit ants, ant) }
}

// An ant leaves the hull for a neighbor's back, if there's room there for it and all its riders.
pub fn climb_up(edit ants: Ants, ant: AntId) -> Bool {
  around: List<AntId> = ants.colony.grips.of(ant)
  if ants.colony.support(ant) <= ants.colony.loads[ant] or not ants.colony.leave_hull(ant) {
    return false
  }

  around.any(host => ants.colony.become(ant, :riding(host)))
}
