// How the hull moves. Each grip is a spring, so the raft bends in the current, and can tear.
import shading { Vec2 }
import ./ants { Ants, step_seconds }
import ./grips { AntId, ant_count }

// An ant takes hold of any other that comes within `reach`, and loses it beyond `longest_grip`.
const reach: F32 = 1.32
pub const longest_grip: F32 = 2.6
const legs = 6

// How quickly an ant takes up the speed of the water, for each second.
const drag: F32 = 1.6

pub fn step(edit ants: Ants) {
  for ant in 0..ant_count {
    if not ants.is_hull(ant) { continue }
    if ants.is_turn_of(ant, 6) { renew_grips(edit ants, ant) }

    edit body = ants.bodies[ant]
    body.velocity += (body.water - body.velocity) * (drag * step_seconds)
    body.at += body.velocity * step_seconds
    body.stride += step_seconds * 2
  }

  for _ in 0..2 { pull_on_grips(edit ants) }
}

// Moves each pair of ants part of the way toward being one unit apart.
fn pull_on_grips(edit ants: Ants) {
  for a in 0..ant_count {
    for b in ants.colony.grips.of(a) {
      if b < a { continue }
      offset = ants.bodies[b].at - ants.bodies[a].at
      length = max(offset.length(), 0.01)

      // The pull is limited, so a gap closes slowly and doesn't shake the raft.
      pull = offset * ((length - 1).clamp(-0.15, 0.4) / length * 0.2)
      damping = (ants.bodies[b].velocity - ants.bodies[a].velocity) * 0.06
      kick = pull / step_seconds + damping
      ants.bodies[a].at += pull
      ants.bodies[a].velocity += kick
      ants.bodies[b].at -= pull
      ants.bodies[b].velocity -= kick
    }
  }
}

fn renew_grips(edit ants: Ants, ant: AntId) {
  if ants.colony.grips.of(ant).max_by(other => ants.offset(ant, other).length()) is some(farthest) {
    length = ants.offset(ant, farthest).length()
    has_too_many = ants.colony.grips.of(ant).size > legs and length > reach
    if length > longest_grip or has_too_many { ants.colony.unlink(ant, farthest) }
  }

  take_hold(edit ants, ant)

  // An ant that has lost every grip swims for it, unless others depend on it.
  is_alone = ants.colony.grips.of(ant).is_empty() and ants.census.hull > 1
  if is_alone { _ = ants.colony.leave_hull(ant) }
}

pub fn take_hold(edit ants: Ants, ant: AntId) {
  if ants.bodies[ant].daze > 0 { return }
  for other in ants.hull.near(ants.bodies[ant].at, reach) {
    if ants.bodies[other].daze == 0 { ants.colony.link(ant, other) }
  }
}

// An ant that isn't in the hull becomes part of it where it is.
pub fn join(edit ants: Ants, ant: AntId) {
  if not ants.colony.become(ant, :hull) { return }
  take_hold(edit ants, ant)
  ants.hull.add(ant, ants.bodies[ant].at)
}
