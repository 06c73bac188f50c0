// How the hull moves. Each grip is a spring, so the raft bends in the current, and can tear.
import ./ants { Ants, step_seconds }
import ./grips { AntId, ant_count }

// An ant takes hold of any other that comes within `reach`, and loses it beyond `longest_grip`.
const reach: F32 = 1.32
pub const longest_grip: F32 = 2.6
const legs = 6

// Two ants that are closer than this are in each other's way.
pub const girth: F32 = 0.8

// An ant is squeezed out of the hull if more than this many of it lie within one unit.
const thickest_crowd = 10

// How quickly an ant takes up the speed of the water, for each second.
const drag: F32 = 1.6

pub fn step(edit ants: Ants) {
  for ant in 0..ant_count {
    if needs_room(ants, ant) { make_room(edit ants, ant) }
  }

  for ant in 0..ant_count {
    if not ants.is_hull(ant) { continue }
    if ants.is_turn_of(ant, 6) { renew_grips(edit ants, ant) }

    edit body = ants.bodies[ant]
    body.velocity += (body.water - body.velocity) * (drag * step_seconds)
    body.at += body.velocity * step_seconds
    body.stride += step_seconds * 2
  }

  for _ in 0..2 { pull_on_grips(edit ants) }
}

// Grips keep ants apart as well as together, so only one that can't take a grip has to feel for a
// crowd. Once it has found one, it keeps pushing at every step.
fn needs_room(ants: Ants, ant: AntId) -> Bool {
  if not ants.is_hull(ant) { return false }
  if ants.bodies[ant].is_squeezed { return true }
  ants.is_turn_of(ant, 3) and (ants.colony.grips.is_full(ant) or ants.bodies[ant].daze > 0)
}

// Keeps the hull one ant thick. An ant that's squeezed out is left swimming, and soon climbs
// aboard.
fn make_room(edit ants: Ants, ant: AntId) {
  crowd = ants.hull.near(ants.bodies[ant].at, 1).filter(other => ants.is_hull(other))
  ants.bodies[ant].is_squeezed = crowd.size > legs + 1
  if crowd.size > thickest_crowd and ants.leave_hull(ant) { return }
  for other in crowd {
    if other != ant { push_apart(edit ants, ant, other) }
  }
}

// Ants that bump don't bounce. A stiffer spring would, and would shake a crowded raft into a heap.
fn push_apart(edit ants: Ants, a: AntId, b: AntId) {
  offset = ants.offset(a, b)
  length = offset.length()
  if length >= girth { return }

  way = if length > 0 { offset / length } else { ants.any_direction() }
  closing_speed = max((ants.bodies[a].velocity - ants.bodies[b].velocity).dot(way), 0)
  (shove, kick) = (way * ((girth - length) * 0.4), way * (closing_speed / 2))
  ants.bodies[a].at -= shove
  ants.bodies[a].velocity -= kick
  ants.bodies[b].at += shove
  ants.bodies[b].velocity += kick
}

// Moves each pair of ants part of the way toward being one unit apart.
fn pull_on_grips(edit ants: Ants) {
  for a in 0..ant_count {
    for b in ants.colony.grips.of(a) {
      if b < a { continue }
      offset = ants.bodies[b].at - ants.bodies[a].at
      length = max(offset.length(), 0.01)

      // The pull is limited, so a gap closes slowly and doesn't shake the raft.
      pull = offset * ((length - 1).clamp(-0.15, 0.4) / length * 0.2)
      damping = (ants.bodies[b].velocity - ants.bodies[a].velocity) * 0.06
      kick = pull / step_seconds + damping
      ants.bodies[a].at += pull
      ants.bodies[a].velocity += kick
      ants.bodies[b].at -= pull
      ants.bodies[b].velocity -= kick
    }
  }
}

fn renew_grips(edit ants: Ants, ant: AntId) {
  if ants.colony.grips.of(ant).max_by(other => ants.offset(ant, other).length()) is some(farthest) {
    length = ants.offset(ant, farthest).length()
    has_too_many = ants.colony.grips.of(ant).size > legs and length > reach
    if length > longest_grip or has_too_many { ants.colony.unlink(ant, farthest) }
  }

  take_hold(edit ants, ant)

  // An ant that has lost every grip swims for it, unless others depend on it.
  is_alone = ants.colony.grips.of(ant).is_empty() and ants.census.hull > 1
  if is_alone { _ = ants.leave_hull(ant) }
}

pub fn take_hold(edit ants: Ants, ant: AntId) {
  if ants.bodies[ant].daze > 0 { return }
  for other in ants.hull.near(ants.bodies[ant].at, reach) {
    if ants.bodies[other].daze == 0 { ants.colony.link(ant, other) }
  }
}

// An ant that isn't in the hull becomes part of it where it is.
pub fn join(edit ants: Ants, ant: AntId) {
  if not ants.become(ant, :hull) { return }
  take_hold(edit ants, ant)
  ants.hull.add(ant, ants.bodies[ant].at)
}
