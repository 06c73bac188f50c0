// The riders, who walk from back to back and join the hull at its edge.
import shading { Vec2, direction }
import ./ants { Ants, pace, step_seconds }
import ./grips { AntId, ant_count }
import ./hull
import ./trail { Trail }

const walking_speed: F32 = 4.2

// They run once they can smell land.
const running_speed: F32 = 7

// Walkers are eager to join a hull that's smaller than this.
const roomy_hull = 860

// Walks each rider on. Once it's reached a back, `choose` is given the rider and its host.
pub fn step(edit ants: Ants, way_ashore: Trail, choose: fn(edit Ants, AntId, AntId)) {
  for ant in 0..ant_count {
    :riding(host) = ants.colony.roles[ant] else continue
    speed = if way_ashore.reaches(host) { running_speed } else { walking_speed }
    if walk_to(edit ants, ant, host, speed) { choose(edit ants, ant, host) }
  }
}

// Moves a rider toward the back that bears its weight. It's true once the rider is nearly there.
fn walk_to(edit ants: Ants, ant: AntId, host: AntId, speed: F32) -> Bool {
  // Each has its own place on a back, so that riders don't stand in rows.
  goal = ants.bodies[host].at + direction(F32(ant)) * 0.25
  drift = ants.bodies[host].velocity
  edit body = ants.bodies[ant]
  body.at += drift * step_seconds
  body.velocity = drift
  gap = (goal - body.at).length()
  if gap < 0.4 { return true }

  // If the back is jerked away, its rider is jerked along with it.
  if gap > hull.longest_grip { body.hop_to(goal.mix(body.at, hull.longest_grip / gap)) }

  body.walk_toward(goal, speed * pace(ant))
  false
}

// A wanderer keeps roughly to its heading until it meets the edge, and there joins the hull or
// turns back.
pub fn wander(edit ants: Ants, ant: AntId, host: AntId) {
  veer = direction((ants.roll() - 0.5) * 0.9)
  heading = ants.bodies[ant].heading.rotate(veer)
  ants.bodies[ant].heading = heading
  if step_toward(edit ants, ant, host, heading) { return }

  eagerness = F32(roomy_hull - ants.census.hull) / 400
  if ants.roll() < eagerness and join_edge(edit ants, ant, host, heading) { return }
  ants.bodies[ant].heading = (ants.any_direction() - heading).normalize_or_zero()
}

// Steps to the neighboring back that's most nearly ahead, if there's one with room.
fn step_toward(edit ants: Ants, ant: AntId, host: AntId, heading: Vec2) -> Bool {
  var best: AntId? = none, best_score: F32 = 0.3
  for other in ants.colony.grips.of(host) {
    score = ants.offset(host, other).normalize_or_zero().dot(heading)
    if score > best_score and ants.colony.room(other) > 0 { (best, best_score) = (other, score) }
  }

  best is some(next) and ants.become(ant, :riding(next))
}

// Steps to a back that's nearer to the trail's source, or sideways if those are full.
pub fn follow(edit ants: Ants, ant: AntId, host: AntId, trail: Trail) {
  var best: AntId? = none, best_score: F32 = -0.5
  for other in ants.colony.grips.of(host) {
    if ants.colony.room(other) == 0 { continue }
    straightness = ants.offset(host, other).dot(ants.bodies[ant].facing)
    crowding = F32(ants.colony.loads[other])
    score = F32(trail.steps[host] - trail.steps[other]) + straightness * 0.3 - crowding * 0.2
    if score > best_score { (best, best_score) = (other, score) }
  }

  if best is some(next) { _ = ants.become(ant, :riding(next)) }
}

// A rider steps off the edge and becomes hull, if there's open water ahead.
pub fn join_edge(edit ants: Ants, ant: AntId, host: AntId, heading: Vec2) -> Bool {
  place = ants.bodies[host].at + heading
  if ants.bodies[host].daze > 0 or not ants.hull.near(place, 0.72).is_empty() { return false }

  ants.bodies[ant].hop_to(place)
  ants.bodies[ant].water = ants.bodies[host].water
  hull.join(edit ants, ant)
  ants.colony.link(ant, host)
  true
}
