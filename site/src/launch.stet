// The raft as it is when the page opens.
import shading { Vec2, sin, smoothstep, vec2 }
import ./ants { Ants, Body }
import ./brood
import ./colony { young_count }
import ./grips { AntId, ant_count }
import ./hull

const hull_size = 820

pub fn raft(seed: Int, center: Vec2) -> Ants {
  var ants = Ants.new(seed, center)

  // The first ants have the young, so the hull is made of the last.
  for k, place in outline() {
    ant = ant_count - 1 - k
    ants.bodies[ant].at = center + place
    _ = ants.colony.become(ant, :hull)
  }

  ants.begin_step()
  for ant in 0..ant_count {
    hull.take_hold(edit ants, ant)
    if not ants.is_hull(ant) { board(edit ants, ant) }
  }

  ants
}

fn board(edit ants: Ants, ant: AntId) {
  // A nurse starts on one of the middle backs, and lays her young there.
  is_nurse = ant < young_count
  var host: AntId = if is_nurse { ant_count - 1 - ant } else { ants.any_ant() }
  while not ants.colony.become(ant, :riding(host)) { host = ants.any_ant() }

  (at, heading) = (ants.bodies[host].at, ants.any_direction())
  ants.bodies[ant] = Body { at, facing: heading, heading, rise: 1 }
  if is_nurse { _ = brood.lay_on(edit ants, ant, host) }
}

// Places in a honeycomb that fill the raft's first shape, from the middle outward.
fn outline() -> List<Vec2> {
  honeycomb = List.filled_by(81 * 81, k => {
    (column, row) = (F32(k % 81 - 40), F32(k / 81 - 40))
    vec2(column + row / 2, row * 0.866)
  })

  honeycomb.sorted_by(remoteness)[..hull_size]
}

// The raft takes the places where this is least. It's much less along three curving arms.
fn remoteness(place: Vec2) -> F32 {
  (distance, angle) = (place.length(), place.y.atan2(place.x))
  lobes = 1 + 0.06 * sin(2 * angle + 1) + 0.05 * sin(5 * angle)
  off_arm = sin((angle + 0.9 + sin(distance * 0.2) * 0.12) * 1.5).abs() * distance / 1.5
  arm = smoothstep(2.6, 0.7, off_arm) * smoothstep(6, 12, distance) * (0.78 + 0.2 * sin(angle + 3))
  distance / (lobes + arm)
}
