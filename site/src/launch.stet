// The raft as it is when the page opens.
import shading { Vec2, sin, vec2 }
import ./ants { Ants, Body }
import ./brood
import ./colony { young_count }
import ./grips { AntId, ant_count }
import ./hull

const hull_size = 820

pub fn raft(seed: Int, center: Vec2) -> Ants {
  var ants = Ants.new(seed, center)

  // The first ants have the young, so the hull is made of the last.
  for k, place in outline(F32(seed % 100)) {
    ant = ant_count - 1 - k
    ants.bodies[ant].at = center + place
    _ = ants.colony.become(ant, :hull)
  }

  ants.begin_step()
  for ant in 0..ant_count {
    hull.take_hold(edit ants, ant)
    if not ants.is_hull(ant) { board(edit ants, ant) }
  }

  ants
}

fn board(edit ants: Ants, ant: AntId) {
  // A nurse starts on one of the middle backs, and lays her young there.
  is_nurse = ant < young_count
  var host: AntId = if is_nurse { ant_count - 1 - ant } else { ants.any_ant() }
  while not ants.colony.become(ant, :riding(host)) { host = ants.any_ant() }

  if is_nurse { _ = brood.lay_on(edit ants, ant, host) }
  (at, heading) = (ants.bodies[host].at, ants.any_direction())
  ants.bodies[ant] = Body { at, facing: heading, heading, rise: 1 }
}

// Places in a honeycomb that fill a lobed shape, from the middle outward.
fn outline(twist: F32) -> List<Vec2> {
  honeycomb = List.filled_by(61 * 61, k => {
    (column, row) = (F32(k % 61 - 30), F32(k / 61 - 30))
    vec2(column + row / 2, row * 0.866)
  })

  from_middle = honeycomb.sorted_by(place => {
    angle = place.y.atan2(place.x) + twist
    place.length() / (1 + 0.1 * sin(3 * angle) + 0.07 * sin(5 * angle + 1))
  })

  from_middle[..hull_size]
}
