// The raft as it is when the page opens.
import shading { Vec2, sin, vec2 }
import ./ants { Ants }
import ./grips { ant_count }
import ./hull

pub const hull_size = 960

pub fn raft(seed: Int, center: Vec2) -> Ants {
  var ants = Ants.new(seed, center)

  // The first ants have the young, so the hull is made of the last.
  for k, place in outline(F32(seed % 100)) {
    ant = ant_count - 1 - k
    ants.bodies[ant].at = center + place
    _ = ants.colony.become(ant, :hull)
  }

  ants.begin_step()
  for ant in 0..ant_count { hull.take_hold(edit ants, ant) }
  ants
}

// Places in a honeycomb that fill a lobed shape, from the middle outward.
fn outline(twist: F32) -> List<Vec2> {
  honeycomb = List.filled_by(61 * 61, k => {
    (column, row) = (F32(k % 61 - 30), F32(k / 61 - 30))
    vec2(column + row / 2, row * 0.866)
  })

  from_middle = honeycomb.sorted_by(place => {
    angle = place.y.atan2(place.x) + twist
    place.length() / (1 + 0.1 * sin(3 * angle) + 0.07 * sin(5 * angle + 1))
  })

  from_middle[..hull_size]
}
