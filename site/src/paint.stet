// The dab of paint by which the viewer follows one ant.
import shading { Vec2 }
import ./ants { Ants }
import ./grips { AntId, ant_count }

// A press paints an ant that's drawn no farther than this from it.
const brush_reach: F32 = 2

pub type Paint { pub readonly ant: AntId }

// Paints the adult that's drawn nearest to a press, if any is near enough.
pub fn Paint.dab(ants: Ants, press: Vec2) -> Paint? {
  var nearest: AntId? = none, least = brush_reach
  for ant in 0..ant_count {
    distance = (ants.bodies[ant].shown_at() - press).length()
    if distance <= least { (nearest, least) = (ant, distance) }
  }

  Paint { ant: try nearest }
}
