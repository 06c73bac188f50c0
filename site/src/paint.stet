// The dab of paint by which the viewer follows one ant.
import shading { Vec2 }
import ./ants { Ants }
import ./colony { Role }
import ./grips { AntId, ant_count }

// A press paints an ant that's drawn no farther than this from it.
const brush_reach: F32 = 2

// `role` is the ant's role when the census was taken, so the page never says two things of it.
pub type Paint { pub readonly ant: AntId, pub readonly role: Role }

// Paints the adult that's drawn nearest to a press, if any is near enough.
pub fn Paint.dab(ants: Ants, press: Vec2) -> Paint? {
  var nearest: AntId? = none, least = brush_reach
  for ant in 0..ant_count {
    distance = (ants.bodies[ant].shown_at() - press).length()
    if distance <= least { (nearest, least) = (ant, distance) }
  }

  ant = try nearest
  Paint { ant, role: ants.colony.roles[ant] }
}

// This comes straight after the census, before any ant has changed its role.
pub fn Paint.step(edit self, ants: Ants) { @role = ants.colony.roles[@ant] }
