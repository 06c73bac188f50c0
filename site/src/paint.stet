// The dab of paint by which the viewer follows one ant.
import shading { Vec2 }
import ./ants { Ants }
import ./brood
import ./colony { Role }
import ./grips { AntId, ant_count }
import ./treadmill

// A press paints an ant that's drawn no farther than this from it.
const brush_reach: F32 = 2

// `role` is the ant's role when the census was taken, so the page never says two things of it.
// `wants_deck` is whether it was painted in the hull, and has yet to leave.
pub type Paint { pub readonly ant: AntId, pub readonly role: Role, wants_deck: Bool }

// Paints the adult that's drawn nearest to a press, if any is near enough.
pub fn Paint.dab(ants: Ants, press: Vec2) -> Paint? {
  var nearest: AntId? = none, least = brush_reach
  for ant in 0..ant_count {
    distance = (ants.bodies[ant].shown_at() - press).length()
    if distance <= least { (nearest, least) = (ant, distance) }
  }

  ant = try nearest
  Paint { ant, role: ants.colony.roles[ant], wants_deck: ants.is_hull(ant) }
}

// This comes straight after the census, before any ant has changed its role.
pub fn Paint.step(edit self, edit ants: Ants) {
  @role = ants.colony.roles[@ant]

  // Paint doesn't excuse it from bearing its riders, so it may have to wait for room.
  if @wants_deck and ants.is_hull(@ant) {
    brood.lift_own(edit ants, @ant)
    treadmill.pull_free(edit ants, @ant)
  }

  @wants_deck = @wants_deck and ants.is_hull(@ant)
}
