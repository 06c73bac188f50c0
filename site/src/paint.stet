// The dab of paint by which the viewer follows one ant.
import shading { Quad, Rgba, Vec2, smoothstep, white }
import ./anatomy { paint_blue }
import ./ants { Ants }
import ./brood
import ./colony { Role }
import ./grips { AntId, ant_count }
import ./treadmill
import ./water { Moment }

// A press paints an ant that's drawn no farther than this from it.
const brush_reach: F32 = 2

// `role` is the ant's role when the census was taken, so the page never says two things of it.
// `wants_deck` is whether it was painted in the hull, and has yet to leave.
pub type Paint { pub readonly ant: AntId, pub readonly role: Role, wants_deck: Bool }

spec fn gap(ants: Ants, ant: AntId, press: Vec2) -> F32 {
  (ants.bodies[ant].shown_at() - press).length()
}

// Paints the adult that's drawn nearest to a press, if any is near enough.
pub fn Paint.dab(ants: Ants, press: Vec2) -> Paint? {
  claim (result is not none) == any ant: AntId { gap(ants, ant, press) <= 2 }
  claim if result is some(paint) {
    gap(ants, paint.ant, press) <= 2
      and every ant: AntId { not (gap(ants, ant, press) < gap(ants, paint.ant, press)) }
  }

  var nearest: AntId? = none, least = brush_reach
  for ant in 0..ant_count {
    invariant if nearest is some(found) {
      least == gap(ants, found, press) and least <= 2
    } else {
      least == 2
    }

    invariant every other in 0..ant {
      if gap(ants, other, press) <= 2 { nearest is not none and least <= gap(ants, other, press) }
    }

    distance = (ants.bodies[ant].shown_at() - press).length()
    if distance <= least { (nearest, least) = (ant, distance) }
  }

  ant = try nearest
  Paint { ant, role: ants.colony.roles[ant], wants_deck: ants.is_hull(ant) }
}

// This comes straight after the census, before any ant has changed its role.
pub fn Paint.step(edit self, edit ants: Ants) {
  @role = ants.colony.roles[@ant]

  // Paint doesn't excuse it from bearing its riders, so it may have to wait for room.
  if @wants_deck and ants.is_hull(@ant) {
    brood.lift_own(edit ants, @ant)
    treadmill.pull_free(edit ants, @ant)
  }

  @wants_deck = @wants_deck and ants.is_hull(@ant)
}

// ## Shaders

// The ring clears the ant's legs, and stays easy to find when the view draws back.
fn ring_radius(moment: Moment) -> F32 { max(moment.view.size.y / 45, 1.7) }

pub fn ring_quad(at: Vec2, moment: Moment) -> Quad { Quad.square(at, ring_radius(moment) * 1.5) }

// A white line with blue edges shows against ants, water and grass alike. `offset` leads from the
// ant to the pixel, and the color is premultiplied by its alpha.
pub fn ring_at(offset: Vec2, moment: Moment) -> Rgba {
  (width, blur) = (max(moment.view.size.y / 700, moment.pixel * 0.6), moment.pixel * 0.6)
  away = (offset.length() - ring_radius(moment)).abs()
  color = paint_blue.mix(white, smoothstep(blur, -blur, away - width * 0.6))
  color.opaque() * smoothstep(blur, -blur, away - width * 2)
}
