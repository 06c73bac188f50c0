// What an ant does on a stone. It counts as ashore there, but never stays.
import shading { Vec2, direction, sin }
import ./ants { Ants, pace }
import ./grips { AntId }
import ./hull
import ./islets { Islet, Islets }

const running_speed: F32 = 7
const scouting_speed: F32 = 4.5

// A scout walks to `spot`, and looks about there before it chooses another.
pub type Errand = scouting(spot: Vec2) | leaving(way: Vec2)

// An ant that finds itself on a stone takes the shortest way off.
pub fn stranded_at(place: Vec2, islets: Islets) -> Errand? {
  :leaving((try islets.under(place)).outward(place))
}

// Does one step of an errand, and returns what's left of it.
pub fn carry_on(edit ants: Ants, ant: AntId, errand: Errand, islets: Islets) -> Errand {
  islet = islets.under(ants.bodies[ant].at) else {
    step_off(edit ants, ant)
    return errand
  }

  if ants.bodies[ant].daze > 0 { ants.bodies[ant].tumble() }
  match errand {
    :scouting(spot) => scout(edit ants, ant, spot, islet)
    :leaving(way) => {
      edit body = ants.bodies[ant]
      body.walk_toward(body.at + way, running_speed * pace(ant))
      errand
    }
  }
}

fn scout(edit ants: Ants, ant: AntId, spot: Vec2, islet: Islet) -> Errand {
  glance = direction(sin(F32(ants.steps) * 0.1 + F32(ant)) * 2 + F32(ant))
  edit body = ants.bodies[ant]
  if (spot - body.at).length() > 0.3 {
    body.walk_toward(spot, scouting_speed * pace(ant))
    return :scouting(spot)
  }

  body.turn_toward(glance, 5)
  if ants.roll() < 0.025 { look_over(edit ants, islet) } else { :scouting(spot) }
}

// Chooses somewhere on a stone to look from.
pub fn look_over(edit ants: Ants, islet: Islet) -> Errand {
  way = ants.any_direction()
  :scouting(islet.at + way * (ants.roll().sqrt() * islet.radius * 0.8))
}

// It steps on to the raft if that's at hand, or adds to the hull if the deck is full. Otherwise it
// swims.
fn step_off(edit ants: Ants, ant: AntId) {
  backs = ants.hull.near(ants.bodies[ant].at, 2)
  if backs.is_empty() or ants.bodies[ant].daze > 0 {
    _ = ants.become(ant, :swimming)
  } else if not backs.any(host => ants.become(ant, :riding(host))) {
    hull.join(edit ants, ant)
  }
}
