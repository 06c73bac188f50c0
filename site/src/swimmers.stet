// Ants that have fallen in. They paddle for home, and cling to the first hull that they touch.
import shading { Vec2 }
import ./ants { Ants, pace, step_seconds }
import ./grips { AntId, ant_count }
import ./hull
import ./islets { Islets }

const swimming_speed: F32 = 3.4

pub fn step(edit ants: Ants, goal: Vec2, islets: Islets) {
  home = islets.touching(goal)?.rim(goal) else goal
  for ant in 0..ant_count {
    if ants.colony.roles[ant] is not :swimming { continue }
    paddle(edit ants, ant, home, islets)
    if ants.is_turn_of(ant, 6) and ants.bodies[ant].daze == 0 { cling(edit ants, ant, home) }
  }
}

fn paddle(edit ants: Ants, ant: AntId, home: Vec2, islets: Islets) {
  edit body = ants.bodies[ant]
  body.velocity = body.velocity.mix(body.water, 3 * step_seconds)
  body.at += body.velocity * step_seconds
  if body.daze > 0 {
    body.stride += 30 * step_seconds
  } else {
    body.walk_toward(body.at + islets.skirt(body.at, home - body.at), swimming_speed * pace(ant))
  }
}

fn cling(edit ants: Ants, ant: AntId, home: Vec2) {
  touched = ants.hull.near(ants.bodies[ant].at, 1.2)
  if touched.any(host => ants.become(ant, :riding(host))) { return }

  // If there's no room on deck it adds to the hull, and if there's no hull it starts one.
  is_home = (ants.bodies[ant].at - home).length() < 1
  if is_home or not touched.is_empty() { hull.join(edit ants, ant) }
}
