// What an ant does on land. It marches to the tower and climbs it, and the tower slowly sinks under
// it, so that it comes out at the foot and climbs again.
import math { pi }
import shading { Vec2, direction, sin, vec2 }
import ./ants { Ants, Body, pace, step_seconds }
import ./brood
import ./colony { Spot, YoungId }
import ./errands { Errand }
import ./grips { AntId }
import ./islets { Islets }
import ./river
import ./stems { Stem, Stems }
import ./tower { Tower }
import ./weather { Weather }

const marching_speed: F32 = 7
const crossing_speed: F32 = 10

// A storey runs from 0 at the tower's foot to 1 at its top.
pub type Chore =
  | crossing(stem: Int, along: F32)
  | marching
  | fetching(young: YoungId)
  | climbing(storey: F32, goal: F32, angle: F32)
  | bearing(storey: F32, angle: F32)
  | on_stone(errand: Errand)

// Does one step of a chore, and returns what's left of it, or the next one.
pub fn carry_on(
  edit ants: Ants,
  ant: AntId,
  chore: Chore,
  tower: Tower,
  stems: Stems,
  weather: Weather,
  islets: Islets,
) -> Chore {
  if ants.bodies[ant].daze > 0 { return tumble(edit ants, ant, chore, weather.level, islets) }

  match chore {
    :on_stone(_) => chore  // An errand goes on whether or not there's a tower.
    :crossing(stem, along) => if stems.find(stem) is some(found) {
      cross(edit ants, ant, found, along)
    } else {
      fall_off_stem(edit ants, ant, weather.level, islets)
    }
    :marching => march(edit ants, ant, tower, weather)
    :fetching(young) => fetch(edit ants, ant, young)
    :climbing(storey, goal, angle) => {
      upward = vec2(-direction(angle).x * (1 - storey), -0.8).normalize_or_zero()
      cling(edit ants.bodies[ant], tower.surface(storey, angle), upward, 8)
      higher = storey + 0.13 * pace(ant) * step_seconds / max(tower.size, 0.2)
      if higher < goal { :climbing(higher, goal, angle) } else { :bearing(goal, angle) }
    }
    :bearing(storey, angle) => {
      cling(edit ants.bodies[ant], tower.surface(storey, angle), direction(F32(ant)), 1)
      lower = storey - sinking_speed(tower, weather) * step_seconds
      if lower > 0 { :bearing(lower, angle) } else { :marching }
    }
  }
}

// An ant that's knocked down rolls to a stop, and starts again from wherever that is.
fn tumble(edit ants: Ants, ant: AntId, chore: Chore, level: F32, islets: Islets) -> Chore {
  next: Chore = match chore {
    :on_stone(_) => return chore
    :crossing(..) => fall_off_stem(edit ants, ant, level, islets)
    :fetching(_) => chore
    else => :marching
  }

  ants.bodies[ant].tumble()
  next
}

// Once the water is at its foot, the tower melts into a raft.
fn sinking_speed(tower: Tower, weather: Weather) -> F32 {
  if weather.level > tower.ground_height { 0.03 / max(tower.size, 0.15) } else { 0.012 }
}

// Ants weave along a stem.
fn cross(edit ants: Ants, ant: AntId, stem: Stem, along: F32) -> Chore {
  blade = stem.blade()
  further =
    along - crossing_speed * pace(ant) * step_seconds / max((blade.tip - blade.root).length(), 1)
  way = (blade.point(further) - blade.point(along)).normalize_or_zero()
  place = blade.point(further) + way.perpendicular() * (sin(F32(ant) + along * 9) * 0.6)
  edit body = ants.bodies[ant]
  if along == 1 { body.hop_to(place) } else { body.at = place }
  body.turn_toward(way, 12)
  body.stride += 30 * step_seconds
  if further > 0 { :crossing(stem.id, further) } else { :marching }
}

// One that lands on the ground, or on a stone, is still ashore.
fn fall_off_stem(edit ants: Ants, ant: AntId, level: F32, islets: Islets) -> Chore {
  if river.height(ants.bodies[ant].at) > level {
    :marching
  } else {
    fall_in(edit ants, ant, islets)
  }
}

// An ant that's out in the stream swims, unless there's a stone under it.
pub fn fall_in(edit ants: Ants, ant: AntId, islets: Islets) -> Chore {
  if errands.stranded_at(ants.bodies[ant].at, islets) is some(errand) { return :on_stone(errand) }
  _ = ants.become(ant, :swimming)
  :marching
}

fn fetch(edit ants: Ants, ant: AntId, young: YoungId) -> Chore {
  place = brood.place_of(ants, young)
  if not walk(edit ants, ant, place, 1) { return :fetching(young) }
  _ = ants.colony.pick_up(ant, young)
  :marching
}

fn march(edit ants: Ants, ant: AntId, tower: Tower, weather: Weather) -> Chore {
  // In the rain, the young are taken up the tower instead of being put to bed.
  if ants.colony.carried_by(ant) is some(young) and not weather.is_raining() {
    if walk(edit ants, ant, tower.bed_of(young), 1) { lay_down(edit ants, ant, young) }
    return :marching
  }

  // Each has its own side of the tower. Most choose the front, where they can be seen.
  angle = pi / 2 + sin(F32(ant)) * 1.2 + sin(F32(ant) * 0.37) * 1.3
  if not walk(edit ants, ant, tower.surface(0, angle).0, 0.5) { return :marching }

  // Few go to the top, since the tower is thin there.
  goal = if ants.roll() < 0.04 { 1 } else { 1 - ants.roll().pow(0.42) }
  :climbing(0, goal, angle)
}

fn lay_down(edit ants: Ants, ant: AntId, young: YoungId) {
  place = brood.place_of(ants, young) * 100
  spot = Spot { x: place.x.to_int_clamped(), y: place.y.to_int_clamped() }
  _ = ants.colony.put_down(ant, :on_land(spot))
}

// It's true once the ant is `near` its goal. Ants weave a little, so that a column spreads out.
fn walk(edit ants: Ants, ant: AntId, goal: Vec2, near: F32) -> Bool {
  weave = sin(F32(ants.steps) * 0.05 + F32(ant)) * 0.3
  edit body = ants.bodies[ant]
  way = goal - body.at
  if way.length() < near { return true }

  body.walk_toward(goal + way.perpendicular() * weave, marching_speed * pace(ant))
  false
}

// `vigor` is how quickly it turns, and works its legs.
fn cling(edit body: Body, place: (Vec2, F32), facing: Vec2, vigor: F32) {
  (body.at, body.height) = place
  body.turn_toward(facing, vigor)
  body.stride += vigor * 3 * step_seconds
}
