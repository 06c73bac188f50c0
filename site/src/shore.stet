// What the ants do on land. They march to the tower and climb it, and it slowly sinks under them,
// so that each comes out at the foot and climbs again.
import math { pi }
import shading { Vec2, direction, mix, sin, vec2 }
import ./ants { Ants, pace, step_seconds }
import ./brood
import ./colony { Spot, YoungId, young_count }
import ./grips { AntId, ant_count }
import ./river
import ./stems { Stems }
import ./tower { Tower, size_for }
import ./weather { Weather }

const marching_speed: F32 = 7
const crossing_speed: F32 = 10

// A storey runs from 0 at the tower's foot to 1 at its top.
pub type Chore =
  | crossing(stem: Int, along: F32)
  | marching
  | fetching(young: YoungId)
  | climbing(storey: F32, goal: F32, angle: F32)
  | bearing(storey: F32, angle: F32)

pub type Shore {
  pub readonly tower: Tower? = none,
  pub readonly chores: List<Chore> = List.filled(ant_count, Chore.marching),
}

pub fn Shore.new() -> Shore { Shore {} }

// Takes in an ant that has reached land, or a stem. The first one chooses where the tower will
// stand.
pub fn Shore.receive(
  edit self,
  edit ants: Ants,
  ant: AntId,
  landing: Vec2,
  stem: Int?,
  level: F32,
) {
  if not ants.colony.become(ant, :ashore) { return }
  @chores[ant] = if stem is some(id) { :crossing(id, 1) } else { :marching }
  ants.bodies[ant].arm = none
  if @tower is none { @tower = Tower.near(landing, level) }
}

// The tower shudders if it's touched.
pub fn Shore.jostle(edit self, at: Vec2) {
  if edit @tower is some(tower) and tower.covers(at) { tower.alarm = min(tower.alarm + 0.08, 1.6) }
}

pub fn Shore.step(edit self, edit ants: Ants, stems: Stems, weather: Weather) {
  var tower = @tower else return
  if weather.is_raining() and ants.steps % 6 == 0 { @send_nurse(ants) }

  var builders = 0
  for ant in 0..ant_count {
    if ants.colony.roles[ant] is not :ashore { continue }
    @chores[ant] = carry_on(edit ants, ant, @chores[ant], tower, stems, weather)
    if @chores[ant] is :climbing(..) | :bearing(..) { builders += 1 }
  }

  tower.age += step_seconds
  tower.size = mix(tower.size, size_for(builders), 0.03)
  tower.alarm = mix(tower.alarm, weather.gloom * 0.6, step_seconds)
  is_deserted = not ants.colony.roles.has(:ashore)
  @tower = if is_deserted { none } else { tower }
}

// Sends the lowest free ant for one of the young that nobody is fetching yet.
fn Shore.send_nurse(edit self, ants: Ants) {
  for young in 0..young_count {
    if ants.colony.young[young] is not :on_land(_) or @chores.has(:fetching(young)) { continue }

    free = List.filled_by(ant_count, ant => ant).filter(ant => @is_free(ants, ant))
    if free.min_by(ant => ants.bodies[ant].height) is some(nurse) {
      @chores[nurse] = :fetching(young)
    }

    return
  }
}

fn Shore.is_free(self, ants: Ants, ant: AntId) -> Bool {
  ants.colony.roles[ant] is :ashore
    and @chores[ant] is not :fetching(_) | :crossing(..)
    and ants.is_idle(ant)
}

// Does one step of a chore, and returns what's left of it, or the next one.
fn carry_on(
  edit ants: Ants,
  ant: AntId,
  chore: Chore,
  tower: Tower,
  stems: Stems,
  weather: Weather,
) -> Chore {
  if ants.bodies[ant].daze > 0 { return tumble(edit ants, ant, chore) }

  match chore {
    :crossing(stem, along) => cross(edit ants, ant, stems, stem, along)
    :marching => march(edit ants, ant, tower, weather)
    :fetching(young) => fetch(edit ants, ant, young)
    :climbing(storey, goal, angle) => {
      cling_to(edit ants, ant, tower, storey, angle)
      upward = vec2(-direction(angle).x * (1 - storey), -0.8).normalize_or_zero()
      ants.bodies[ant].turn_toward(upward, 8)
      ants.bodies[ant].stride += 22 * step_seconds
      higher = storey + 0.13 * pace(ant) * step_seconds / max(tower.size, 0.2)
      if higher < goal { :climbing(higher, goal, angle) } else { :bearing(goal, angle) }
    }
    :bearing(storey, angle) => {
      cling_to(edit ants, ant, tower, storey, angle)
      ants.bodies[ant].turn_toward(direction(F32(ant)), 1)
      ants.bodies[ant].stride += 3 * step_seconds
      lower = storey - sinking_speed(tower, weather) * step_seconds
      if lower > 0 { :bearing(lower, angle) } else { :marching }
    }
  }
}

// An ant that's knocked down rolls to a stop, and starts again from wherever that is.
fn tumble(edit ants: Ants, ant: AntId, chore: Chore) -> Chore {
  if chore is :crossing(..) { _ = ants.colony.become(ant, :swimming) }

  edit body = ants.bodies[ant]
  body.at += body.velocity * step_seconds
  body.velocity = body.velocity * 0.97
  body.facing = body.facing.rotate(direction(body.daze * 0.2))
  if chore is :fetching(_) { chore } else { :marching }
}

// Once the water is at its foot, the tower melts into a raft.
fn sinking_speed(tower: Tower, weather: Weather) -> F32 {
  if weather.level > tower.ground_height { 0.03 / max(tower.size, 0.15) } else { 0.012 }
}

// Ants weave along the stem. If the stem is taken from under them, they fall in.
fn cross(edit ants: Ants, ant: AntId, stems: Stems, id: Int, along: F32) -> Chore {
  blade = stems.find(id)?.blade() else {
    _ = ants.colony.become(ant, :swimming)
    return :marching
  }

  further =
    along - crossing_speed * pace(ant) * step_seconds / max((blade.tip - blade.root).length(), 1)
  way = (blade.point(further) - blade.point(along)).normalize_or_zero()
  place = blade.point(further) + way.perpendicular() * (sin(F32(ant) + along * 9) * 0.6)
  edit body = ants.bodies[ant]
  if along == 1 { body.hop_to(place) } else { body.at = place }
  body.turn_toward(way, 12)
  body.stride += 30 * step_seconds
  if further > 0 { :crossing(id, further) } else { :marching }
}

fn fetch(edit ants: Ants, ant: AntId, young: YoungId) -> Chore {
  place = brood.place_of(ants, young)
  if not walk(edit ants, ant, place, 1) { return :fetching(young) }
  _ = ants.colony.pick_up(ant, young)
  :marching
}

fn march(edit ants: Ants, ant: AntId, tower: Tower, weather: Weather) -> Chore {
  wading_depth: F32 = if weather.is_raining() { 0.5 } else { 2.5 }
  is_out_of_depth = river.height(ants.bodies[ant].at) < weather.level - wading_depth
  if is_out_of_depth and may_swim(ants, ant) {
    _ = ants.colony.become(ant, :swimming)
    return :marching
  }

  // In the rain, the young are taken up the tower instead of being put to bed.
  if ants.colony.carried_by(ant) is some(young) and not weather.is_raining() {
    if walk(edit ants, ant, tower.bed_of(young), 1) { lay_down(edit ants, ant, young) }
    return :marching
  }

  // Each has its own side of the tower. Most choose the front, where they can be seen.
  angle = pi / 2 + sin(F32(ant)) * 1.2 + sin(F32(ant) * 0.37) * 1.3
  if not walk(edit ants, ant, tower.surface(0, angle).0, 0.5) { return :marching }

  // Few go to the top, since the tower is thin there.
  goal = if ants.roll() < 0.04 { 1 } else { 1 - ants.roll().pow(0.42) }
  :climbing(0, goal, angle)
}

// Nobody leaves empty-jawed while young lie on land, so there are always enough adults to fetch
// them.
fn may_swim(ants: Ants, ant: AntId) -> Bool {
  ants.colony.carried_by(ant) is not none
    or not ants.colony.young.any(cradle => cradle is :on_land(_))
}

fn lay_down(edit ants: Ants, ant: AntId, young: YoungId) {
  place = brood.place_of(ants, young) * 100
  spot = Spot { x: place.x.to_int_clamped(), y: place.y.to_int_clamped() }
  _ = ants.colony.put_down(ant, :on_land(spot))
}

// It's true once the ant is `near` its goal. Ants weave a little, so that a column spreads out.
fn walk(edit ants: Ants, ant: AntId, goal: Vec2, near: F32) -> Bool {
  weave = sin(F32(ants.steps) * 0.05 + F32(ant)) * 0.3
  edit body = ants.bodies[ant]
  way = goal - body.at
  if way.length() < near { return true }

  body.walk_toward(goal + way.perpendicular() * weave, marching_speed * pace(ant))
  false
}

fn cling_to(edit ants: Ants, ant: AntId, tower: Tower, storey: F32, angle: F32) {
  (ants.bodies[ant].at, ants.bodies[ant].height) = tower.surface(storey, angle)
}
