// What the ants do on land. They march to the tower and climb it, and it slowly sinks under them,
// so that each comes out at the foot and climbs again.
import math { pi }
import shading { Vec2, direction, mix, sin, vec2 }
import ./ants { Ants, pace, step_seconds }
import ./brood
import ./colony { Spot }
import ./grips { AntId, ant_count }
import ./river
import ./tower { Tower, size_for }

const marching_speed: F32 = 7

// A storey runs from 0 at the tower's foot to 1 at its top.
pub type Chore =
  | marching
  | climbing(storey: F32, goal: F32, angle: F32)
  | bearing(storey: F32, angle: F32)

pub type Shore {
  pub readonly tower: Tower? = none,
  pub readonly chores: List<Chore> = List.filled(ant_count, Chore.marching),
}

pub fn Shore.new() -> Shore { Shore {} }

// Takes in an ant that has reached land. The first one chooses where the tower will stand.
pub fn Shore.receive(edit self, edit ants: Ants, ant: AntId, level: F32) {
  if not ants.colony.become(ant, :ashore) { return }
  @chores[ant] = :marching
  ants.bodies[ant].arm = none
  if @tower is none { @tower = Tower.near(ants.bodies[ant].at, level) }
}

pub fn Shore.step(edit self, edit ants: Ants, level: F32) {
  var tower = @tower else return
  var builders = 0
  for ant in 0..ant_count {
    if ants.colony.roles[ant] is not :ashore { continue }
    @chores[ant] = carry_on(edit ants, ant, @chores[ant], tower, level)
    if @chores[ant] is :climbing(..) | :bearing(..) { builders += 1 }
  }

  tower.age += step_seconds
  tower.size = mix(tower.size, size_for(builders), 0.03)
  @tower = tower
}

// Does one step of a chore, and returns what's left of it, or the next one.
fn carry_on(edit ants: Ants, ant: AntId, chore: Chore, tower: Tower, level: F32) -> Chore {
  match chore {
    :marching => march(edit ants, ant, tower, level)
    :climbing(storey, goal, angle) => {
      cling_to(edit ants, ant, tower, storey, angle)
      ants.bodies[ant].turn_toward(
        vec2(-direction(angle).x * (1 - storey), -0.8).normalize_or_zero(),
        8,
      )
      ants.bodies[ant].stride += 22 * step_seconds
      higher = storey + 0.13 * pace(ant) * step_seconds / max(tower.size, 0.2)
      if higher < goal {
        :climbing(higher, goal, angle + sin(F32(ant)) * 0.004)
      } else {
        :bearing(goal, angle)
      }
    }
    :bearing(storey, angle) => {
      cling_to(edit ants, ant, tower, storey, angle)
      ants.bodies[ant].turn_toward(direction(F32(ant)), 1)
      ants.bodies[ant].stride += 3 * step_seconds
      if storey > 0 { :bearing(max(storey - 0.012 * step_seconds, 0), angle) } else { :marching }
    }
  }
}

fn march(edit ants: Ants, ant: AntId, tower: Tower, level: F32) -> Chore {
  at = ants.bodies[ant].at
  if ants.is_turn_of(ant, 6) and river.height(at) < level - 2.5 {
    _ = ants.colony.become(ant, :swimming)
  }

  if ants.colony.carried_by(ant) is some(young) {
    if walk(edit ants, ant, tower.bed_of(young), 1) {
      place = brood.place_of(ants, young) * 100
      _ = ants.colony.put_down(ant, :on_land(Spot {
        x: place.x.to_int_clamped(),
        y: place.y.to_int_clamped(),
      }))
    }

    return :marching
  }

  // Each has its own side of the tower. Most choose the front, where they can be seen.
  angle = pi / 2 + sin(F32(ant)) * 1.2 + sin(F32(ant) * 0.37) * 1.3
  if not walk(edit ants, ant, tower.surface(0, angle).0, 0.5) { return :marching }

  // Few go to the top, since the tower is thin there.
  goal = if ants.roll() < 0.06 { 1 } else { 1 - ants.roll().sqrt() }
  :climbing(0, goal, angle)
}

// It's true once the ant is `near` its goal. Ants weave a little, so that a column spreads out.
fn walk(edit ants: Ants, ant: AntId, goal: Vec2, near: F32) -> Bool {
  weave = sin(F32(ants.steps) * 0.05 + F32(ant)) * 0.3
  edit body = ants.bodies[ant]
  way = goal - body.at
  if way.length() < near { return true }

  body.walk_toward(goal + way.perpendicular() * weave, marching_speed * pace(ant))
  false
}

fn cling_to(edit ants: Ants, ant: AntId, tower: Tower, storey: F32, angle: F32) {
  (ants.bodies[ant].at, ants.bodies[ant].height) = tower.surface(storey, angle)
}
