// The colony, with a body for each of its ants. The modules that move them all work on this.
import math { tau }
import random { Rng }
import shading { Vec2, direction, saturate }
import ./colony { Colony }
import ./crowd { Crowd }
import ./grips { AntId, ant_count }

// The world moves on by this much at each step.
pub const step_seconds: F32 = 1.0 / 60.0

// `stride` is the angle that its legs have reached in their cycle, and `water` is the velocity of
// the water under it when it last looked.
pub data Body {
  at: Vec2,
  facing: Vec2,
  velocity: Vec2 = Vec2.zero(),
  water: Vec2 = Vec2.zero(),
  stride: F32 = 0,
}

// `hull` finds the ants that were in the hull when this step began.
pub data Ants { colony: Colony, bodies: List<Body>, hull: Crowd, rng: Rng, steps: Int = 0 }

// They all begin ashore, in one place.
pub fn Ants.new(seed: Int, at: Vec2) -> Ants {
  var rng = random.new(seed)
  bodies = List.filled_by(ant_count, _ => Body { at, facing: direction(F32(rng.float()) * tau) })
  Ants { colony: Colony(), bodies, hull: Crowd(), rng }
}

pub fn Ants.begin_step(edit self) {
  @steps += 1
  @hull.clear()
  for ant in 0..ant_count {
    if @is_hull(ant) { @hull.add(ant, @bodies[ant].at) }
  }
}

pub fn Ants.is_hull(self, ant: AntId) -> Bool { @colony.roles[ant] is :hull }

// Slow work is shared out, so that each ant does it once in every `period` steps.
pub fn Ants.is_turn_of(self, ant: AntId, period: Int) -> Bool { (ant + @steps) % period == 0 }

pub fn Ants.offset(self, from: AntId, to: AntId) -> Vec2 { @bodies[to].at - @bodies[from].at }

// The average place of the ants in the hull, if there are any.
pub fn Ants.hull_center(self) -> Vec2? {
  var sum = Vec2.zero(), count: F32 = 0
  for ant in 0..ant_count {
    if @is_hull(ant) { (sum, count) = (sum + @bodies[ant].at, count + 1) }
  }

  if count == 0 { none } else { sum / count }
}

// A random number from 0 to 1.
pub fn Ants.roll(edit self) -> F32 { F32(@rng.float()) }

pub fn Body.turn_toward(edit self, heading: Vec2, rate: F32) {
  sine = @facing.cross(heading)
  turn = if @facing.dot(heading) > 0 { sine } else if sine < 0 { -1 } else { 1 }
  @facing =
    (@facing + @facing.perpendicular() * (turn * saturate(rate * step_seconds))).normalize_or_zero()
}
