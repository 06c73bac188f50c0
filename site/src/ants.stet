// The colony, with a body for each of its ants. The modules that move them all work on this.
import math { tau }
import random { Rng }
import shading as s
import shading { Vec2, direction, mix, saturate, vec2 }
import ./colony { Census, Colony, Role }
import ./crowd { Crowd }
import ./grips { AntId, ant_count }
import ./laws

// The world moves on by this much at each step.
pub const step_seconds: F32 = 1.0 / 60.0

// However fast the pointer goes, neither stirred water nor a stem goes faster than this.
pub const top_speed: F32 = 40

const falling_speed: F32 = 24

// No ant can hold on to another, or stay on its back, from this far away.
const longest_reach: F32 = 4

pub data Body {
  at: Vec2,
  facing: Vec2,
  velocity: Vec2 = Vec2.zero(),
  // The velocity of the water under it, when it last felt for that.
  water: Vec2 = Vec2.zero(),
  // Whether that water was shallow, or not there at all.
  is_near_land: Bool = false,
  // The way that it means to wander.
  heading: Vec2 = Vec2 { x: 1, y: 0 },
  // The arm that it's marching to, or is part of.
  arm: Int? = none,
  // For this many more seconds, it's too shaken to take hold of anything.
  daze: F32 = 0,
  // Whether the hull around it was too thick, when it last felt for that.
  is_squeezed: Bool = false,
  // How far above the ground it has climbed.
  height: F32 = 0,
  // The angle that its legs have reached in their cycle.
  stride: F32 = 0,
  // So that it never seems to jump, it's drawn `lag` away from where it is, and lit as if it were
  // `rise` of the way from the hull to the deck.
  lag: Vec2 = Vec2.zero(),
  rise: F32 = 0,
}

// `hull` and `census` are made afresh as each step begins.
pub data Ants {
  colony: Colony,
  bodies: List<Body>,
  hull: Crowd,
  census: Census,
  rng: Rng,
  steps: Int = 0,
} where bodies.size == ant_count

// They all begin ashore, in one place.
pub fn Ants.new(seed: Int, at: Vec2) -> Ants {
  var rng = random.new(seed)
  bodies = List.filled_by(ant_count, _ => Body { at, facing: direction(F32(rng.float()) * tau) })
  colony = Colony()
  Ants { colony, bodies, hull: Crowd(), census: colony.census(), rng }
}

pub fn Ants.begin_step(edit self) {
  @steps += 1
  @census = @colony.census()
  @hull.clear()
  for ant in 0..ant_count {
    is_hull = @is_hull(ant)
    edit body = @bodies[ant]
    if is_hull { @hull.add(ant, body.at) }
    body.lag = body.lag * 0.9
    body.height = max(body.height - falling_speed * step_seconds, 0)
    body.daze = max(body.daze - step_seconds, 0)
    body.rise = mix(body.rise, if is_hull { 0 } else { 1 }, 0.03)
  }
}

// Whatever has pulled them apart, ants let go of each other, and a rider falls in the water.
pub fn Ants.end_step(edit self) {
  claim every a: AntId, b: AntId {
    if @colony.grips.holds(a, b) { @are_near(a, b) }
  }

  claim every ant: AntId {
    if @colony.roles[ant] is :riding(host) { @are_near(ant, host) }
  }

  // Just the grips and riders that are within 4 spacings stay as they were.
  claim every a: AntId, b: AntId {
    @colony.grips.holds(a, b) == ((old @colony).grips.holds(a, b) and @can_keep_hold(a, b))
  }

  claim every ant: AntId {
    @colony.roles[ant] == @role_once_parted(ant, (old @colony).roles[ant])
  }

  // No ant is moved to bring it near, and none of the young is dropped.
  claim identical(@bodies, old @bodies) and @colony.young == (old @colony).young

  for ant in 0..ant_count {
    // The ants so far have been dealt with, and the rest are as they were.
    invariant @has_parted_before(ant, old @colony)
    invariant every a: AntId {
      was = (old @colony).roles[a]
      @colony.roles[a] == (if a < ant { @role_once_parted(a, was) } else { was })
    }

    if @colony.roles[ant] is :riding(host) and not @can_reach(ant, host) {
      _ = @colony.become(ant, :swimming)
    }

    while @colony.grips.of(ant).first_where(other => not @can_reach(ant, other)) is some(far) {
      invariant @has_parted_before(ant, old @colony)

      @colony.unlink(ant, far)
    }
  }
}

spec fn Ants.are_in_reach(self, a: AntId, b: AntId) -> Bool {
  (@bodies[b].at - @bodies[a].at).length() < 4
}

// The prover doesn't know that a distance in floats is the same from both ends.
spec fn Ants.can_keep_hold(self, a: AntId, b: AntId) -> Bool {
  @are_in_reach(a, b) and @are_in_reach(b, a)
}

spec fn Ants.role_once_parted(self, ant: AntId, role: Role) -> Role {
  if role is :riding(host) and not @are_in_reach(ant, host) { :swimming } else { role }
}

// The ants before `next` have let go of what's out of reach, and no other grip has changed.
spec fn Ants.has_parted_before(self, next: Int, before: Colony) -> Bool {
  every a: AntId, b: AntId {
    if @colony.grips.holds(a, b) {
      before.grips.holds(a, b) and (a >= next or @are_in_reach(a, b))
    } else {
      not (before.grips.holds(a, b) and @can_keep_hold(a, b))
    }
  }
}

// As well as for the colony's own reasons, a ride is refused on a back that's too far to stay on.
pub fn Ants.become(edit self, ant: AntId, role: Role) -> Bool {
  spec can_board = if role is :riding(host) {
    (old self).are_in_reach(ant, host) and (old @colony).room(host) > 0
  }

  claim result == ((old @colony).roles[ant] != :hull and can_board)
  claim if result { @colony.roles == (old @colony).roles.with_item_at(ant, role) }
  claim if not result { identical(self, old self) }
  claim identical(@bodies, old @bodies)

  if role is :riding(host) and not @can_reach(ant, host) { return false }
  @colony.become(ant, role)
}

// The colony's rule counts each grip as support, however far it's been stretched. So an ant also
// stays while one of its riders couldn't reach a back that it might be handed to.
pub fn Ants.leave_hull(edit self, ant: AntId) -> Bool {
  spec is_local = every rider: AntId, host: AntId {
    if (old @colony).roles[rider] == :riding(ant) and (old @colony).grips.holds(ant, host) {
      (old self).are_in_reach(rider, host)
    }
  }

  claim result == (is_local and laws.may_leave_hull(old @colony, ant))
  claim if result { @colony.roles[ant] == :swimming } else { identical(self, old self) }
  claim identical(@bodies, old @bodies)

  // Each rider ends on a back that's near enough for it to stay on.
  claim every rider: AntId {
    if result and (old @colony).roles[rider] == :riding(ant) {
      @colony.roles[rider] is :riding(host) and @are_in_reach(rider, host)
    }
  }

  for rider, role in @colony.roles {
    if role == :riding(ant) and @colony.grips.of(ant).any(host => not @can_reach(rider, host)) {
      return false
    }
  }

  @colony.leave_hull(ant)
}

fn Ants.can_reach(self, a: AntId, b: AntId) -> Bool { @offset(a, b).length() < longest_reach }

pub fn Ants.is_hull(self, ant: AntId) -> Bool { @colony.roles[ant] is :hull }

pub fn Ants.is_idle(self, ant: AntId) -> Bool {
  @bodies[ant].arm is none and @colony.carried_by(ant) is none
}

// Slow work is shared out, so that each ant does it once in every `period` steps.
pub fn Ants.is_turn_of(self, ant: AntId, period: Int) -> Bool { (ant + @steps) % period == 0 }

pub fn Ants.offset(self, from: AntId, to: AntId) -> Vec2 { @bodies[to].at - @bodies[from].at }

pub spec fn Ants.are_near(self, a: AntId, b: AntId) -> Bool {
  (@bodies[b].at - @bodies[a].at).length() < 5
}

// The average place of the ants in the hull, if there are any.
pub fn Ants.hull_center(self) -> Vec2? {
  var sum = Vec2.zero(), count: F32 = 0
  for ant in 0..ant_count {
    if @is_hull(ant) { (sum, count) = (sum + @bodies[ant].at, count + 1) }
  }

  if count == 0 { none } else { sum / count }
}

pub fn Ants.nearest_hull(self, place: Vec2) -> AntId? {
  var nearest: AntId? = none, least = F32.infinity()
  for ant in 0..ant_count {
    if not @is_hull(ant) { continue }
    distance = (@bodies[ant].at - place).length_squared()
    if distance < least { (nearest, least) = (ant, distance) }
  }

  nearest
}

// A random number from 0 to 1.
pub fn Ants.roll(edit self) -> F32 { F32(@rng.float()) }

pub fn Ants.any_direction(edit self) -> Vec2 { direction(@roll() * tau) }

pub fn Ants.any_ant(edit self) -> AntId { @rng.below(ant_count) }

// Some ants are quicker than others.
pub fn pace(ant: AntId) -> F32 { 0.75 + s.random(ant) * 0.5 }

pub fn no_faster_than(speed: F32, velocity: Vec2) -> Vec2 {
  if velocity.length() > speed { velocity.normalize_or_zero() * speed } else { velocity }
}

pub fn Body.shown_at(self) -> Vec2 { @at + @lag - vec2(0, @height) }

pub fn Body.hop_to(edit self, place: Vec2) { (@lag, @at) = (@lag + @at - place, place) }

pub fn Body.walk_toward(edit self, goal: Vec2, speed: F32) {
  way = (goal - @at).normalize_or_zero()
  @at += way * (speed * step_seconds)
  @stride += min(speed, 6) * step_seconds * 5
  @turn_toward(way, 9)
}

pub fn Body.tumble(edit self) {
  @at += @velocity * step_seconds
  @velocity = @velocity * 0.97
  @facing = @facing.rotate(direction(@daze * 0.2))
}

pub fn Body.turn_toward(edit self, heading: Vec2, rate: F32) {
  sine = @facing.cross(heading)
  turn = if @facing.dot(heading) > 0 { sine } else if sine < 0 { -1 } else { 1 }
  @facing =
    (@facing + @facing.perpendicular() * (turn * saturate(rate * step_seconds))).normalize_or_zero()
}
