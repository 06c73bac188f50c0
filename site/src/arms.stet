// The arms that the raft stretches out. Recruits march to an arm's tip and join the hull there.
// Once an arm gives up, nothing protects it from the treadmill, which wears it back from the tip.
import shading { Vec2, direction, noise, vec2 }
import ./ants { Ants }
import ./deck
import ./grips { AntId, ant_count }
import ./river
import ./trail { Trail }

const most_arms = 3
const half_width: F32 = 1.2
const most_seconds: F32 = 45

// The arms are looked over once in this many steps.
pub const period = 6

// It gives up when its tip is `reach` from the middle of the raft.
pub type Arm {
  pub readonly id: Int,
  pub readonly tip: AntId,
  pub readonly heading: Vec2,
  reach: F32,
  age: F32 = 0,
  trail: Trail = Trail.nowhere(),
}

pub type Arms { pub readonly growing: List<Arm> = [], sprouted: Int = 0 }

pub fn Arms.new() -> Arms { Arms {} }

// `reach` is about how far a new arm will go, and `lure` is a stem's tip or a bank to reach for.
pub fn Arms.tend(edit self, edit ants: Ants, center: Vec2, reach: F32, lure: Vec2?) {
  @growing.retain(arm => not arm.gives_up(ants, center))
  if lure is some(tip) {
    @sprout(ants, center, (tip - center).normalize_or_zero(), 50)
  }

  if @growing.size < most_arms and ants.roll() < 0.15 {
    (heading, share) = (ants.any_direction(), 0.82 + ants.roll() * 0.3)
    @sprout(ants, center, heading, reach * share)
  }

  for edit arm in @growing {
    arm.advance(ants, center, lure)
    arm.recruit(edit ants)
  }
}

pub fn Arms.give_up(edit self) { @growing.clear() }

// An arm grows no farther once its tip is somewhere that leads nowhere.
pub fn Arms.stop_at(edit self, ants: Ants, is_dead_end: fn(Vec2) -> Bool) {
  @growing.retain(arm => not is_dead_end(ants.bodies[arm.tip].at))
}

pub fn Arms.is_growing(self, id: Int?) -> Bool { @growing.any(arm => id == arm.id) }

fn Arm.gives_up(self, ants: Ants, center: Vec2) -> Bool {
  not ants.is_hull(@tip) or @age > most_seconds or (ants.bodies[@tip].at - center).length() > @reach
}

// An arm doesn't sprout beside another. One more than usual is allowed, to answer a lure.
fn Arms.sprout(edit self, ants: Ants, center: Vec2, heading: Vec2, reach: F32) {
  is_taken =
    @growing.any(arm => (ants.bodies[arm.tip].at - center).normalize_or_zero().dot(heading) > 0.55)
  if is_taken or @growing.size > most_arms { return }

  tip = ants.nearest_hull(center + heading * 18) else return
  @sprouted += 1
  @growing.push(Arm { id: @sprouted, tip, heading, reach })
}

// The tip passes to whichever ant is now foremost. The arm meanders, and leans toward land.
fn Arm.advance(edit self, ants: Ants, center: Vec2, lure: Vec2?) {
  @age += F32(period) / 60
  at = ants.bodies[@tip].at
  meander = @heading.perpendicular() * ((noise(vec2(@age * 0.4, F32(@id) * 3.7)) - 0.5) * 0.08)
  lean = (at - center).normalize_or_zero() * 0.04 + attraction(at, @heading, lure)
  @heading = (@heading + meander + lean).normalize_or_zero()

  ahead = ants.colony.grips.of(@tip).max_by(other => ants.offset(@tip, other).dot(@heading))
  if ahead is some(other) and ants.offset(@tip, other).dot(@heading) > 0.25 { @tip = other }
  @trail = Trail.to([@tip], ants.colony.grips)
}

// Only an arm that's already heading roughly for a lure is drawn to it.
fn attraction(at: Vec2, heading: Vec2, lure: Vec2?) -> Vec2 {
  toward_lure = ((lure else at) - at).normalize_or_zero()
  if toward_lure.dot(heading) > 0.1 { toward_lure * 0.3 } else { river.landward(at) * 0.012 }
}

fn Arm.recruit(self, edit ants: Ants) {
  ants.bodies[@tip].arm = @id
  for _ in 0..4 {
    ant = ants.any_ant()
    if ants.colony.roles[ant] is :riding(host) and @trail.reaches(host) and ants.is_idle(ant) {
      ants.bodies[ant].arm = @id
    }
  }
}

// Takes a recruit one step on its way. It's false for a rider that has no arm to go to.
pub fn Arms.guide(self, edit ants: Ants, ant: AntId, host: AntId) -> Bool {
  at = @growing.find_where(arm => ants.bodies[ant].arm == arm.id and arm.trail.reaches(host)) else {
    ants.bodies[ant].arm = none
    return false
  }

  arm = @growing[at]
  if arm.trail.steps[host] > 4 or not arm.lengthen(edit ants, ant, host) {
    deck.follow(edit ants, ant, host, arm.trail)
  }

  true
}

// A recruit near the tip joins the hull, wherever that keeps the arm a few ants wide.
fn Arm.lengthen(self, edit ants: Ants, ant: AntId, host: AntId) -> Bool {
  for _ in 0..3 {
    veer = direction((ants.roll() - 0.5) * 3.4)
    way = @heading.rotate(veer)
    off_line = (ants.offset(@tip, host) + way).cross(@heading).abs()
    if off_line < half_width and deck.join_edge(edit ants, ant, host, way) { return true }
  }

  false
}
