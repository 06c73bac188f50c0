// The arms that the raft stretches out. Scouts march to an arm's tip and join the hull there. Once
// an arm gives up, nothing protects it from the treadmill, which wears it back from the tip.
import shading { Vec2, direction, noise, vec2 }
import ./ants { Ants }
import ./deck
import ./grips { AntId, ant_count }
import ./river
import ./trail { Trail }

const most_arms = 3
const half_width: F32 = 1.2
const most_seconds: F32 = 45

// The arms are looked over once in this many steps.
pub const period = 6

// It gives up when its tip is `reach` from the middle of the raft.
pub type Arm {
  pub readonly id: Int,
  pub readonly tip: AntId,
  pub readonly heading: Vec2,
  reach: F32,
  age: F32 = 0,
  trail: Trail = Trail.nowhere(),
}

pub type Arms { pub readonly growing: List<Arm> = [], sprouted: Int = 0 }

pub fn Arms.new() -> Arms { Arms {} }

// `reach` is about how far a new arm will go.
pub fn Arms.tend(edit self, edit ants: Ants, center: Vec2, reach: F32) {
  @growing.retain(arm => not arm.gives_up(ants, center))
  if @growing.size < most_arms and ants.roll() < 0.15 { @sprout(edit ants, center, reach) }

  for edit arm in @growing {
    arm.advance(ants, center)
    arm.recruit(edit ants)
  }
}

pub fn Arms.give_up(edit self) { @growing.clear() }

pub fn Arms.is_growing(self, id: Int?) -> Bool { @growing.any(arm => id == arm.id) }

fn Arm.gives_up(self, ants: Ants, center: Vec2) -> Bool {
  not ants.is_hull(@tip) or @age > most_seconds or (ants.bodies[@tip].at - center).length() > @reach
}

fn Arms.sprout(edit self, edit ants: Ants, center: Vec2, reach: F32) {
  heading = ants.any_direction()
  if @growing.any(arm => arm.heading.dot(heading) > 0.55) { return }

  tip = ants.nearest_hull(center + heading * 18) else return
  @sprouted += 1
  @growing.push(Arm { id: @sprouted, tip, heading, reach: reach * (0.82 + ants.roll() * 0.3) })
}

// The tip passes to whichever ant is now foremost. The arm meanders, and leans toward the bank.
fn Arm.advance(edit self, ants: Ants, center: Vec2) {
  @age += F32(period) / 60
  at = ants.bodies[@tip].at
  meander = @heading.perpendicular() * ((noise(vec2(@age * 0.4, F32(@id) * 3.7)) - 0.5) * 0.08)
  lean = (at - center).normalize_or_zero() * 0.04 + river.landward(at) * 0.008
  @heading = (@heading + meander + lean).normalize_or_zero()

  ahead = ants.colony.grips.of(@tip).max_by(other => ants.offset(@tip, other).dot(@heading))
  if ahead is some(other) and ants.offset(@tip, other).dot(@heading) > 0.25 { @tip = other }
  @trail = Trail.to([@tip], ants.colony.grips)
}

fn Arm.recruit(self, edit ants: Ants) {
  ants.bodies[@tip].arm = @id
  for _ in 0..4 {
    ant = ants.any_ant()
    if ants.colony.roles[ant] is :riding(host) and @trail.reaches(host) and ants.is_idle(ant) {
      ants.bodies[ant].arm = @id
    }
  }
}

// Takes a scout one step on its way. It's false for a rider that has no arm to go to.
pub fn Arms.guide(self, edit ants: Ants, ant: AntId, host: AntId) -> Bool {
  at = @growing.find_where(arm => ants.bodies[ant].arm == arm.id and arm.trail.reaches(host)) else {
    ants.bodies[ant].arm = none
    return false
  }

  arm = @growing[at]
  if arm.trail.steps[host] > 4 or not arm.lengthen(edit ants, ant, host) {
    deck.follow(edit ants, ant, host, arm.trail)
  }

  true
}

// A scout near the tip joins the hull, wherever that keeps the arm a few ants wide.
fn Arm.lengthen(self, edit ants: Ants, ant: AntId, host: AntId) -> Bool {
  for _ in 0..3 {
    veer = direction((ants.roll() - 0.5) * 3.4)
    way = @heading.rotate(veer)
    off_line = (ants.offset(@tip, host) + way).cross(@heading).abs()
    if off_line < half_width and deck.join_edge(edit ants, ant, host, way) { return true }
  }

  false
}
