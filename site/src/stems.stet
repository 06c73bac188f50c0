// The grass stems that the viewer bends down from a bank, for the ants to catch and cross.
import shading { Vec2, direction, mix, random, rgb, sin }
import ./ants { Ants, no_faster_than, step_seconds, top_speed }
import ./blades { Blade }
import ./river
import ./tower

const most_stems = 3
const idle_seconds: F32 = 40

// A tower by a root that's farther inland would bring a flood that took many minutes to pass.
const farthest_inland: F32 = 40

// `extent` eases to 1 as it bends down to `goal`, and back to 0 once its `seconds_left` are up.
// `velocity` is how fast the viewer is moving that goal. It's in use while ants hold or cross it.
pub type Stem {
  pub readonly id: Int,
  pub readonly root: Vec2,
  pub readonly velocity: Vec2 = Vec2.zero(),
  goal: Vec2,
  extent: F32 = 0,
  age: F32 = 0,
  seconds_left: F32 = idle_seconds,
  is_in_use: Bool = false,
}
  // No stem is ever rooted in the stream.
  claim river.height(@root) > 0

pub fn Stem.tip(self) -> Vec2 { @root.mix(@goal, @extent) + direction(@age * 1.3) * 0.2 }

pub fn Stem.blade(self) -> Blade {
  bow = (@tip() - @root).length() * (random(@id) - 0.5) * 0.3 + sin(@age * 1.7) * 0.3
  Blade { root: @root, tip: @tip(), width: 1.25, color: rgb(0.42, 0.62, 0.07), bow, lift: 1.5 }
}

// A long stem has to be more nearly down, or its tip would still be sweeping through the raft.
fn Stem.is_sound(self) -> Bool {
  @extent > 0.95 and (1 - @extent) * (@goal - @root).length() < 4 and @seconds_left > 0
}

pub type Stems { pub readonly all: List<Stem> = [], offered: Int = 0 }

pub fn Stems.new() -> Stems { Stems {} }

// If there are too many stems, the oldest idle one gives way, and if they're all in use, no more is
// offered.
pub fn Stems.offer(edit self, goal: Vec2, tower_foot: Vec2?, level: F32) {
  require level >= 0

  // In a flood, a new stem is rooted above that too.
  claim if @offered != old @offered {
    @all.last() is some(stem) and river.height(stem.root) > level
  }

  if @all.count(stem => stem.seconds_left > 0) >= most_stems {
    idle = @all.find_where(stem => stem.seconds_left > 0 and not stem.is_in_use) else return
    @all[idle].seconds_left = 0
  }

  @offered += 1
  @all.push(Stem { id: @offered, root: root_for(goal, tower_foot, level), goal })
}

// A stem is rooted by the tower if there is one, however far off that is, or else on the nearer
// bank.
fn root_for(goal: Vec2, tower_foot: Vec2?, level: F32) -> Vec2 {
  claim river.height(result) > level + 8

  var root = goal
  if tower_foot is some(foot) {
    while (foot - root).length() > 1
        and not (tower.is_in_range(foot, root) and can_root(root, goal, level)) {
      root += (foot - root).normalize_or_zero()
    }
  } else if river.height(goal) > farthest_inland {
    way = (river.midstream(goal.y.atan2(goal.x)) - goal).normalize_or_zero()
    root += way * 10
    while river.height(root) > farthest_inland { root += way }
  }

  while not can_root(root, goal, level) { root += river.landward(root) }
  root
}

fn can_root(root: Vec2, goal: Vec2, level: F32) -> Bool {
  river.height(root) > level + 8 and (root - goal).length() > 9
}

// The first ant may land elsewhere while a stem is bending down. It then starts again from their
// tower.
pub fn Stems.turn_to(edit self, tower_foot: Vec2, level: F32) {
  require level >= 0

  for edit stem in @all {
    if stem.age > 1.1 or tower.is_in_range(tower_foot, stem.root) { continue }
    (stem.root, stem.extent) = (root_for(stem.goal, tower_foot, level), 0)
  }
}

// Draws the tip of the newest stem toward the place that the viewer is pulling it to, if any.
pub fn Stems.lead(edit self, place: Vec2?) {
  for edit stem in @all {
    aim = if stem.id == @offered { place else stem.goal } else { stem.goal }
    stem.velocity = no_faster_than(top_speed, (aim - stem.goal) * (0.08 / step_seconds))
    stem.goal += stem.velocity * step_seconds
  }
}

// A raft may drift from under the newest stem as that bends down. This is where to lead it, if so.
pub fn Stems.after_hull(self, ants: Ants) -> Vec2? {
  stem = try @all.last()
  if stem.age > 2 or stem.is_in_use { return none }
  places = ants.hull.near(stem.goal, 2).map(ant => ants.bodies[ant].at)
  nearest = try places.min_by(at => (at - stem.goal).length())
  if (nearest - stem.goal).length() > 0.8 { nearest } else { none }
}

pub fn Stems.is_newest_in_use(self) -> Bool {
  @all.any(stem => stem.id == @offered and stem.is_in_use)
}

// A stem lasts for as long as it's in use, unless the rain beats it down.
pub fn Stems.step(edit self, is_raining: Bool, is_in_use: fn(Int) -> Bool) {
  for edit stem in @all {
    stem.age += step_seconds
    stem.is_in_use = is_in_use(stem.id)
    if is_raining {
      stem.seconds_left = min(stem.seconds_left, 2)
    } else if stem.seconds_left > 0 and stem.is_in_use {
      stem.seconds_left = max(stem.seconds_left, 12)
    }

    stem.seconds_left -= step_seconds
    stem.extent = mix(stem.extent, if stem.seconds_left > 0 { 1 } else { 0 }, 0.07)
  }

  @all.retain(stem => stem.seconds_left > -1)
}

// The stems that can be held and crossed.
pub fn Stems.sound(self) -> List<Stem> { @all.filter(stem => stem.is_sound()) }

pub fn Stems.find(self, id: Int) -> Stem? {
  @all.first_where(stem => stem.id == id and stem.is_sound())
}
