// The grass stems that the viewer bends down from a bank, for the ants to catch and cross.
// `Stems.step` tells a stem's story in order, and each part of that has a section below.
import shading { Vec2, direction, mix, random, rgb, sin }
import ./ants { Ants, no_faster_than, step_seconds, top_speed }
import ./blades { Blade }
import ./camera { Camera }
import ./hand { Hand }
import ./moorings { Moorings }
import ./river
import ./shore { Shore }
import ./tower
import ./weather { Weather }

const most_stems = 3

// A stem lasts this long if no ant comes, this long after its last use, and this long in the rain.
const idle_seconds: F32 = 40
const used_seconds: F32 = 12
const rainy_seconds: F32 = 2

// By this age, even a stem from across the ring has bent down.
const bending_seconds: F32 = 1.1

// A stem goes after the hull for longer than that, since it may have had to start again from a new
// tower just before it was down.
const chasing_seconds: F32 = 2

// A tower by a root that's farther inland would bring a flood that took many minutes to pass.
const farthest_inland: F32 = 40

// The raft can be towed at this speed.
const gentle_speed: F32 = 3

// A caught stem eases through a jerk of up to this much of the window, such as an arrow key's.
const give: F32 = 0.035

// `extent` eases to 1 as it bends down to `goal`, and back to 0 once its `seconds_left` are up.
// `velocity` is how fast the viewer is moving that goal. It's in use while ants hold or cross it.
pub type Stem {
  pub readonly id: Int,
  pub readonly root: Vec2,
  pub readonly velocity: Vec2 = Vec2.zero(),
  goal: Vec2,
  extent: F32 = 0,
  age: F32 = 0,
  seconds_left: F32 = idle_seconds,
  is_in_use: Bool = false,
}
  // No stem is ever rooted in the stream.
  claim river.height(@root) > 0

pub fn Stem.tip(self) -> Vec2 { @root.mix(@goal, @extent) + direction(@age * 1.3) * 0.2 }

pub fn Stem.blade(self) -> Blade {
  bow = (@tip() - @root).length() * (random(@id) - 0.5) * 0.3 + sin(@age * 1.7) * 0.3
  Blade { root: @root, tip: @tip(), width: 1.25, color: rgb(0.42, 0.62, 0.07), bow, lift: 1.5 }
}

// A long stem has to be more nearly down, or its tip would still be sweeping through the raft.
fn Stem.is_sound(self) -> Bool {
  @extent > 0.95 and (1 - @extent) * (@goal - @root).length() < 4 and @seconds_left > 0
}

// `lead` is for the newest stem, while the viewer is holding it.
pub type Stems {
  pub readonly all: List<Stem> = [],
  pub readonly lead: Lead = Lead { at: Vec2.zero() },
  offered: Int = 0,
}

pub fn Stems.new() -> Stems { Stems {} }

// The stems that can be held and crossed.
pub fn Stems.sound(self) -> List<Stem> { @all.filter(stem => stem.is_sound()) }

pub fn Stems.find(self, id: Int) -> Stem? {
  @all.first_where(stem => stem.id == id and stem.is_sound())
}

pub fn Stems.step(
  edit self,
  hand: Hand,
  camera: Camera,
  ants: Ants,
  moorings: Moorings,
  shore: Shore,
  weather: Weather,
) {
  @grow_older(weather.is_raining(), id => moorings.has_hold_on(id) or shore.has_ants_on_stem(id))
  if shore.tower?.foot is some(foot) { @turn_to(foot, weather.level) }
  if hand.has_just_pressed and hand.is_using(:grass) {
    @offer(hand.at, shore.tower?.foot, weather.level)
  }

  aim = @choose_aim(hand, camera, ants)
  @draw_newest_to(aim)
}

// ## How long it lasts

// A stem lasts for as long as it's in use, unless the rain beats it down.
fn Stems.grow_older(edit self, is_raining: Bool, is_in_use: fn(Int) -> Bool) {
  for edit stem in @all {
    stem.age += step_seconds
    stem.is_in_use = is_in_use(stem.id)
    if is_raining {
      stem.seconds_left = min(stem.seconds_left, rainy_seconds)
    } else if stem.seconds_left > 0 and stem.is_in_use {
      stem.seconds_left = max(stem.seconds_left, used_seconds)
    }

    stem.seconds_left -= step_seconds
    stem.extent = mix(stem.extent, if stem.seconds_left > 0 { 1 } else { 0 }, 0.07)
  }

  @all.retain(stem => stem.seconds_left > -1)
}

// ## Where it's rooted

// If there are too many stems, the oldest idle one gives way, and if they're all in use, no more is
// offered.
fn Stems.offer(edit self, goal: Vec2, tower_foot: Vec2?, level: F32) {
  require level >= 0

  // In a flood, a new stem is rooted above that too.
  claim if @offered != old @offered {
    @all.last() is some(stem) and river.height(stem.root) > level
  }

  if @all.count(stem => stem.seconds_left > 0) >= most_stems {
    idle = @all.find_where(stem => stem.seconds_left > 0 and not stem.is_in_use) else return
    @all[idle].seconds_left = 0
  }

  @offered += 1
  @all.push(Stem { id: @offered, root: root_for(goal, tower_foot, level), goal })
}

// The first ant may land elsewhere while a stem is bending down. It then starts again from their
// tower.
fn Stems.turn_to(edit self, tower_foot: Vec2, level: F32) {
  require level >= 0

  for edit stem in @all {
    if stem.age > bending_seconds or tower.is_in_range(tower_foot, stem.root) { continue }
    (stem.root, stem.extent) = (root_for(stem.goal, tower_foot, level), 0)
  }
}

// A stem is rooted by the tower if there is one, however far off that is. Otherwise it's rooted on
// the nearer bank, and on the river's side of a goal that's far inland.
fn root_for(goal: Vec2, tower_foot: Vec2?, level: F32) -> Vec2 {
  claim river.height(result) > level + 8

  var root = if tower_foot is some(foot) { by_tower(goal, foot, level) } else { by_river(goal) }

  // That may still be in the water, or too near the goal.
  while not can_root(root, goal, level) { root += river.landward(root) }
  root
}

// The first place on the way to the tower that will do, or else its foot.
fn by_tower(goal: Vec2, foot: Vec2, level: F32) -> Vec2 {
  var place = goal
  while (foot - place).length() > 1
      and not (tower.is_in_range(foot, place) and can_root(place, goal, level)) {
    place += (foot - place).normalize_or_zero()
  }

  place
}

// The goal itself, unless that's too far inland. Then it's the first place on the way to the river
// that isn't, and that leaves the stem some length.
fn by_river(goal: Vec2) -> Vec2 {
  if river.height(goal) <= farthest_inland { return goal }

  way = (river.midstream(goal.y.atan2(goal.x)) - goal).normalize_or_zero()
  var place = goal + way * 10
  while river.height(place) > farthest_inland { place += way }
  place
}

fn can_root(root: Vec2, goal: Vec2, level: F32) -> Bool {
  river.height(root) > level + 8 and (root - goal).length() > 9
}

// ## Where its tip goes

// Where the newest stem is to go, if anywhere. While the viewer holds it, that's to the hand, until
// the ants have caught it. Then it goes by the hand's own movement alone, so the view can't snatch
// it from them. One that has been let go may have to go after the hull.
fn Stems.choose_aim(edit self, hand: Hand, camera: Camera, ants: Ants) -> Vec2? {
  if not hand.is_using(:grass) { return @all.last()?.after_hull(ants) }

  if hand.has_just_pressed {
    @lead = Lead { at: hand.at }
  } else if @all.any(stem => stem.id == @offered and stem.is_in_use) {
    @lead.tow(hand, camera)
  } else {
    @lead.follow(hand, camera)
  }

  @lead.at
}

// A raft may drift from under a stem as that bends down. This is where it's gone, if so.
fn Stem.after_hull(self, ants: Ants) -> Vec2? {
  if @age > chasing_seconds or @is_in_use { return none }
  places = ants.hull.near(@goal, 2).map(ant => ants.bodies[ant].at)
  nearest = try places.min_by(at => (at - @goal).length())
  if (nearest - @goal).length() > 0.8 { nearest } else { none }
}

// Every other stem stays where it is.
fn Stems.draw_newest_to(edit self, place: Vec2?) {
  for edit stem in @all {
    aim = if stem.id == @offered { place else stem.goal } else { stem.goal }
    stem.velocity = no_faster_than(top_speed, (aim - stem.goal) * (0.08 / step_seconds))
    stem.goal += stem.velocity * step_seconds
  }
}

// The viewer is leading a stem to `at`, and `slack` leads from there to the hand. `pull` is the
// part of that which the hand has moved by itself, and a caught stem has still to follow.
pub data Lead { at: Vec2, slack: Vec2 = Vec2.zero(), pull: Vec2 = Vec2.zero() }

// It catches up gently, after the ants have done with it or a close-up has dashed away.
fn Lead.follow(edit self, hand: Hand, camera: Camera) {
  @slack = eased(@slack + camera.glide * step_seconds)
  (@at, @pull) = (hand.at - @slack, Vec2.zero())
}

fn Lead.tow(edit self, hand: Hand, camera: Camera) {
  pull = @pull + hand.velocity * step_seconds

  // A view that closes in mustn't jerk it either.
  longest = max(camera.view().size.length() * give, @pull.length())
  @pull = no_faster_than(longest, eased(pull))
  @at += pull - @pull
  @slack = hand.at - @at
}

// What's left of a gap after one gentle step.
fn eased(gap: Vec2) -> Vec2 { gap - no_faster_than(gentle_speed * step_seconds, gap) }
