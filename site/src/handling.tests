// The limits that hold however the viewer handles the raft, and however long it floats.
import math { tau }
import random { Rng }
import shading { Vec2, direction, vec2 }
import ./ants { Ants }
import ./crowd { Crowd }
import ./grips { ant_count }
import ./hand { Pointer, Tool }
import ./river
import ./scouts { Watch }
import ./testing/survey { center_of, cover, is_aground, is_caught, is_in_one_tower, uv_of }
import ./world { World, uv_to_lead_to, watched_step }

// A world that's watched for heaps, for ants that are aground, for stalled landings and for scouts,
// as well as for all that `watched_step` checks. `heaps_seen` is how many looks in a row have found
// a heap, and `seen_aground` is the same for each ant. `steps_stalled` is how long the raft has
// been left alone with a hold, and no ant has landed.
pub type Voyage {
  pub world: World,
  heaps_seen: Int = 0,
  seen_aground: List<Int> = List.filled(ant_count, 0),
  steps_stalled: Int = 0,
  watch: Watch = Watch {},
}

pub fn Voyage.new(seed: Int, seconds: Int) -> Voyage {
  var world = World.new(seed)
  for _ in 0..seconds * 60 { world.step() }
  Voyage { world }
}

pub fn Voyage.of(take world: World) -> Voyage { Voyage { world } }

// It looks six times a second, so no heap can last for a second without failing, and no ant can
// stay aground for two.
pub fn Voyage.step(edit self, pointer: Pointer = Pointer {}) {
  watched_step(edit @world, pointer)
  @watch.look(@world)
  has_landed_one = @world.ants.colony.census().ashore > @world.ants.census.ashore
  is_stalled = @world.raft.is_moored() and not has_landed_one and not pointer.is_pressed
  @steps_stalled = if is_stalled { @steps_stalled + 1 } else { 0 }
  expect @steps_stalled < 10 * 60

  if @world.ants.steps % 10 != 0 { return }
  @heaps_seen = if thickest_heap(@world.ants) > 15 { @heaps_seen + 1 } else { 0 }
  expect @heaps_seen < 6

  for ant, edit looks in @seen_aground {
    looks = if is_aground(@world, ant) { looks + 1 } else { 0 }
    expect looks < 12
  }
}

// The most ants of the hull that are within one spacing of any one ant.
fn thickest_heap(ants: Ants) -> Int {
  var hull = Crowd()
  for ant in 0..ant_count {
    if ants.is_hull(ant) { hull.add(ant, ants.bodies[ant].at) }
  }

  ants.bodies.map(body => hull.near(body.at, 1).size).max() else 0
}

pub fn Voyage.wait(edit self, seconds: Int) {
  for _ in 0..seconds * 60 { @step() }
}

pub fn Voyage.drag_stem(edit self, from: Vec2, to: Vec2, steps: Int) {
  for k in 1..=steps {
    @step(Pointer { uv: from.mix(to, F32(k) / F32(steps)), is_pressed: true, tool: :grass })
  }
}

// Leaves it alone until `is_done`, and fails if that takes more than `seconds`.
pub fn Voyage.wait_until(edit self, seconds: Int, is_done: fn(World) -> Bool) {
  deadline = @world.ants.steps + seconds * 60
  while not is_done(@world) and @world.ants.steps < deadline { @step() }
  expect is_done(@world)
}

// Left alone, every ant reaches a tower, and the young are laid at its foot.
pub fn Voyage.expect_landing(edit self) { @wait_until(400, is_in_one_tower) }

test "a stem that's dragged through the raft leaves it broad, and the colony still lands" {
  set_time_limit(20m)
  var voyage = Voyage(each(1, 2, 3), each(2, 30))
  before = cover(voyage.world.ants)
  edge = vec2(0.62, 0.47)
  voyage.drag_stem(edge, edge, 60)
  voyage.drag_stem(edge, vec2(each(0.35, 0.15), 0.47), each(60, 30, 120, 240))
  voyage.wait(2)
  expect cover(voyage.world.ants) >= before * 2 / 3
  voyage.expect_landing()
}

test "a stem that's flicked away stretches no grip and flings no young, and the colony still lands" {
  set_time_limit(20m)
  var voyage = Voyage(each(1, 2, 3), each(2, 30))
  (start, corner) = (vec2(0.56, 0.5), vec2(each(0.1, 0.9), 0.1))
  voyage.drag_stem(start, start, 120)
  expect voyage.world.raft.is_moored()
  voyage.drag_stem(start, corner, 15)
  voyage.drag_stem(corner, corner, each(0, 60))
  voyage.expect_landing()
}

test "when one of two stems is flicked away, nobody leaps across the raft for the other" {
  set_time_limit(10m)
  var voyage = Voyage(each(1, 2, 3), 2)
  (left, middle) = (vec2(0.38, 0.5), vec2(0.56, 0.5))
  voyage.drag_stem(left, left, 1)
  voyage.wait(1)
  voyage.drag_stem(middle, middle, each(90, 92, 94, 120, 122, 124))
  for id in 1..=2 { expect is_caught(voyage.world, stem: id) }

  voyage.drag_stem(middle, vec2(0.9, 0.1), 15)

  // An ant that has stepped on to a stem is drawn catching up from where it was, which is up to 4
  // spacings off in any crossing. The two stems are about 20 apart.
  expect voyage.world.ants.bodies.all(body => body.lag.length() < 4)
}

test "the raft is still a sheet after ten minutes of rain" {
  set_time_limit(20m)
  (seed, start) = each((1, 2), (2, 30), (3, 2), (4, 30))
  var voyage = Voyage(seed, start)
  before = cover(voyage.world.ants)
  for _ in 0..10 * 60 * 60 {
    voyage.world.start_rain()
    voyage.step()
  }

  expect cover(voyage.world.ants) >= before * 2 / 3
}

test "stirring that keeps ramming the raft against a bank doesn't heap it up" {
  set_time_limit(10m)
  var voyage = Voyage(1, 2)
  is_raining = each(false, true)  // In the rain, nobody escapes ashore.
  for k in 0..20 * 60 {
    if is_raining { voyage.world.start_rain() }
    middle = center_of(voyage.world)
    place = middle + river.landward(middle) * (F32(k % 4) * 6 - 10)
    voyage.step(Pointer { uv: uv_of(voyage.world, place), is_pressed: k % 4 != 3, tool: :stir })
  }
}

// What the pointer does: go round and round, shake to and fro, stroke once and stay there, or
// stroke again and again, lifting in between.
type Motion = circle | shake | stroke | scrape

// How far the pointer is from where it started, after this many `turns` of its motion.
fn Motion.offset(self, turns: F32) -> Vec2 {
  match self {
    :circle => direction(turns * tau)
    :shake => vec2(direction(turns * tau).y, 0)
    :stroke => vec2(min(turns, 1), 0)
    :scrape => vec2(turns - turns.floor() - 0.5, 0)
  }
}

// A gesture that starts on or near the raft. It may be slow, or faster than any hand.
pub fn Voyage.gesture(edit self, edit rng: Rng, tool: Tool) {
  (x, y) = rng.float32_pair()
  (size, angle) = rng.float32_pair()
  middle = @world.ants.hull_center() else @world.camera.center
  start = uv_of(@world, middle) + vec2(x - 0.5, y - 0.5) * 0.25
  motion = Motion.all[rng.below(Motion.all.size)]
  period = [4, 9, 16, 30, 60, 120, 300][rng.below(7)]

  // The ants are given time to catch a stem.
  if tool == :grass { @drag_stem(start, start, rng.below(120)) }
  for k in 0..30 + rng.below(330) {
    offset = motion.offset(F32(k) / F32(period)).rotate(direction(angle * tau))
    is_pressed = motion != :scrape or k % period != period - 1
    @step(Pointer { uv: start + offset * (size * size * 0.6 + 0.02), is_pressed, tool })
  }

  @step()
}

// The viewer mostly keeps to one tool, since it's repeated gestures that press the raft hardest.
fn make_gestures(seed: u16, tools: [Tool]) {
  var rng = random.new(seed)
  var voyage = Voyage(seed, [0, 2, 30][rng.below(3)]), tool = tools[rng.below(tools.size)]
  for _ in 0..8 {
    voyage.gesture(edit rng, tool)
    if rng.chance(0.2) { tool = tools[rng.below(tools.size)] }
    if rng.chance(0.05) { voyage.world.start_rain() }
    voyage.wait(rng.below(2))
  }
}

test "the limits hold through any gestures, with any tool" (seed: u16) {
  set_time_limit(20m)
  make_gestures(seed, Tool.all)
}

test "an ant whose grips are being torn doesn't leave its rider to a back that's out of reach" {
  set_time_limit(5m)
  make_gestures(69, [:stir, :grass, :leaf, :stone])
}

// Leads the stem to a place in the world, however the view has moved under the pointer.
pub fn Voyage.hold_stem_at(edit self, place: Vec2) {
  @step(Pointer { uv: uv_to_lead_to(@world, place), is_pressed: true, tool: :grass })
}

test "a gentle drag tows the raft any way, whether it holds the stem by its bulk or by an arm" {
  set_time_limit(10m)
  var voyage = Voyage(each(1, 2, 3), each(2, 30))
  view = voyage.world.camera.view()
  start = view.top_left + vec2(each(0.56, 0.72), 0.5) * view.size
  for _ in 0..25 * 60 {
    if not voyage.world.raft.is_moored() { voyage.hold_stem_at(start) }
  }

  var left_alone = copy voyage.world
  way = each(vec2(1, 0), vec2(0, -1), vec2(0, 1))
  for k in 0..3 * 60 {
    voyage.hold_stem_at(start + way * (F32(k) * 3 / 60))
    left_alone.step()
    expect is_caught(voyage.world)
  }

  expect (center_of(voyage.world) - center_of(left_alone)).dot(way) > 3
}
