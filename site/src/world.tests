import random
import shading { vec2 }
import ./brood
import ./colony { Cradle, Role, young_count }
import ./grips { ant_count }
import ./hand { Tool }
import ./lead { left_behind }
import ./stones { no_stones }
import ./testing/survey {
  center_of, depth_in, is_caught, middle_ant, stones_nearby, strays, touches, uv_of,
}
import ./tower { Tremor }

// The colony's rules are proved of its records. This checks that the bodies agree with them.
pub fn watched_step(edit world: World, pointer: Pointer = Pointer {}) {
  cradles: List<Cradle> = copy world.ants.colony.young
  roles: List<Role> = copy world.ants.colony.roles
  were_on_stems = world.shore.chores.map(chore => chore is :crossing(..))
  places = List.filled_by(young_count, young => brood.place_of(world.ants, young))
  world.step(pointer)

  for young, cradle in world.ants.colony.young {
    place = brood.place_of(world.ants, young)
    expect (place - places[young]).length() < 3
    expect cradle == cradles[young] or cradle is :carried(_) or cradles[young] is :carried(_)
    if cradle is :on_land(_) { expect river.height(place) > world.weather.level }
  }

  if world.shore.tower is some(tower) { expect river.height(tower.foot) > 0 }

  expect_support_is_local(world.ants)
  expect_no_rider_is_dropped(roles, world)
  expect_stems_hold(were_on_stems, world)
  expect_only_nurses_wade(world)
  expect_stones_are_bare(world)
}

fn expect_stones_are_bare(world: World) {
  for stone in stones_nearby(world) {
    for ant, role in world.ants.colony.roles {
      if role is :hull | :swimming {
        expect depth_in(world, stone, world.ants.bodies[ant].at) <= 1
      }
    }
  }
}

// Only the leaf or the rain knocks an ant off a stem.
fn expect_stems_hold(were_on_stems: [Bool], world: World) {
  for ant, role in world.ants.colony.roles {
    if role is :swimming and were_on_stems[ant] {
      expect world.ants.bodies[ant].daze > 0 or world.weather.is_raining()
    }
  }
}

// Each of the young on land has an adult to fetch it. Only if none can be spared does one march
// out of its depth.
fn expect_only_nurses_wade(world: World) {
  (colony, chores) = (world.ants.colony, world.shore.chores)
  var on_ground = List.filled(ant_count, false), deepest: F32 = 0
  for ant, role in colony.roles {
    if role is not :ashore or chores[ant] is :crossing(..) | :on_stone(_) { continue }
    on_ground[ant] = true
    if chores[ant] is :marching {
      deepest = max(deepest, world.weather.level - river.height(world.ants.bodies[ant].at))
    }
  }

  needed = colony.young.count(
    cradle => cradle is :on_land(_) or (cradle is :carried(ant) and on_ground[ant])
  )
  spare = on_ground.count(is_there => is_there) - needed
  expect spare >= 0
  if spare > 0 { expect deepest < 2.501 }
}

// A rider stays out of the water unless the leaf has struck it.
fn expect_no_rider_is_dropped(before: [Role], world: World) {
  for ant, role in world.ants.colony.roles {
    if role is :swimming and before[ant] is :riding(_) { expect world.ants.bodies[ant].daze > 0 }
  }
}

fn expect_support_is_local(ants: Ants) {
  for ant, role in ants.colony.roles {
    if role is :riding(host) { expect ants.offset(ant, host).length() < 5 }
    for other in ants.colony.grips.of(ant) { expect ants.offset(ant, other).length() < 5 }
  }
}

pub fn run(edit world: World, seconds: Int) {
  for _ in 0..seconds * 60 { watched_step(edit world) }
}

test "ants cycle between deck and hull, and the raft stays in one piece" {
  var world = World.new(1)
  before: List<Role> = world.ants.colony.roles
  run(edit world, 15)
  world.raft.find_heart(world.ants)  // The last trail was laid before the newest ants joined.

  var joined = 0, rose = 0
  for ant, role in world.ants.colony.roles {
    if role == :hull and before[ant] != :hull { joined += 1 }
    if role is :riding(_) and before[ant] == :hull { rose += 1 }
    if role == :hull { expect world.raft.heart.reaches(ant) }
  }

  expect joined > 60 and rose > 60
  expect world.ants.census.hull + world.ants.census.riding == ant_count
}

test "an arm grows well beyond the raft, and shrinks back once it gives up" {
  var world = World.new(1)
  run(edit world, 4)
  first = world.raft.arms.growing[0].id

  var tip = Vec2.zero()
  while world.raft.arms.growing.first_where(arm => arm.id == first) is some(arm) {
    tip = world.ants.bodies[arm.tip].at - center_of(world)
    world.step()
  }

  built = world.ants.bodies.count(body => body.arm == first)
  expect tip.length() > 23 and built > 20
  run(edit world, 12)
  expect world.ants.bodies.count(body => body.arm == first) < built / 2
}

test "nurses move the young about, and keep them near the middle of the raft" {
  var world = World.new(2)
  before: List<Cradle> = world.ants.colony.young
  run(edit world, 30)

  center = center_of(world)
  var moved = 0
  for young, cradle in world.ants.colony.young {
    if cradle != before[young] { moved += 1 }
    if cradle is :on_deck(_) {
      expect (brood.place_of(world.ants, young) - center).length() < 10
    }
  }

  expect moved > 10 and world.ants.colony.young.count(cradle => cradle is :on_deck(_)) > 40
}

// Moves the pointer between two points of the window in half a second.
fn sweep(edit world: World, from: Vec2, to: Vec2, tool: Tool = :stir, is_pressed: Bool = true) {
  for k in 0..40 {
    watched_step(edit world, Pointer { uv: from.mix(to, min(F32(k) / 30, 1)), is_pressed, tool })
  }
}

// Works the tools for a step while everything else stands still.
pub fn handle(edit world: World, pointer: Pointer) {
  world.hand.follow(pointer, world.camera.view())
  world.obey()
}

test "stirring carries the raft along, and moving without pressing doesn't" {
  var stirred = World.new(1), hovered = World.new(1), left_alone = World.new(1)
  sweep(edit stirred, vec2(0.5, 0.2), vec2(0.5, 0.7))
  sweep(edit hovered, vec2(0.5, 0.2), vec2(0.5, 0.7), is_pressed: false)
  for _ in 0..40 { left_alone.step() }
  run(edit stirred, 3)
  run(edit hovered, 3)
  run(edit left_alone, 3)

  expect center_of(hovered) == center_of(left_alone)
  expect center_of(stirred).y > center_of(left_alone).y + 3
}

test "the leaf cuts the raft in two and spills riders, and they all find each other again" {
  var world = World.new(1)
  sweep(edit world, vec2(0.53, 0.1), vec2(0.53, 0.9), tool: :leaf)
  run(edit world, 1)
  expect strays(world) > 150 and world.ants.census.swimming > 10

  run(edit world, 25)
  expect strays(world) < 10 and world.ants.census.swimming == 0
}

test "a quick swipe of the leaf cuts right across the raft" {
  var world = World.new(1)
  for k in 0..=6 {
    uv = vec2(0.53, 0.15).mix(vec2(0.53, 0.8), F32(k) / 6)
    watched_step(edit world, Pointer { uv, is_pressed: true, tool: :leaf })
  }

  run(edit world, 1)
  expect strays(world) > 150
}

test "a leaf that's drawn slowly through a close-up spills riders" {
  var world = World.new(1)
  world.set_view(1.6, true)
  run(edit world, 1)
  for k in 0..360 {
    uv = vec2(0.53, F32(k) / 720)
    watched_step(edit world, Pointer { uv, is_pressed: true, tool: :leaf })
  }

  expect world.ants.census.swimming > 10
}

test "choosing the leaf in the middle of a drag doesn't cut from where the leaf was last used" {
  var world = World.new(1)
  tap(edit world, vec2(0.2, 0.5), :leaf)
  sweep(edit world, vec2(0.8, 0.5), vec2(0.8, 0.5), tool: :stir)
  sweep(edit world, vec2(0.81, 0.5), vec2(0.85, 0.5), tool: :leaf)
  expect world.ants.census.swimming == 0
}

// Runs until `is_done`, and fails if that takes longer than it should.
pub fn run_until(edit world: World, seconds: Int, is_done: fn(World) -> Bool) {
  deadline = world.time + F64(seconds)
  while not is_done(world) and world.time < deadline { watched_step(edit world) }
  expect is_done(world)
}

test "left alone, the colony lands with its young, builds a tower, and is flooded out again" {
  set_time_limit(5m)
  var world = World.new(2)
  run_until(edit world, 180, now => now.raft.is_moored())
  expect world.raft.moorings.holds.all(hold => river.height(hold.at).abs() < 1.5)
  run_until(edit world, 90, now => now.ants.census.ashore == ant_count)
  run(edit world, 10)

  expect world.ants.bodies.count(body => body.height > 2) > 700
  expect world.ants.bodies.any(body => body.height > 27)
  for young, cradle in world.ants.colony.young {
    expect cradle is :on_land(_) and river.height(brood.place_of(world.ants, young)) > 0
  }

  run_until(edit world, 20, now => now.weather.is_raining())
  run_until(edit world, 60, now => now.shore.tower is none)
  run_until(edit world, 40, now => now.weather.allows_landing())
  expect world.ants.census.hull > 700 and world.ants.census.ashore == 0 and strays(world) < 10
  expect world.ants.colony.young.count(cradle => cradle is :on_deck(_)) > 40
  run_until(edit world, 400, now => now.ants.census.ashore == ant_count)
}

test "left alone, voyage after voyage ends with every ant and all the young on land" {
  set_time_limit(10m)
  var world = World.new(each(1..=16))
  run_until(edit world, 120, now => now.raft.is_moored())
  run_until(edit world, 100, now => now.ants.census.ashore == ant_count)
  run_until(edit world, 10, now => now.ants.colony.young.all(cradle => cradle is :on_land(_)))
  expect world.shore.tower is not none and not world.weather.is_raining()
}

test "nobody falls in while the colony climbs a steep bank" {
  set_time_limit(5m)
  var world = World.new(1)
  run_until(edit world, 180, now => now.ants.census.swimming > 0 or now.ants.census.ashore > 600)
  expect world.ants.census.swimming == 0
}

fn finds_a_bank(seed: Int, seconds: F64) -> Bool {
  var world = World.new(seed)
  while not world.raft.is_moored() and world.time < seconds { world.step() }
  world.raft.is_moored()
}

test "most voyages find a bank within 100 seconds" {
  set_time_limit(10m)
  expect List.filled_by(16, k => 17 + k).count(seed => finds_a_bank(seed, 100.0)) >= 10
}

test "rain in the middle of a landing leaves nobody behind" {
  set_time_limit(5m)
  var world = World.new(2)
  run_until(
    edit world,
    180,
    now => now.ants.colony.young.count(cradle => cradle is :on_land(_)) > 20,
  )
  world.start_rain()
  run_until(edit world, 70, now => now.shore.tower is none)
  expect not world.ants.colony.young.any(cradle => cradle is :on_land(_))
  run_until(edit world, 20, now => now.ants.census.swimming == 0 and strays(now) < 10)
}

fn tap(edit world: World, uv: Vec2, tool: Tool) {
  watched_step(edit world, Pointer { uv, is_pressed: true, tool })
  watched_step(edit world, Pointer { uv, is_pressed: false, tool })
}

test "an arm catches a stem on any side of the raft" {
  set_time_limit(5m)
  var world = World.new(3)
  uv = each(vec2(0.7, 0.5), vec2(0.3, 0.5), vec2(0.5, 0.2), vec2(0.5, 0.8))
  tap(edit world, uv, :grass)
  expect river.height(world.stems.all[0].root) > 0
  run_until(edit world, 25, now => is_caught(now))
}

test "the whole colony can cross a stem" {
  set_time_limit(5m)
  var world = World.new(3)
  tap(edit world, vec2(0.6, 0.35), :grass)
  run_until(edit world, 80, now => now.ants.census.ashore == ant_count)
  run(edit world, 8)
  expect world.ants.bodies.all(body => river.height(body.at) > 0)
}

test "more stems elsewhere don't take away the one that the colony is crossing" {
  var world = World.new(3)
  tap(edit world, vec2(0.55, 0.45), :grass)
  run_until(edit world, 15, now => now.ants.census.ashore > 100)
  for _ in 0..3 { tap(edit world, vec2(0.2, 0.2), :grass) }
  run(edit world, 1)
  expect world.ants.census.swimming == 0
  expect world.stems.sound().map(stem => stem.id) == [1, 3, 4]
}

test "drops ring the water once it's raining, and the flecks move all the while" {
  var world = World.new(1)
  run(edit world, 1)
  before = world.surface.flecks[0].at
  expect world.surface.rings.is_empty()

  world.start_rain()
  run(edit world, 4)
  expect world.surface.rings.size > 40 and (world.surface.flecks[0].at - before).length() > 4
}

test "rain takes a stem away, and drops the ants on it into the water" {
  var world = World.new(3)
  tap(edit world, vec2(0.55, 0.45), :grass)
  run_until(edit world, 15, now => now.ants.census.ashore > 60)
  world.start_rain()
  run_until(edit world, 4, now => now.ants.census.swimming > 5)
  run_until(edit world, 2, now => now.stems.all.is_empty())
}

test "an ant that's bearing weight high in the tower trembles with it" {
  set_time_limit(5m)
  var world = World.new(3)
  tap(edit world, vec2(0.55, 0.45), :grass)
  run_until(edit world, 80, now => now.ants.census.ashore == ant_count)
  run(edit world, 8)
  ant = world.shore.chores.find_where(chore => chore is :bearing(storey, _) and storey > 0.93)
    else panic("some go to the top")

  var places = List<F32>()
  for _ in 0..10 * 60 {
    watched_step(edit world)
    places.push(world.ants.bodies[ant].shown_at().x)
  }

  tremor = Tremor.of(places)
  expect tremor.width > 2 and tremor.turns > 30
}

test "a touch shakes the tower, and the leaf knocks down ants that then climb back" {
  set_time_limit(5m)
  var world = World.new(3)
  tap(edit world, vec2(0.55, 0.45), :grass)
  run_until(edit world, 80, now => now.ants.census.ashore == ant_count)
  run(edit world, 6)
  expect world.shore.tower is some(calm) and calm.alarm < 0.1

  sweep(edit world, vec2(0.3, 0.55), vec2(0.7, 0.55), tool: :leaf)
  expect world.shore.tower is some(shaken) and shaken.alarm > 0.2
  expect world.shore.chores.count(chore => chore is :marching) > 100
  run(edit world, 10)
  expect world.shore.chores.count(chore => chore is :marching) < 40
}

// Uses the tools and the rain at random, with sweeps that run right across the window.
fn meddle(edit world: World, seed: Int, gestures: Int) {
  var rng = random.new(seed)
  for _ in 0..gestures {
    (x, y) = rng.float32_pair()
    (dx, dy) = rng.float32_pair()
    tool = Tool.all[rng.below(Tool.all.size)]
    sweep(edit world, vec2(x, y), vec2(1 - x, 1 - y) + vec2(dx, dy) * 0.3 - 0.15, tool: tool)
    if rng.chance(0.03) { world.start_rain() }
    watched_step(edit world)
    run(edit world, rng.below(3))
  }
}

test "however it's been meddled with, the whole colony reaches a tower in the end" {
  set_time_limit(8m)
  seed = each(1, 2, 3)
  var world = World.new(seed)
  meddle(edit world, seed, 40)
  run_until(edit world, 400, now => now.ants.census.ashore == ant_count)
}

// A held stem may be some way off the pointer, and this allows for that.
pub fn uv_to_lead_to(world: World, place: Vec2) -> Vec2 {
  uv_of(world, if world.hand.is_using(:grass) { place + left_behind(world.lead) } else { place })
}

test "dragging a stem tows the raft that's holding it" {
  var towed = World.new(3), left_alone = World.new(3)
  for _ in 0..90 {
    pointer = Pointer { uv: vec2(0.56, 0.5), is_pressed: true, tool: :grass }
    watched_step(edit towed, pointer)
    watched_step(edit left_alone, pointer)
  }

  for k in 0..180 {
    uv = vec2(0.56, 0.5 - F32(k) * 0.05 / 68)  // The window is about 68 spacings high.
    watched_step(edit towed, Pointer { uv, is_pressed: true, tool: :grass })
    watched_step(edit left_alone)
  }

  expect towed.raft.is_moored() and center_of(towed).y < center_of(left_alone).y - 3
}

// A world for the rules that are about open water.
pub fn without_stones(seed: Int) -> World {
  var world = World.new(seed)
  world.stones = no_stones()
  world
}

// A world with these ants in it, where ant 100 has just come ashore at `landing`.
pub fn with_colony(take ants: Ants, landing: Vec2, stones: Stones = no_stones()) -> World {
  var world = World { ants, stones, raft: Raft(landing), camera: Camera { center: landing } }

  world.shore.receive(edit world.ants, 100, landing, none, 0)
  world
}

// Stirs away from the bank, and says whether that has torn the raft from its hold.
fn tears_free(edit world: World, away: Vec2) -> Bool {
  (from, to) =
    (uv_of(world, center_of(world) - away * 12), uv_of(world, center_of(world) + away * 22))
  sweep(edit world, from, to)
  watched_step(edit world)
  not world.raft.moorings.way_ashore.reaches(middle_ant(world))
}

test "hard stirring tears the raft from the bank" {
  set_time_limit(5m)
  var world = without_stones(2)
  run_until(edit world, 180, now => now.raft.is_moored())
  away = -river.landward(world.raft.moorings.holds[0].at)
  for _ in 0..3 { _ = tears_free(edit world, away) }
  expect tears_free(edit world, away)
}

test "among the stones too, a few hard strokes tear the raft from the bank" {
  set_time_limit(5m)
  var world = World.new(each(0..4)), strokes = 1
  run_until(edit world, 120, now => now.raft.is_moored())
  away = -river.landward(world.raft.moorings.holds[0].at)
  deadline = world.time + 20
  while not tears_free(edit world, away) {
    // A stone that the raft is stirred on to takes the strain, until the raft has slid off it.
    if not stones_nearby(world).any(stone => touches(world, stone)) { strokes += 1 }
    expect strokes <= 10 and world.time < deadline
  }
}
