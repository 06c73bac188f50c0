// The rules that a Voyage checks at every step, whatever its test is about. The colony's rules are
// proved of its records, and these check that the bodies agree with them.
import shading { Vec2 }
import ../ants { Ants }
import ../brood
import ../colony { Cradle, Role, young_count }
import ../crowd { Crowd }
import ../grips { ant_count }
import ../hand { Pointer }
import ../river
import ../world { World }
import ./survey { depth_in, is_aground, is_laid_at_once, stones_nearby }

// `heaps_seen` is how many looks in a row have found a heap, and `seen_aground` is the same for
// each ant. `steps_stalled` is how long the raft has been left alone with a hold, and no ant has
// landed.
pub type Watch {
  heaps_seen: Int = 0,
  seen_aground: List<Int> = List.filled(ant_count, 0),
  steps_stalled: Int = 0,
  scouting: Scouting = Scouting {},
}

pub fn Watch.new() -> Watch { Watch {} }

// Steps the world, and fails if that breaks a rule.
pub fn Watch.step(edit self, edit world: World, pointer: Pointer) {
  cradles: List<Cradle> = copy world.ants.colony.young
  roles: List<Role> = copy world.ants.colony.roles
  were_on_stems = world.shore.chores.map(chore => chore is :crossing(..))
  places = List.filled_by(young_count, young => brood.place_of(world.ants, young))
  world.step(pointer)

  if world.shore.tower is some(tower) { expect river.height(tower.foot) > 0 }
  expect_young_are_carried(cradles, places, world)
  expect_support_is_local(world.ants)
  expect_no_rider_is_dropped(roles, world)
  expect_stems_hold(were_on_stems, world)
  expect_only_nurses_wade(world)
  expect_stones_are_bare(world)
  @expect_no_stall(world, pointer)
  @expect_sheet_on_water(world)
  @scouting.look(world)
}

// `cradles` and `places` are where the young were before the step.
fn expect_young_are_carried(cradles: [Cradle], places: [Vec2], world: World) {
  for young, cradle in world.ants.colony.young {
    (before, place) = (cradles[young], brood.place_of(world.ants, young))
    expect (place - places[young]).length() < 3
    expect cradle == before
      or cradle is :carried(_)
      or before is :carried(_)
      or is_laid_at_once(before, cradle, world)
    if cradle is :on_land(_) { expect river.height(place) > world.weather.level }
  }
}

fn expect_support_is_local(ants: Ants) {
  for ant, role in ants.colony.roles {
    if role is :riding(host) { expect ants.offset(ant, host).length() < 5 }
    for other in ants.colony.grips.of(ant) { expect ants.offset(ant, other).length() < 5 }
  }
}

// A rider stays out of the water unless the leaf has struck it.
fn expect_no_rider_is_dropped(before: [Role], world: World) {
  for ant, role in world.ants.colony.roles {
    if role is :swimming and before[ant] is :riding(_) { expect world.ants.bodies[ant].daze > 0 }
  }
}

// Only the leaf or the rain knocks an ant off a stem.
fn expect_stems_hold(were_on_stems: [Bool], world: World) {
  for ant, role in world.ants.colony.roles {
    if role is :swimming and were_on_stems[ant] {
      expect world.ants.bodies[ant].daze > 0 or world.weather.is_raining()
    }
  }
}

// Each of the young on land has an adult to fetch it. Only if none can be spared does one march
// out of its depth.
fn expect_only_nurses_wade(world: World) {
  (colony, chores) = (world.ants.colony, world.shore.chores)
  var on_ground = List.filled(ant_count, false), deepest: F32 = 0
  for ant, role in colony.roles {
    if role is not :ashore or chores[ant] is :crossing(..) | :on_stone(_) { continue }
    on_ground[ant] = true
    if chores[ant] is :marching {
      deepest = max(deepest, world.weather.level - river.height(world.ants.bodies[ant].at))
    }
  }

  needed = colony.young.count(
    cradle => cradle is :on_land(_) or (cradle is :carried(ant) and on_ground[ant])
  )
  spare = on_ground.count(is_there => is_there) - needed
  expect spare >= 0
  if spare > 0 { expect deepest < 2.501 }
}

fn expect_stones_are_bare(world: World) {
  for stone in stones_nearby(world) {
    for ant, role in world.ants.colony.roles {
      if role is :hull | :swimming {
        expect depth_in(world, stone, world.ants.bodies[ant].at) <= 1
      }
    }
  }
}

fn Watch.expect_no_stall(edit self, world: World, pointer: Pointer) {
  has_landed_one = world.ants.colony.census().ashore > world.ants.census.ashore
  is_stalled = world.raft.is_moored() and not has_landed_one and not pointer.is_pressed
  @steps_stalled = if is_stalled { @steps_stalled + 1 } else { 0 }
  expect @steps_stalled < 10 * 60
}

// It looks six times a second, so no heap can last for a second without failing, and no ant can
// stay aground for two.
fn Watch.expect_sheet_on_water(edit self, world: World) {
  if world.ants.steps % 10 != 0 { return }
  @heaps_seen = if thickest_heap(world.ants) > 15 { @heaps_seen + 1 } else { 0 }
  expect @heaps_seen < 6

  for ant, edit looks in @seen_aground {
    looks = if is_aground(world, ant) { looks + 1 } else { 0 }
    expect looks < 12
  }
}

// The most ants of the hull that are within one spacing of any one ant.
fn thickest_heap(ants: Ants) -> Int {
  var hull = Crowd()
  for ant in 0..ant_count {
    if ants.is_hull(ant) { hull.add(ant, ants.bodies[ant].at) }
  }

  ants.bodies.map(body => hull.near(body.at, 1).size).max() else 0
}

// The rules for scouts go by the test's own clocks, which count steps.
// `tried` has the stones that have been held in this search, and `steps_wrong` is how long a stone
// has been held when it shouldn't be.
data Scouting { searching: Int = 0, holding: Int = 0, steps_wrong: Int = 0, tried: List<Int> = [] }

fn Scouting.look(edit self, world: World) {
  (raft, weather, has_tower) = (world.raft, world.weather, world.shore.tower is not none)
  @searching = if weather.allows_landing() and not has_tower { @searching + 1 } else { 0 }
  if @searching == 0 { @tried.clear() }

  visit = raft.scouts.visit else {
    (@holding, @steps_wrong) = (0, 0)
    has_scouts = world.shore.chores.any(chore => chore is :on_stone(:scouting(_)))
    expect not has_scouts
    return
  }

  if @holding == 0 {
    expect not @tried.has(visit.islet.stone)
    @tried.push(visit.islet.stone)
  }

  @holding += 1
  expect @holding <= 12 * 60

  // The ants think about it ten times a second.
  is_flooded = weather.is_raining() or weather.level > 0
  is_wrong = is_flooded or has_tower or raft.is_moored() or @searching > 60 * 60
  @steps_wrong = if is_wrong { @steps_wrong + 1 } else { 0 }
  expect @steps_wrong <= 8
}
