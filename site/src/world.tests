import shading { vec2 }
import ./brood
import ./colony { Cradle, Role }
import ./grips { ant_count }
import ./lead { left_behind }
import ./stones { no_stones }
import ./testing/survey { center_of, strays, uv_of }
import ./testing/trouble { make_trouble }
import ./testing/voyage { Voyage }
import ./tower { Tremor }

test "ants cycle between deck and hull, and the raft stays in one piece" {
  var voyage = Voyage(1, 0)
  before: List<Role> = voyage.world.ants.colony.roles
  voyage.wait(15)
  edit world = voyage.world
  world.raft.find_heart(world.ants)  // The last trail was laid before the newest ants joined.

  var joined = 0, rose = 0
  for ant, role in world.ants.colony.roles {
    if role == :hull and before[ant] != :hull { joined += 1 }
    if role is :riding(_) and before[ant] == :hull { rose += 1 }
    if role == :hull { expect world.raft.heart.reaches(ant) }
  }

  expect joined > 60 and rose > 60
  expect world.ants.census.hull + world.ants.census.riding == ant_count
}

test "an arm grows well beyond the raft, and shrinks back once it gives up" {
  var voyage = Voyage(1, 0)
  voyage.wait(4)
  first = voyage.world.raft.arms.growing[0].id

  var tip = Vec2.zero()
  while voyage.world.raft.arms.growing.first_where(arm => arm.id == first) is some(arm) {
    tip = voyage.world.ants.bodies[arm.tip].at - center_of(voyage.world)
    voyage.step()
  }

  built = voyage.world.ants.bodies.count(body => body.arm == first)
  expect tip.length() > 23 and built > 20
  voyage.wait(12)
  expect voyage.world.ants.bodies.count(body => body.arm == first) < built / 2
}

test "nurses move the young about, and keep them near the middle of the raft" {
  var voyage = Voyage(2, 0)
  before: List<Cradle> = voyage.world.ants.colony.young
  voyage.wait(30)

  center = center_of(voyage.world)
  var moved = 0
  for young, cradle in voyage.world.ants.colony.young {
    if cradle != before[young] { moved += 1 }
    if cradle is :on_deck(_) {
      expect (brood.place_of(voyage.world.ants, young) - center).length() < 10
    }
  }

  expect moved > 10 and voyage.world.ants.colony.young.count(cradle => cradle is :on_deck(_)) > 40
}

test "stirring carries the raft along, and moving without pressing doesn't" {
  var stirred = Voyage(1, 0), hovered = Voyage(1, 0), left_alone = Voyage(1, 0)
  (from, to) = (vec2(0.5, 0.2), vec2(0.5, 0.7))
  stirred.sweep(:stir, from, to)
  for k in 0..40 {
    hovered.step(Pointer { uv: from.mix(to, min(F32(k) / 30, 1)) })
    left_alone.step()
  }

  stirred.wait(3)
  hovered.wait(3)
  left_alone.wait(3)
  expect center_of(hovered.world) == center_of(left_alone.world)
  expect center_of(stirred.world).y > center_of(left_alone.world).y + 3
}

test "the leaf cuts the raft in two and spills riders, and they all find each other again" {
  var voyage = Voyage(1, 0)
  voyage.sweep(:leaf, vec2(0.53, 0.1), vec2(0.53, 0.9))
  voyage.wait(1)
  expect strays(voyage.world) > 150 and voyage.world.ants.census.swimming > 10

  voyage.wait(25)
  expect strays(voyage.world) < 10 and voyage.world.ants.census.swimming == 0
}

test "a quick swipe of the leaf cuts right across the raft" {
  var voyage = Voyage(1, 0)
  for k in 0..=6 {
    uv = vec2(0.53, 0.15).mix(vec2(0.53, 0.8), F32(k) / 6)
    voyage.hold(:leaf, uv)
  }

  voyage.wait(1)
  expect strays(voyage.world) > 150
}

test "a leaf that's drawn slowly through a close-up spills riders" {
  var voyage = Voyage(1, 0)
  voyage.world.set_view(1.6, true)
  voyage.wait(1)
  for k in 0..360 {
    uv = vec2(0.53, F32(k) / 720)
    voyage.hold(:leaf, uv)
  }

  expect voyage.world.ants.census.swimming > 10
}

test "choosing the leaf in the middle of a drag doesn't cut from where the leaf was last used" {
  var voyage = Voyage(1, 0)
  voyage.tap(:leaf, vec2(0.2, 0.5))
  voyage.sweep(:stir, vec2(0.8, 0.5), vec2(0.8, 0.5))
  voyage.sweep(:leaf, vec2(0.81, 0.5), vec2(0.85, 0.5))
  expect voyage.world.ants.census.swimming == 0
}

test "left alone, the colony lands with its young, builds a tower, and is flooded out again" {
  set_time_limit(5m)
  var voyage = Voyage(2, 0)
  voyage.wait_until(180, now => now.raft.is_moored())
  expect voyage.world.raft.moorings.holds.all(hold => river.height(hold.at).abs() < 1.5)
  voyage.wait_until(90, now => now.ants.census.ashore == ant_count)
  voyage.wait(10)

  expect voyage.world.ants.bodies.count(body => body.height > 2) > 700
  expect voyage.world.ants.bodies.any(body => body.height > 27)
  for young, cradle in voyage.world.ants.colony.young {
    expect cradle is :on_land(_) and river.height(brood.place_of(voyage.world.ants, young)) > 0
  }

  voyage.wait_until(20, now => now.weather.is_raining())
  voyage.wait_until(60, now => now.shore.tower is none)
  voyage.wait_until(40, now => now.weather.allows_landing())
  expect voyage.world.ants.census.hull > 700 and voyage.world.ants.census.ashore == 0
  expect strays(voyage.world) < 10
  expect voyage.world.ants.colony.young.count(cradle => cradle is :on_deck(_)) > 40
  voyage.wait_until(400, now => now.ants.census.ashore == ant_count)
}

test "left alone, voyage after voyage ends with every ant and all the young on land" {
  set_time_limit(10m)
  var voyage = Voyage(each(1..=16), 0)
  voyage.wait_until(120, now => now.raft.is_moored())
  voyage.wait_until(100, now => now.ants.census.ashore == ant_count)
  voyage.wait_until(10, now => now.ants.colony.young.all(cradle => cradle is :on_land(_)))
  expect voyage.world.shore.tower is not none and not voyage.world.weather.is_raining()
}

test "nobody falls in while the colony climbs a steep bank" {
  set_time_limit(5m)
  var voyage = Voyage(1, 0)
  voyage.wait_until(180, now => now.ants.census.swimming > 0 or now.ants.census.ashore > 600)
  expect voyage.world.ants.census.swimming == 0
}

fn finds_a_bank(seed: Int, seconds: F64) -> Bool {
  var world = World.new(seed)
  while not world.raft.is_moored() and world.time < seconds { world.step() }
  world.raft.is_moored()
}

test "most voyages find a bank within 100 seconds" {
  set_time_limit(10m)
  expect List.filled_by(16, k => 17 + k).count(seed => finds_a_bank(seed, 100.0)) >= 10
}

test "rain in the middle of a landing leaves nobody behind" {
  set_time_limit(5m)
  var voyage = Voyage(2, 0)
  voyage.wait_until(180, now => now.ants.colony.young.count(cradle => cradle is :on_land(_)) > 20)
  voyage.world.start_rain()
  voyage.wait_until(70, now => now.shore.tower is none)
  expect not voyage.world.ants.colony.young.any(cradle => cradle is :on_land(_))
  voyage.wait_until(20, now => now.ants.census.swimming == 0 and strays(now) < 10)
}

test "drops ring the water once it's raining, and the flecks move all the while" {
  var voyage = Voyage(1, 0)
  voyage.wait(1)
  before = voyage.world.surface.flecks[0].at
  expect voyage.world.surface.rings.is_empty()

  voyage.world.start_rain()
  voyage.wait(4)
  expect voyage.world.surface.rings.size > 40
  expect (voyage.world.surface.flecks[0].at - before).length() > 4
}

test "an ant that's bearing weight high in the tower trembles with it" {
  set_time_limit(5m)
  var voyage = Voyage(3, 0)
  voyage.tap(:grass, vec2(0.55, 0.45))
  voyage.wait_until(80, now => now.ants.census.ashore == ant_count)
  voyage.wait(8)
  chores = voyage.world.shore.chores
  ant = chores.find_where(chore => chore is :bearing(storey, _) and storey > 0.93)
    else panic("some go to the top")

  var places = List<F32>()
  for _ in 0..10 * 60 {
    voyage.step()
    places.push(voyage.world.ants.bodies[ant].shown_at().x)
  }

  tremor = Tremor.of(places)
  expect tremor.width > 2 and tremor.turns > 30
}

test "a touch shakes the tower, and the leaf knocks down ants that then climb back" {
  set_time_limit(5m)
  var voyage = Voyage(3, 0)
  voyage.tap(:grass, vec2(0.55, 0.45))
  voyage.wait_until(80, now => now.ants.census.ashore == ant_count)
  voyage.wait(6)
  expect voyage.world.shore.tower is some(calm) and calm.alarm < 0.1

  voyage.sweep(:leaf, vec2(0.3, 0.55), vec2(0.7, 0.55))
  expect voyage.world.shore.tower is some(shaken) and shaken.alarm > 0.2
  expect voyage.world.shore.chores.count(chore => chore is :marching) > 100
  voyage.wait(10)
  expect voyage.world.shore.chores.count(chore => chore is :marching) < 40
}

test "however it's been meddled with, the whole colony reaches a tower in the end" {
  set_time_limit(8m)
  seed = each(1, 2, 3)
  var voyage = Voyage(seed, 0)
  make_trouble(edit voyage, seed, [:swept], 40)
  voyage.wait_until(400, now => now.ants.census.ashore == ant_count)
}

// Works the tools for a step while everything else stands still.
pub fn handle(edit world: World, pointer: Pointer) {
  world.hand.follow(pointer, world.camera.view())
  world.obey()
}

// A held stem may be some way off the pointer, and this allows for that.
pub fn uv_to_lead_to(world: World, place: Vec2) -> Vec2 {
  uv_of(world, if world.hand.is_using(:grass) { place + left_behind(world.lead) } else { place })
}

// A world for the rules that are about open water.
pub fn without_stones(seed: Int) -> World {
  var world = World.new(seed)
  world.stones = no_stones()
  world
}

// A world with these ants in it, where ant 100 has just come ashore at `landing`.
pub fn with_colony(take ants: Ants, landing: Vec2, stones: Stones = no_stones()) -> World {
  var world = World { ants, stones, raft: Raft(landing), camera: Camera { center: landing } }

  world.shore.receive(edit world.ants, 100, landing, none, 0)
  world
}
