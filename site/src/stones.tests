import math { tau }
import shading { vec2 }
import ./hand { Pointer }
import ./testing/survey { center_of, on_stones, strays, touches }
import ./testing/trouble { Trouble, make_trouble }
import ./testing/voyage { Voyage }
import ./world { World, with_stones }

// Only this module can make these, for the tests that are about open water.
pub fn no_stones() -> Stones { Stones {} }
pub fn without_stones(seed: Int) -> World { with_stones(World.new(seed), no_stones()) }

// How far it is from a stone's edge to dry land, in a straight line.
fn water_beyond(stone: Stone, way: Vec2) -> F32 {
  var distance: F32 = 0
  while river.height(stone.at + way * (stone.radius + distance)) < 0 and distance < 40 {
    distance += 0.1
  }

  distance
}

// How far it is from one stone to the next, along the middle of the stream.
fn gap_between(one: Stone, next: Stone) -> F32 {
  (angle, turn) = (one.at.y.atan2(one.at.x), one.at.cross(next.at).atan2(one.at.dot(next.at)))
  expect turn > 0
  places = List.filled_by(51, k => river.midstream(angle + turn * F32(k) / 50))
  List.filled_by(50, k => (places[k + 1] - places[k]).length()).sum()
}

fn expect_stones_are_well_placed(seed: Int) {
  world = World.new(seed)
  stones = world.stones.all
  for k, stone in stones {
    expect 8 <= stone.radius * 2 <= 16 and 3 <= stone.height <= 8
    expect 40 <= gap_between(stone, stones[(k + 1) % stones.size]) <= 80
    for turn in 0..120 {
      expect water_beyond(stone, direction(F32(turn) * tau / 120)) >= 6
    }

    expect water_beyond(stone, -river.landward(stone.at)) >= 35
    expect world.ants.bodies.all(body => (body.at - stone.at).length() > stone.radius + 3)
  }
}

test "on seeds 0 to 15, the stones are within their sizes and gaps, and clear of the raft" {
  expect_stones_are_well_placed(each(0..=15))
}

test "on any other seed, they are too" (seed: u32) {
  set_time_limit(2m)
  expect_stones_are_well_placed(seed)
}

test "rising water shrinks a stone, and then covers it" {
  stone = Stone { id: 0, at: Vec2.zero(), radius: 5, height: 4 }
  radii = List.filled_by(6, level => stone.dry_radius(F32(level)))
  expect radii[0] == 5 and radii[3] == 2.5 and radii[4] == 0 and radii[5] == 0
  expect radii[0] > radii[1] > radii[2] > radii[3]
}

test "each seed has its own stones, and always the same ones" {
  layouts = List.filled_by(16, seed => World.new(seed).stones.all)
  for seed, stones in layouts {
    expect World.new(seed).stones.all == stones
    expect layouts.count(others => others.any(other => stones.has(other))) == 1
  }
}

// It's true if a stone dropped.
fn drop_at(edit voyage: Voyage, place: Vec2) -> Bool {
  before = voyage.world.stones.next_id
  voyage.tap_at(:stone, place)
  voyage.step()
  voyage.world.stones.next_id > before
}

fn dry_dropped(stones: Stones) -> List<Int> {
  stones.islets(0).all.map(islet => islet.stone).filter(id => id >= stone_count)
}

test "a stone drops just where it's 3 spacings clear of every ant, bank and stone" (x: i8, y: i8) {
  set_time_limit(5m)
  world = World.new(3)
  var stones = copy world.stones
  at = world.stones.all[0].at + vec2(F32(x), F32(y)) / 3
  has_dropped = stones.drop(at, world.ants)

  stone = Stone { id: 0, at, radius: 5, height: 5 }
  to_bank = List.filled_by(
    120,
    turn => water_beyond(Stone { ..stone, radius: 0 }, direction(F32(turn) * tau / 120)) - 5,
  )
  is_near_ant = world.ants.bodies.any(body => (body.at - at).length() < 8)
  is_near_stone = world.stones.all.any(other => (other.at - at).length() < other.radius + 8)
  expect has_dropped == (stones.refusal is none)
    and stones.all.size == stone_count + Int(has_dropped)
  expect match stones.refusal {
    some(:ant) => is_near_ant
    some(:stone) => is_near_stone
    some(:bank) => to_bank.any(gap => gap < 3.4)
    none => not is_near_ant and not is_near_stone and to_bank.all(gap => gap >= 3)
  }
}

test "a press on the raft, the meadow or a stone drops nothing, even in the flood, and says why" {
  var voyage = Voyage(3, 0)
  if each(false, true) {
    voyage.world.start_rain()
    voyage.wait(9)
  }

  middle = center_of(voyage.world)
  (place, obstacle) = each(
    (middle, Obstacle.ant),
    (middle + river.landward(middle) * 50, Obstacle.bank),
    (voyage.world.stones.all[0].at, Obstacle.stone),
  )
  expect not drop_at(edit voyage, place) and voyage.world.stones.refusal == obstacle
  voyage.wait(5)
  expect voyage.world.stones.refusal is none
}

test "a dropped stone lasts for 40 seconds, and a fourth makes the oldest sink" {
  world = without_stones(1)
  var stones = copy world.stones
  for k in 0..4 {
    expect dry_dropped(stones).size == k
    expect stones.drop(river.midstream(F32(k)), world.ants)
    for _ in 0..90 { stones.step() }
  }

  expect stones.all.all(stone => stone.radius == 5 and stone.height == 5)
  expect dry_dropped(stones) == [19, 20, 21]
  for _ in 0..38 * 60 + 25 { stones.step() }
  expect dry_dropped(stones) == [21] and stones.all.last()?.dry_radius(0) == 5
  for _ in 0..5 * 60 { stones.step() }
  expect stones.all.is_empty()
}

test "holding the press down drops one stone, with a splash" {
  var world = without_stones(1)
  for k in 0..60 {
    world.step(Pointer { uv: vec2(0.3, 0.1 + F32(k) * 0.01), is_pressed: true, tool: :stone })
    if k == 0 { expect world.surface.rings.any(ring => ring.reach > 20) }
  }

  expect world.stones.all.size == 1
}

// Drops a stone straight downstream of the raft's middle, with 8 spacings of water between them.
fn drop_ahead(edit voyage: Voyage) -> Bool {
  (middle, ants) = (center_of(voyage.world), voyage.world.ants)
  var stone = Stone { id: 0, at: middle, radius: 5, height: 5 }
  while stone.gap_to_ants(ants) < 8 { stone.at += river.downstream(middle) * 0.1 }
  drop_at(edit voyage, stone.at)
}

test "the raft gets round a stone that's dropped in its way, and is whole once the stone has gone" {
  set_time_limit(10m)
  var voyage = Voyage(each(0, 1, 2, 3, 4, 22), 3), has_touched = false
  while not drop_ahead(edit voyage) { voyage.wait(1) }  // Another stone may be there already.
  stone = voyage.world.stones.all[stone_count]
  for _ in 0..60 * 6 {
    for _ in 0..10 { voyage.step() }
    has_touched = has_touched or touches(voyage.world, stone)
  }

  world = voyage.world
  expect has_touched and world.stones.all.size == stone_count
  apart = strays(world) + world.ants.census.swimming
  expect apart < 30 or world.shore.tower is not none
}

test "the raft lets go of a stone that sinks under its scouts" {
  set_time_limit(5m)
  var voyage = Voyage(1, 0)
  voyage.world = without_stones(1)
  expect drop_ahead(edit voyage)
  voyage.wait_until(20, now => on_stones(now).size >= 5)
  for k in 1..=3 { expect drop_at(edit voyage, river.midstream(F32(k))) }
  voyage.wait_until(1, now => now.raft.scouts.visit is none)
  voyage.wait_until(2, now => now.ants.census.ashore == 0)
  voyage.expect_landing()
}

test "the limits hold among stones, through any dropping, stirring, towing, cutting and rain" (
  seed: u16,
) {
  set_time_limit(20m)
  var voyage = Voyage(seed, 2)
  kinds = [Trouble.penned_by_stones, :rammed_at_stone, :towed_at_stone, :cut, :flooded, :left_alone]
  make_trouble(edit voyage, seed, kinds, 4)
}
