// The search for a bank, when the raft is left alone.
import ./steering { main_course }
import ./stones { without_stones }
import ./testing/survey { center_of, is_in_one_tower, middle_ant, on_stones }
import ./testing/voyage { Voyage }
import ./world { World }

// Only this module can read it, for the tests of scouts.
pub fn search_seconds(raft: Raft) -> F32 { raft.seconds_adrift }

// Whether the raft touched a stone in the voyage's first minute, and whether scouts climbed one.
data Search { has_met_stone: Bool, has_scouted: Bool }

// An arm has to hold in time, with no rush, and with no paddling for the first minute. A drifting
// raft covers up to 3.5 spacings in a second, and its bulk is about 17 in radius.
fn search_for_bank(edit voyage: Voyage) -> Search {
  start = voyage.world.ants.steps
  var before = center_of(voyage.world), has_scouted = false
  touched = voyage.drift_to_bank(now => {
    steps = now.ants.steps - start
    if steps % 6 == 0 { has_scouted = has_scouted or on_stones(now).size >= 5 }
    if steps % 60 == 0 or now.raft.is_moored() {
      if steps < 60 * 60 and not now.raft.is_moored() {
        expect main_course(now.raft.steering, now.raft.bearings()) == Vec2.zero()
      }

      expect (center_of(now) - before).length() < 4
      before = center_of(now)
    }
  })

  world = voyage.world
  expect world.raft.moorings.holds.all(hold => (hold.at - center_of(world)).length() > 20)
  Search { has_met_stone: touched.any((_, time) => time < 60), has_scouted }
}

test "left alone, most rafts scout a stone, and all get clear, hold a bank in time and land" {
  set_time_limit(20m)
  var searches = List<Search>()
  for seed in 0..=16 {
    var voyage = Voyage(seed, 0)
    searches.push(search_for_bank(edit voyage))
    voyage.wait_until(100, now => now.ants.census.ashore == ant_count)
    voyage.wait_until(10, is_in_one_tower)
    expect not voyage.world.weather.is_raining()
  }

  expect searches.count(search => search.has_met_stone) >= 13
  expect searches.count(search => search.has_scouted) >= 9
}

fn finds_a_bank(seed: Int, seconds: F64) -> Bool {
  var world = World.new(seed)
  while not world.raft.is_moored() and world.time < seconds { world.step() }
  world.raft.is_moored()
}

test "most voyages find a bank within 100 seconds" {
  set_time_limit(10m)
  expect List.filled_by(16, k => 17 + k).count(seed => finds_a_bank(seed, 100.0)) >= 10
}

test "a row of stones doesn't keep the raft from the bank until the last moment" {
  set_time_limit(5m)
  var voyage = Voyage(45, 0)
  voyage.wait_until(90, now => now.raft.is_moored())
}

test "after each flood, an arm holds within two minutes again" {
  set_time_limit(10m)
  var voyage = Voyage(each(1, 5), 0)
  _ = search_for_bank(edit voyage)
  for _ in 0..2 {
    voyage.wait_until(170, now => now.weather.is_raining())
    voyage.wait_until(100, now => now.weather.allows_landing())
    _ = search_for_bank(edit voyage)
  }
}

// How fast the ant in the middle of the raft is paddling for the nearer bank.
fn paddling_speed(world: World) -> F32 {
  ant = middle_ant(world)
  body = world.ants.bodies[ant]
  (body.water - river.current(body.at)).dot(river.landward(body.at))
}

test "in open water, the raft only drifts for the first minute, and then eases into paddling" {
  set_time_limit(5m)
  var voyage = Voyage.of(without_stones(4))
  for _ in 0..60 {
    expect voyage.world.raft.arms.growing.size <= 3  // A fourth only grows to answer a lure.
    voyage.wait(1)
    expect paddling_speed(voyage.world).abs() < 0.05
  }

  for _ in 0..12 {
    before = paddling_speed(voyage.world)
    voyage.wait(1)
    expect (paddling_speed(voyage.world) - before).abs() < 0.15
  }

  expect paddling_speed(voyage.world) > 0.5
}
