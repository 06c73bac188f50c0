// The search for a bank, when the raft is left alone.
import ./stones { without_stones }
import ./testing/survey { center_of, middle_ant }
import ./testing/voyage { Voyage }
import ./world { World }

pub fn search_seconds(raft: Raft) -> F32 { raft.seconds_adrift }

// A drifting raft covers up to 3.5 spacings in a second, and its bulk is about 17 in radius.
fn expect_an_arm_holds_in_time(edit voyage: Voyage) {
  for second in 0..120 {
    if second < 60 {
      expect voyage.world.raft.course(voyage.world.raft.center) == Vec2.zero()
    }

    (before, next_second) = (center_of(voyage.world), voyage.world.ants.steps + 60)
    voyage.wait_until(2, now => now.raft.is_moored() or now.ants.steps == next_second)
    expect (center_of(voyage.world) - before).length() < 4
    if voyage.world.raft.is_moored() { break }
  }

  expect voyage.world.raft.is_moored()
  expect voyage.world.raft.moorings.holds.all(
    hold => (hold.at - center_of(voyage.world)).length() > 20
  )
}

test "an arm holds a bank within two minutes, and the raft doesn't rush there" {
  set_time_limit(10m)
  var voyage = Voyage(each(0..=15), 0)
  expect_an_arm_holds_in_time(edit voyage)
}

test "left alone, voyage after voyage ends with every ant and all the young on land" {
  set_time_limit(10m)
  var voyage = Voyage(each(1..=16), 0)
  voyage.wait_until(120, now => now.raft.is_moored())
  voyage.wait_until(100, now => now.ants.census.ashore == ant_count)
  voyage.wait_until(10, now => now.ants.colony.young.all(cradle => cradle is :on_land(_)))
  expect voyage.world.shore.tower is not none and not voyage.world.weather.is_raining()
}

fn finds_a_bank(seed: Int, seconds: F64) -> Bool {
  var world = World.new(seed)
  while not world.raft.is_moored() and world.time < seconds { world.step() }
  world.raft.is_moored()
}

test "most voyages find a bank within 100 seconds" {
  set_time_limit(10m)
  expect List.filled_by(16, k => 17 + k).count(seed => finds_a_bank(seed, 100.0)) >= 10
}

test "a row of stones doesn't keep the raft from the bank until the last moment" {
  set_time_limit(5m)
  var voyage = Voyage(45, 0)
  voyage.wait_until(90, now => now.raft.is_moored())
}

test "after each flood, an arm holds within two minutes again" {
  set_time_limit(10m)
  var voyage = Voyage(each(1, 5), 0)
  expect_an_arm_holds_in_time(edit voyage)
  for _ in 0..2 {
    voyage.wait_until(170, now => now.weather.is_raining())
    voyage.wait_until(100, now => now.weather.allows_landing())
    expect_an_arm_holds_in_time(edit voyage)
  }
}

// How fast the ant in the middle of the raft is paddling for the nearer bank.
fn paddling_speed(world: World) -> F32 {
  ant = middle_ant(world)
  body = world.ants.bodies[ant]
  (body.water - river.current(body.at)).dot(river.landward(body.at))
}

test "in open water, the raft only drifts for the first minute, and then eases into paddling" {
  set_time_limit(5m)
  var voyage = Voyage.of(without_stones(4))
  for _ in 0..60 {
    expect voyage.world.raft.arms.growing.size <= 3  // A fourth only grows to answer a lure.
    voyage.wait(1)
    expect paddling_speed(voyage.world).abs() < 0.05
  }

  for _ in 0..12 {
    before = paddling_speed(voyage.world)
    voyage.wait(1)
    expect (paddling_speed(voyage.world) - before).abs() < 0.15
  }

  expect paddling_speed(voyage.world) > 0.5
}
