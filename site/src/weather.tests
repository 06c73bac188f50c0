import shading { vec2 }
import ./testing/survey { strays, touches }
import ./testing/voyage { Voyage }

test "the rain begins 24 seconds after the tally first has every ant ashore" {
  set_time_limit(5m)
  var voyage = Voyage(each(1, 4, 5), 0)
  voyage.wait_until(220, now => now.ants.census.ashore == ant_count)
  landed = voyage.world.time
  voyage.wait_until(25, now => now.weather.is_raining())
  expect (voyage.world.time - landed - 24).abs() < 0.1
}

// How long the rain takes to come, if it's within ten minutes, while a tower has every ant at its
// foot but one, which is afloat this far off.
fn seconds_until_rain(distance: F32) -> F32? {
  tower = Tower.near(river.midstream(0), 0)
  var ants = Ants.new(1, tower.foot), weather = Weather()
  expect ants.become(100, :swimming)
  ants.bodies[100].at = tower.foot + vec2(0, distance)
  ants.begin_step()
  for step in 1..=600 * 60 {
    weather.step(ants, tower)
    if weather.is_raining() { return F32(step) / 60 }
  }

  none
}

test "the rain waits 170 seconds for a straggler, and for ever if it's over 100 spacings off" {
  set_time_limit(2m)
  expect seconds_until_rain(99) is some(seconds) and (seconds - 170).abs() < 1
  expect seconds_until_rain(101) is none
}

test "rain in the middle of a landing leaves nobody behind" {
  set_time_limit(5m)
  var voyage = Voyage(2, 0)
  voyage.wait_until(180, now => now.ants.colony.young.count(cradle => cradle is :on_land(_)) > 20)
  voyage.world.start_rain()
  voyage.wait_until(70, now => now.shore.tower is none)
  expect not voyage.world.ants.colony.young.any(cradle => cradle is :on_land(_))
  voyage.wait_until(20, now => now.ants.census.swimming == 0 and strays(now) < 10)
}

test "a melting tower makes its raft on the water, with every ant and all the young" {
  set_time_limit(10m)
  var voyage = Voyage(each(2, 3, 5, 7), 0)
  voyage.expect_landing()
  voyage.wait_until(30, now => now.weather.is_raining())
  voyage.wait_until(60, now => not now.weather.is_raining())
  voyage.wait_until(30, now => now.weather.allows_landing())

  world = voyage.world
  expect world.ants.census.hull + world.ants.census.riding == ant_count
  expect not world.ants.colony.young.any(cradle => cradle is :on_land(_))

  // It's in one piece, unless a stone has just come up under it. Then it soon joins up.
  is_on_stone = world.stones.all.any(stone => touches(world, stone))
  voyage.wait_until(if is_on_stone { 40 } else { 0 }, now => strays(now) < 10)
}
