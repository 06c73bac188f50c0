import ./testing/survey { strays, touches }
import ./testing/voyage { Voyage }

test "rain in the middle of a landing leaves nobody behind" {
  set_time_limit(5m)
  var voyage = Voyage(2, 0)
  voyage.wait_until(180, now => now.ants.colony.young.count(cradle => cradle is :on_land(_)) > 20)
  voyage.world.start_rain()
  voyage.wait_until(70, now => now.shore.tower is none)
  expect not voyage.world.ants.colony.young.any(cradle => cradle is :on_land(_))
  voyage.wait_until(20, now => now.ants.census.swimming == 0 and strays(now) < 10)
}

test "a melting tower makes its raft on the water, with every ant and all the young" {
  set_time_limit(10m)
  var voyage = Voyage(each(2, 3, 5, 7), 0)
  voyage.expect_landing()
  voyage.wait_until(30, now => now.weather.is_raining())
  voyage.wait_until(60, now => not now.weather.is_raining())
  voyage.wait_until(30, now => now.weather.allows_landing())

  world = voyage.world
  expect world.ants.census.hull + world.ants.census.riding == ant_count
  expect not world.ants.colony.young.any(cradle => cradle is :on_land(_))

  // It's in one piece, unless a stone has just come up under it. Then it soon joins up.
  is_on_stone = world.stones.all.any(stone => touches(world, stone))
  voyage.wait_until(if is_on_stone { 40 } else { 0 }, now => strays(now) < 10)
}
