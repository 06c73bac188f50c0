// The raft among the stones. A Voyage fails if an ant is afloat inside one, a rider is dropped,
// one of the young jumps or the hull heaps up.
import ./river
import ./testing/survey { center_of, middle_ant, touches }
import ./testing/voyage { Ram, Voyage }

test "a raft that's stirred on to a stone as hard as can be stays a sheet, and off the stone" {
  set_time_limit(10m)
  (seed, period, length) = each((1, 9, 36), (6, 16, 24), (8, 4, 60), (13, 30, 60))
  var voyage = Voyage(seed, 2), steps_touching = 0
  stone = voyage.world.stones.all[0]
  for _ in 0..20 * 60 {
    voyage.ram(Ram.centered(period, F32(length)), toward: stone.at)
    if touches(voyage.world, stone) { steps_touching += 1 }
  }

  expect steps_touching > 5 * 60
  voyage.expect_landing()
}

test "stirring steers the raft clear of a stone that it would have met" {
  set_time_limit(5m)
  var voyage = Voyage(12, 0), has_touched = false
  stone = voyage.world.stones.all[0]
  is_steered = each(true, false)
  for k in 0..25 * 60 {
    if is_steered and k < 6 * 60 {
      voyage.ram(Ram.centered(30, 20), toward: center_of(voyage.world) - river.landward(stone.at))
    } else {
      voyage.step()
    }

    has_touched = has_touched or touches(voyage.world, stone)
  }

  expect has_touched != is_steered
}

test "a stem can be led over a stone, but the ants let go of it there" {
  set_time_limit(10m)
  var voyage = Voyage(each(1, 6), 2)
  (stone, speed) = (voyage.world.stones.all[0], each(3, 12))
  way = (stone.at - center_of(voyage.world)).normalize_or_zero()
  start = center_of(voyage.world) + way * 10
  for _ in 0..90 { voyage.hold_stem_at(start) }
  expect voyage.world.raft.is_moored()

  // It's drawn to the top of the stone, and rests there.
  var place = start, has_touched = false
  while (place - stone.at).dot(way) < 0 {
    place += way * (F32(speed) / 60)
    voyage.hold_stem_at(place)
    has_touched = has_touched or touches(voyage.world, stone)
  }

  for _ in 0..120 { voyage.hold_stem_at(stone.at) }
  expect has_touched and (voyage.world.stems.all[0].tip() - stone.at).length() < 1
  expect not voyage.world.raft.is_moored() and voyage.world.raft.lure is none
  voyage.tow(stone.at, way * F32(speed), 2)
  voyage.expect_landing()
}

test "the flood covers every stone, and one that comes up under the raft parts it" {
  set_time_limit(10m)
  var voyage = Voyage(each(3, 7, 11, 15), 0)
  stone = voyage.world.stones.all[0]
  voyage.world.start_rain()
  while voyage.world.weather.is_raining() or voyage.world.weather.level > stone.height + 0.02 {
    // It allows for the way that the raft is already going.
    middle = middle_ant(voyage.world)
    aim = stone.at - voyage.world.ants.bodies[middle].velocity * 2
    voyage.ram(Ram.centered(30, min((aim - center_of(voyage.world)).length(), 12)), toward: aim)
    if voyage.world.weather.level > 8.5 {
      expect voyage.world.stones.islets(voyage.world.weather.level).all.is_empty()
    }
  }

  expect voyage.world.ants.hull.near(stone.at, 2).size > 5
  touched = voyage.drift_to_bank(_ => {})
  expect touched.has(stone.id)
  voyage.expect_landing()
}
