// The raft at the water's edge. A Voyage fails if an ant stays aground, or the hull heaps up.
import shading { vec2 }
import ./testing/survey { is_aground }
import ./testing/trouble { make_trouble }
import ./testing/voyage { Ram, Voyage }
import ./world { World }

fn count_aground(world: World) -> Int {
  List.filled_by(ant_count, ant => is_aground(world, ant)).count(is_so => is_so)
}

test "a raft that's towed gently on to the meadow stops at the bank, and the colony still lands" {
  set_time_limit(10m)
  var voyage = Voyage(each(4, 5), 2)
  voyage.hold(:grass, vec2(0.6, 0.5), steps: 120)
  expect voyage.world.raft.is_moored()
  tip = voyage.world.stems.all[0].tip()
  voyage.tow(tip, vec2(-0.866, 0.5) * 3, 20)
  expect river.height(voyage.world.stems.all[0].tip()) > 10 and count_aground(voyage.world) == 0
  voyage.expect_landing()
}

test "a quick drag on to the meadow leaves the raft in the water, and the colony still lands" {
  set_time_limit(10m)
  var voyage = Voyage(each(4, 5), 0)
  voyage.hold(:grass, vec2(0.56, 0.5), steps: 120)
  expect voyage.world.raft.is_moored()
  voyage.drag(:grass, vec2(0.56, 0.5), vec2(0.1, 0.5), 60)
  voyage.hold(:grass, vec2(0.1, 0.5), steps: each(60, 0))  // Time for the stem to catch up.
  voyage.wait(30)
  expect count_aground(voyage.world) == 0
  voyage.expect_landing()
}

fn touches_bank(world: World) -> Bool {
  List.filled_by(ant_count, ant => ant).any(ant => {
    world.ants.is_hull(ant) and river.height(world.ants.bodies[ant].at) > world.weather.level - 1
  })
}

test "a raft that's stirred hard against a bank, or into a cove, stays a sheet on the water" {
  set_time_limit(10m)
  (seed, ram) = each(
    (1, Ram { period: 16, behind: 14, length: 24 }),
    (4, Ram { period: 30, behind: 14, length: 24 }),
    (28, Ram { period: 4, behind: 3, length: 36, slant: -0.25 }),
  )

  var voyage = Voyage(seed, 2), has_touched = false
  is_raining = each(false, true)
  for _ in 0..35 * 60 {  // In the rain, the glancing strokes take 29 seconds to get there.
    if is_raining { voyage.world.start_rain() }
    voyage.ram(ram)
    has_touched = has_touched or touches_bank(voyage.world)
  }

  expect has_touched
}

fn make_trouble_at_bank(seed: Int, times: Int) {
  var voyage = Voyage(seed, 0)
  make_trouble(edit voyage, seed, [:towed_anywhere, :rammed_at_bank, :cut, :flooded], times)
}

test "the limits hold at the bank, through any towing, stirring, cutting and rain" (seed: u16) {
  set_time_limit(20m)
  make_trouble_at_bank(seed, 4)
}

test "a raft that's rammed at speed into shallow water isn't crushed into a heap" {
  set_time_limit(10m)
  make_trouble_at_bank(each(163, 233), 7)
}
