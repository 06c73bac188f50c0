import shading { Vec2, vec2 }
import ./hand { Pointer }
import ./launch
import ./river
import ./testing/survey { center_of, cover, uv_of }
import ./testing/voyage { Voyage }

fn run(edit ants: Ants, steps: Int, water: fn(Vec2) -> Vec2) {
  for _ in 0..steps {
    for edit body in ants.bodies { body.water = water(body.at) }
    ants.begin_step()
    step(edit ants)
  }
}

fn grip_lengths(ants: Ants) -> List<F32> {
  var lengths = List<F32>()
  for ant in 0..ant_count {
    for other in ants.colony.grips.of(ant) { lengths.push(ants.offset(ant, other).length()) }
  }

  lengths
}

test "the raft drifts with the water, and keeps its shape in an uneven current" {
  var ants = launch.raft(1, Vec2.zero())
  grips = grip_lengths(ants).size
  run(edit ants, 180, at => vec2(2 + at.y * 0.05, 0))
  expect ants.hull_center() is some(center) and 4 < center.x < 6
  expect grip_lengths(ants).size == grips and grip_lengths(ants).all(length => 0.9 < length < 1.1)
}

test "water that pulls hard enough tears the raft" {
  var ants = launch.raft(1, Vec2.zero())
  run(edit ants, 90, at => vec2(if at.x < 0 { -60 } else { 60 }, 0))
  expect ants.hull.near(Vec2.zero(), 2).is_empty()
  expect grip_lengths(ants).all(length => length < longest_grip)
}

test "a heap spreads out within a second, even if its ants are dazed and too laden to leave" {
  var ants = Ants.new(1, Vec2.zero())
  daze = each(0, 3)
  for ant in 100..200 {
    expect ants.colony.become(ant, :hull)
    for rider in [ant + 100, ant + 200] { expect ants.colony.become(rider, :riding(ant)) }
    ants.bodies[ant].daze = F32(daze)
  }

  run(edit ants, 60, _ => Vec2.zero())
  for ant in 100..200 { expect ants.hull.near(ants.bodies[ant].at, 1).size <= 15 }
}

test "the raft is still a sheet after ten minutes of rain" {
  set_time_limit(20m)
  (seed, start) = each((1, 2), (2, 30), (3, 2), (4, 30))
  var voyage = Voyage(seed, start)
  before = cover(voyage.world.ants)
  for _ in 0..10 * 60 * 60 {
    voyage.world.start_rain()
    voyage.step()
  }

  expect cover(voyage.world.ants) >= before * 2 / 3
}

test "stirring that keeps ramming the raft against a bank doesn't heap it up" {
  set_time_limit(10m)
  var voyage = Voyage(1, 2)
  is_raining = each(false, true)  // In the rain, nobody escapes ashore.
  for k in 0..20 * 60 {
    if is_raining { voyage.world.start_rain() }
    middle = center_of(voyage.world)
    place = middle + river.landward(middle) * (F32(k % 4) * 6 - 10)
    voyage.step(Pointer { uv: uv_of(voyage.world, place), is_pressed: k % 4 != 3, tool: :stir })
  }
}
