import shading { Vec2, vec2 }
import ./launch

fn run(edit ants: Ants, steps: Int, water: fn(Vec2) -> Vec2) {
  for _ in 0..steps {
    for edit body in ants.bodies { body.water = water(body.at) }
    ants.begin_step()
    step(edit ants)
  }
}

fn grip_lengths(ants: Ants) -> List<F32> {
  var lengths = List<F32>()
  for ant in 0..ant_count {
    for other in ants.colony.grips.of(ant) { lengths.push(ants.offset(ant, other).length()) }
  }

  lengths
}

test "the raft drifts with the water, and keeps its shape in an uneven current" {
  var ants = launch.raft(1, Vec2.zero())
  grips = grip_lengths(ants).size
  run(edit ants, 180, at => vec2(2 + at.y * 0.05, 0))
  expect ants.hull_center() is some(center) and 4 < center.x < 6
  expect grip_lengths(ants).size == grips and grip_lengths(ants).all(length => 0.9 < length < 1.1)
}

test "water that pulls hard enough tears the raft" {
  var ants = launch.raft(1, Vec2.zero())
  run(edit ants, 90, at => vec2(if at.x < 0 { -60 } else { 60 }, 0))
  expect ants.hull.near(Vec2.zero(), 2).is_empty()
  expect grip_lengths(ants).all(length => length < longest_grip)
}

test "a heap spreads out within a second, even if its ants are dazed and too laden to leave" {
  var ants = Ants.new(1, Vec2.zero())
  daze = each(0, 3)
  for ant in 100..200 {
    expect ants.colony.become(ant, :hull)
    for rider in [ant + 100, ant + 200] { expect ants.colony.become(rider, :riding(ant)) }
    ants.bodies[ant].daze = F32(daze)
  }

  run(edit ants, 60, _ => Vec2.zero())
  for ant in 100..200 { expect ants.hull.near(ants.bodies[ant].at, 1).size <= 15 }
}
