test "a step ends with far grips let go and far riders in the water, and near ones as they were" {
  var ants = Ants.new(1, Vec2.zero())
  for ant in 0..3 { expect ants.colony.become(ant, :hull) }
  for other in 1..3 {
    ants.colony.link(0, other)
    expect ants.colony.become(10 + other, :riding(0))
  }

  (ants.bodies[1].at, ants.bodies[11].at) = (vec2(3.5, 0), vec2(0, 3.5))
  (ants.bodies[2].at, ants.bodies[12].at) = (vec2(-4.5, 0), vec2(0, -4.5))
  ants.end_step()
  expect ants.colony.grips.of(0) == [1] and ants.colony.grips.of(2).is_empty()
  expect ants.colony.roles[11] == :riding(0) and ants.colony.roles[12] == :swimming
}

test "an ant stays in the hull while its rider couldn't reach the back that it's holding" {
  var ants = Ants.new(1, Vec2.zero())
  expect ants.colony.become(0, :hull) and ants.colony.become(1, :hull)
  expect ants.colony.become(10, :riding(0))
  ants.colony.link(0, 1)

  (ants.bodies[10].at, ants.bodies[1].at) = (vec2(-1.5, 0), vec2(3, 0))
  expect not ants.leave_hull(0)
  ants.bodies[10].at = vec2(-0.5, 0)
  expect ants.leave_hull(0)
  ants.end_step()
  expect ants.colony.roles[10] == :riding(1)
}
