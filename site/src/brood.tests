test "young aren't passed to or from a rider that's still drawn some way off" {
  var ants = Ants.new(1, Vec2.zero())
  expect ants.colony.become(100, :hull) and ants.colony.become(0, :riding(100))
  ants.bodies[0].lag = vec2(3, 0)
  expect not lay_on(edit ants, 0, 100)
  ants.bodies[0].lag = Vec2.zero()
  expect lay_on(edit ants, 0, 100)

  ants.bodies[0].lag = vec2(3, 0)
  expect not lift(edit ants, 0, 0)
  ants.bodies[0].lag = Vec2.zero()
  expect lift(edit ants, 0, 0)
}
