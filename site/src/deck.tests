import shading { vec2 }

test "a rider crosses a stretched grip only if it can reach the other back" {
  var ants = Ants.new(1, Vec2.zero())
  expect ants.colony.become(0, :hull) and ants.colony.become(1, :hull)
  expect ants.colony.become(10, :riding(0))
  ants.colony.link(0, 1)

  (behind, host) = each((0.5, 1), (1.5, 0))
  (ants.bodies[10].at, ants.bodies[1].at) = (vec2(-F32(behind), 0), vec2(3, 0))
  if each(true, false) {
    wander(edit ants, 10, 0)
  } else {
    follow(edit ants, 10, 0, Trail.to([1], ants.colony.grips))
  }

  ants.end_step()
  expect ants.colony.roles[10] == :riding(host)
}
