import shading { vec2 }
import ./colony { Role }

test "a rider crosses a stretched grip only if it can reach the other back" {
  var ants = Ants.new(1, Vec2.zero())
  expect ants.colony.become(0, :hull) and ants.colony.become(1, :hull)
  expect ants.colony.become(10, :riding(0))
  ants.colony.link(0, 1)

  (behind, is_wandering) = (each(0.5, 1.5), each(true, false))
  (ants.bodies[10].at, ants.bodies[1].at) = (vec2(-F32(behind), 0), vec2(3, 0))
  if is_wandering {
    wander(edit ants, 10, 0)
  } else {
    follow(edit ants, 10, 0, Trail.to([1], ants.colony.grips))
  }

  ants.end_step()

  // A wanderer that can go no farther has met the edge, and joins the hull there.
  if_stopped: Role = if is_wandering { :hull } else { :riding(0) }
  expect ants.colony.roles[10] == (if behind < 1 { :riding(1) } else { if_stopped })
}
