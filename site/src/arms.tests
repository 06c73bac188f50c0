import ./testing/survey { center_of }
import ./testing/voyage { Voyage }

test "an arm grows well beyond the raft, and shrinks back once it gives up" {
  var voyage = Voyage(1, 0)
  voyage.wait(4)
  first = voyage.world.raft.arms.growing[0].id

  var tip = Vec2.zero()
  while voyage.world.raft.arms.growing.first_where(arm => arm.id == first) is some(arm) {
    tip = voyage.world.ants.bodies[arm.tip].at - center_of(voyage.world)
    voyage.step()
  }

  built = voyage.world.ants.bodies.count(body => body.arm == first)
  expect tip.length() > 23 and built > 20
  voyage.wait(12)
  expect voyage.world.ants.bodies.count(body => body.arm == first) < built / 2
}
