import ./colony { Cradle }
import ./testing/survey { center_of }
import ./testing/voyage { Voyage }

test "young aren't passed to or from a rider that's still drawn some way off" {
  var ants = Ants.new(1, Vec2.zero())
  expect ants.colony.become(100, :hull) and ants.colony.become(0, :riding(100))
  ants.bodies[0].lag = vec2(3, 0)
  expect not lay_on(edit ants, 0, 100)
  ants.bodies[0].lag = Vec2.zero()
  expect lay_on(edit ants, 0, 100)

  ants.bodies[0].lag = vec2(3, 0)
  expect not lift(edit ants, 0, 0)
  ants.bodies[0].lag = Vec2.zero()
  expect lift(edit ants, 0, 0)
}

test "nurses move the young about, and keep them near the middle of the raft" {
  var voyage = Voyage(2, 0)
  before: List<Cradle> = voyage.world.ants.colony.young
  voyage.wait(30)

  center = center_of(voyage.world)
  var moved = 0
  for young, cradle in voyage.world.ants.colony.young {
    if cradle != before[young] { moved += 1 }
    if cradle is :on_deck(_) {
      expect (place_of(voyage.world.ants, young) - center).length() < 10
    }
  }

  expect moved > 10 and voyage.world.ants.colony.young.count(cradle => cradle is :on_deck(_)) > 40
}
