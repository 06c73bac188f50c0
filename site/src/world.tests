import shading { Vec2 }
import ./colony { Cradle, Role }

pub fn run(edit world: World, seconds: Int) {
  for _ in 0..seconds * 60 { world.step() }
}

test "ants cycle between deck and hull, and the raft stays in one piece" {
  var world = World.new(1)
  before: List<Role> = world.ants.colony.roles
  run(edit world, 15)
  world.find_heart()  // The last trail was laid before the newest ants joined.

  var joined = 0, rose = 0
  for ant, role in world.ants.colony.roles {
    if role == :hull and before[ant] != :hull { joined += 1 }
    if role is :riding(_) and before[ant] == :hull { rose += 1 }
    if role == :hull { expect world.heart.reaches(ant) }
  }

  expect joined > 60 and rose > 60
  expect world.ants.census.hull + world.ants.census.riding == ant_count
}

test "an arm grows well beyond the raft, and shrinks back once it gives up" {
  var world = World.new(1)
  run(edit world, 4)
  first = world.arms.growing[0].id

  var tip = Vec2.zero()
  while world.arms.growing.first_where(arm => arm.id == first) is some(arm) {
    tip = world.ants.bodies[arm.tip].at - (world.ants.hull_center() else panic("there's a hull"))
    world.step()
  }

  built = world.ants.bodies.count(body => body.arm == first)
  expect tip.length() > 23 and built > 20
  run(edit world, 12)
  expect world.ants.bodies.count(body => body.arm == first) < built / 2
}

test "nurses move the young about, and keep them near the middle of the raft" {
  var world = World.new(2)
  before: List<Cradle> = world.ants.colony.young
  run(edit world, 30)

  center = world.ants.hull_center() else panic("there's a hull")
  var moved = 0
  for young, cradle in world.ants.colony.young {
    if cradle != before[young] { moved += 1 }
    if cradle is :on_deck(_) {
      expect (brood.place_of(world.ants, young) - center).length() < 10
    }
  }

  expect moved > 10 and world.ants.colony.young.count(cradle => cradle is :on_deck(_)) > 40
}
