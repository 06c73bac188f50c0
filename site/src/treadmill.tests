import ./colony { Role }
import ./testing/survey { middle_ant }
import ./testing/voyage { Voyage }

test "ants cycle between deck and hull, and the raft stays in one piece" {
  var voyage = Voyage(1, 0)
  before: List<Role> = voyage.world.ants.colony.roles
  voyage.wait(15)

  // The raft's own trail was laid before the newest ants joined.
  world = voyage.world
  heart = Trail.to([middle_ant(world)], world.ants.colony.grips)

  var joined = 0, rose = 0
  for ant, role in world.ants.colony.roles {
    if role == :hull and before[ant] != :hull { joined += 1 }
    if role is :riding(_) and before[ant] == :hull { rose += 1 }
    if role == :hull { expect heart.reaches(ant) }
  }

  expect joined > 60 and rose > 60
  expect world.ants.census.hull + world.ants.census.riding == ant_count
}
