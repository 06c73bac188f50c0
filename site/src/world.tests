import ./colony { Role }

pub fn run(edit world: World, seconds: Int) {
  for _ in 0..seconds * 60 { world.step() }
}

test "ants cycle between deck and hull, and the raft stays in one piece" {
  var world = World.new(1)
  before: List<Role> = world.ants.colony.roles
  run(edit world, 15)
  world.find_heart()  // The last trail was laid before the newest ants joined.

  var joined = 0, rose = 0
  for ant, role in world.ants.colony.roles {
    if role == :hull and before[ant] != :hull { joined += 1 }
    if role is :riding(_) and before[ant] == :hull { rose += 1 }
    if role == :hull { expect world.heart.reaches(ant) }
  }

  expect joined > 60 and rose > 60
  expect world.ants.census.hull + world.ants.census.riding == ant_count
}
