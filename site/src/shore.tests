import shading { vec2 }

// Here the river runs down the screen, and both of these places are dry.
fn near_bank() -> Vec2 { river.midstream(0) + vec2(50, 0) }
fn far_bank() -> Vec2 { river.midstream(0) - vec2(50, 0) }

type Camp { ants: Ants, shore: Shore = Shore() }

// The whole colony is at a tower on the near bank, and the young are in their beds.
fn Camp.new() -> Camp {
  var camp = Camp { ants: Ants.new(1, near_bank()) }
  expect camp.ants.become(100, :swimming)
  camp.shore.receive(edit camp.ants, 100, near_bank(), none, 0)
  camp.wait(8)
  expect camp.ants.colony.young.all(cradle => cradle is :on_land(_))
  camp
}

fn Camp.wait(edit self, seconds: Int) {
  for _ in 0..seconds * 60 {
    @ants.begin_step()
    @shore.step(edit @ants, Stems(), Weather(), Islets {})
  }
}

fn Camp.strand(edit self, ant: AntId, at: Vec2) {
  (@ants.bodies[ant].at, @shore.chores[ant]) = (at, :marching)
}

test "an ant that's on the far bank swims for the tower, though young lie in their beds" {
  var camp = Camp()
  camp.strand(500, far_bank())
  camp.wait(5)
  expect camp.ants.colony.roles[500] == :swimming
}

test "if they're all knocked into deep water, just one adult stays for each of the young" {
  var camp = Camp()
  for ant in 0..ant_count { camp.strand(ant, river.midstream(0)) }
  camp.wait(1)
  expect camp.ants.colony.census().ashore == 72
}
