import shading { vec2 }
import ./islets { Islet }

test "a swimmer goes round a stone that's straight in its way" {
  islet = Islet { stone: 0, at: Vec2.zero(), radius: 8 }
  var ants = Ants.new(1, vec2(-12, 0))
  expect ants.colony.become(100, :swimming)

  // If home is on the stone, the swimmer starts a raft beside it.
  home = each(vec2(12, 0), vec2(1, 0))
  for _ in 0..15 * 60 {
    ants.begin_step()
    step(edit ants, home, Islets { all: [islet] })
    expect islet.gap_to(ants.bodies[100].at) > 0
  }

  expect ants.is_hull(100) and ants.bodies[100].at.x > 7
}
