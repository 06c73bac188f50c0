import shading { vec2 }

// Only this module can ask, for the tests of a search. It leaves out any shying from stones.
pub fn main_course(steering: Steering, bearings: Bearings) -> Vec2 {
  steering.course(:main, bearings.center, bearings)
}

fn heads(velocity: Vec2, way: Vec2) -> Bool { velocity.normalize_or_zero().dot(way) > 0.9 }

// Here the river runs down the screen, and the raft is nearer the bank on the right.
test "a hold comes first, then the tower, then a stem, and last the bank" {
  center = river.midstream(0) + vec2(5, 0)
  (steering, at) = (Steering(), center - vec2(0, 10))
  early = Bearings { center, seconds_late: -1 }
  late = Bearings { center, seconds_late: 30 }
  lured = Bearings { ..late, lure: center - vec2(0, 30) }
  landing = Bearings { ..late, tower_foot: at - vec2(50, 0) }

  expect steering.paddling(:main, at, early) == Vec2.zero()
  expect heads(steering.paddling(:main, at, late), vec2(1, 0))
  expect heads(steering.paddling(:main, at, lured), vec2(0, -1))
  expect heads(steering.paddling(:stray, at, lured), vec2(0, 1))  // It goes back to the raft.
  for piece in [Piece.main, :stray] {
    expect heads(steering.paddling(piece, at, landing), vec2(-1, 0))

    // A stem is then the way to the tower.
    expect heads(
      steering.paddling(piece, at, Bearings { ..landing, lure: lured.lure }),
      vec2(0, -1),
    )
  }

  expect steering.paddling(:moored, at, landing) == Vec2.zero()
}
