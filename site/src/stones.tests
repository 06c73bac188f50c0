import math { tau }
import ./world { World }

pub fn no_stones() -> Stones { Stones {} }

// How far it is from a stone's edge to dry land, in a straight line.
fn water_beyond(stone: Stone, way: Vec2) -> F32 {
  var distance: F32 = 0
  while river.height(stone.at + way * (stone.radius + distance)) < 0 and distance < 40 {
    distance += 0.1
  }

  distance
}

// How far it is from one stone to the next, along the middle of the stream.
fn gap_between(one: Stone, next: Stone) -> F32 {
  (angle, turn) = (one.at.y.atan2(one.at.x), one.at.cross(next.at).atan2(one.at.dot(next.at)))
  expect turn > 0
  places = List.filled_by(51, k => river.midstream(angle + turn * F32(k) / 50))
  List.filled_by(50, k => (places[k + 1] - places[k]).length()).sum()
}

fn expect_stones_are_well_placed(seed: Int) {
  world = World.new(seed)
  stones = world.stones.all
  for k, stone in stones {
    expect 8 <= stone.radius * 2 <= 16 and 3 <= stone.height <= 8
    expect 40 <= gap_between(stone, stones[(k + 1) % stones.size]) <= 80
    for turn in 0..120 {
      expect water_beyond(stone, direction(F32(turn) * tau / 120)) >= 6
    }

    expect water_beyond(stone, -river.landward(stone.at)) >= 35
    expect world.ants.bodies.all(body => (body.at - stone.at).length() > stone.radius + 3)
  }
}

test "on seeds 0 to 15, the stones are within their sizes and gaps, and clear of the raft" {
  expect_stones_are_well_placed(each(0..=15))
}

test "on any other seed, they are too" (seed: u32) {
  set_time_limit(2m)
  expect_stones_are_well_placed(seed)
}

test "rising water shrinks a stone, and then covers it" {
  stone = Stone { id: 0, at: Vec2.zero(), radius: 5, height: 4 }
  radii = List.filled_by(6, level => stone.dry_radius(F32(level)))
  expect radii[0] == 5 and radii[3] == 2.5 and radii[4] == 0 and radii[5] == 0
  expect radii[0] > radii[1] > radii[2] > radii[3]
}

test "each seed has its own stones, and always the same ones" {
  layouts = List.filled_by(16, seed => World.new(seed).stones.all)
  for seed, stones in layouts {
    expect World.new(seed).stones.all == stones
    expect layouts.count(others => others.any(other => stones.has(other))) == 1
  }
}
