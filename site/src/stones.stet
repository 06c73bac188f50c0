// The stones that stand in the stream.
import random { Rng }
import shading { Vec2, direction, mix }
import ./ants { Ants }
import ./islets { Islet, Islets }
import ./river

const stone_count = 18

// A stone stands this far from the banks, leaves this wide a channel, and starts this far from
// ants.
const bank_gap: F32 = 6
const channel: F32 = 35
const raft_gap: F32 = 5

// It's a dome, which is `radius` wide at the usual waterline and rises `height` above it.
pub data Stone { id: Int, at: Vec2, radius: F32, height: F32 }

// Rising water shrinks its dry part, and then covers it.
pub fn Stone.dry_radius(self, level: F32) -> F32 { @radius * max(1 - level / @height, 0).sqrt() }

// How far it is from the stone's edge to the nearest ant.
fn Stone.gap_to_ants(self, ants: Ants) -> F32 {
  (ants.bodies.map(body => (body.at - @at).length()).min() else F32.infinity()) - @radius
}

fn Stone.leaves_room(self, ants: Ants) -> Bool {
  beside = @at - river.landward(@at) * (@radius + channel / 2)
  river.is_open(@at, @radius + bank_gap)
    and river.is_open(beside, channel / 2)
    and @gap_to_ants(ants) >= raft_gap
}

pub type Stones { pub readonly all: List<Stone> = [] }

// The raft starts at `start`, an angle around the ring. Each stone has its own short stretch of the
// river, and the widest gap between them is where the raft is.
pub fn Stones.scatter(seed: Int, start: F32, ants: Ants) -> Stones {
  var rng = random.stream(seed, 1)
  (first, last) = (F32(47), river.length() - 27)
  all = List.filled_by(stone_count, id => {
    along = mix(first, last, F32(id) / F32(stone_count - 1))
    leeway: F32 = if id == 0 or id == stone_count - 1 { 2.5 } else { 8 }
    (from, to) = (river.onward(start, along - leeway), river.onward(start, along + leeway))
    var stone = any_stone(edit rng, id, from, to)
    while not stone.leaves_room(ants) { stone = any_stone(edit rng, id, from, to) }
    stone
  })

  Stones { all }
}

// It's somewhere between two angles around the ring. Wide stones tend to be tall.
fn any_stone(edit rng: Rng, id: Int, from: F32, to: F32) -> Stone {
  (along, across) = rng.float32_pair()
  (size, steepness) = rng.float32_pair()
  angle = mix(from, to, along)
  at = river.midstream(angle) + direction(angle) * mix(-28, 28, across)
  Stone { id, at, radius: mix(4, 8, size), height: mix(3, 8, (size + steepness) / 2) }
}

pub fn Stones.islets(self, level: F32) -> Islets {
  all = @all.map(stone => Islet { stone: stone.id, at: stone.at, radius: stone.dry_radius(level) })
  Islets { all: all.filter(islet => islet.radius > 0) }
}
