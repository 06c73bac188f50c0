// The stones that stand in the stream.
import random { Rng }
import shading { Vec2, direction, mix }
import ./ants { Ants, step_seconds }
import ./islets { Islet, Islets }
import ./river

const stone_count = 18

// A stone stands this far from the banks, leaves this wide a channel, and starts this far from
// ants.
const bank_gap: F32 = 6
const channel: F32 = 35
const raft_gap: F32 = 5

// The viewer's stones keep this far from everything, and only so many stay, for so long.
const dropping_gap: F32 = 3
const most_dropped = 3
const dropped_seconds: F32 = 40

// A sinking stone is forgotten once it's too deep to be seen.
pub const hidden_depth: F32 = 20

// How long a refusal is remembered, for the hint to explain.
const refusal_seconds: F32 = 5

// It's been `age` seconds since the viewer dropped a stone, and it sinks once its time is up.
pub data Drop { age: F32 = 0, seconds_left: F32 = dropped_seconds }

// It's a dome, which is `radius` wide at the usual waterline and rises `height` above it.
pub data Stone { id: Int, at: Vec2, radius: F32, height: F32, drop: Drop? = none }

// How far the water has come up it, since it may also have sunk.
pub fn Stone.waterline(self, level: F32) -> F32 {
  seconds_sinking = max(-(@drop?.seconds_left else 0), 0)
  level + seconds_sinking * (2 + seconds_sinking * 1.5)
}

// Rising water shrinks its dry part, and then covers it.
pub fn Stone.dry_radius(self, level: F32) -> F32 {
  @radius * max(1 - @waterline(level) / @height, 0).sqrt()
}

fn Stone.is_dropped_and_standing(self) -> Bool { @drop is some(drop) and drop.seconds_left > 0 }

// How far it is from the stone's edge to the nearest ant.
fn Stone.gap_to_ants(self, ants: Ants) -> F32 {
  (ants.bodies.map(body => (body.at - @at).length()).min() else F32.infinity()) - @radius
}

fn Stone.leaves_room(self, ants: Ants) -> Bool {
  beside = @at - river.landward(@at) * (@radius + channel / 2)
  river.is_open(@at, @radius + bank_gap)
    and river.is_open(beside, channel / 2)
    and @gap_to_ants(ants) >= raft_gap
}

pub type Obstacle = ant | bank | stone

// `refusal` is what was in the way of the viewer's last press, `seconds_refused` ago.
pub type Stones {
  pub readonly all: List<Stone> = [],
  pub readonly refusal: Obstacle? = none,
  seconds_refused: F32 = 0,
  next_id: Int = stone_count,
}

// The raft starts at `start`, an angle around the ring. Each stone has its own short stretch of the
// river, and the widest gap between them is where the raft is.
pub fn Stones.scatter(seed: Int, start: F32, ants: Ants) -> Stones {
  var rng = random.stream(seed, 1)
  (first, last) = (F32(47), river.length() - 27)
  all = List.filled_by(stone_count, id => {
    along = mix(first, last, F32(id) / F32(stone_count - 1))
    leeway: F32 = if id == 0 or id == stone_count - 1 { 2.5 } else { 8 }
    (from, to) = (river.onward(start, along - leeway), river.onward(start, along + leeway))
    var stone = any_stone(edit rng, id, from, to)
    while not stone.leaves_room(ants) { stone = any_stone(edit rng, id, from, to) }
    stone
  })

  Stones { all }
}

// It's somewhere between two angles around the ring. Wide stones tend to be tall.
fn any_stone(edit rng: Rng, id: Int, from: F32, to: F32) -> Stone {
  (along, across) = rng.float32_pair()
  (size, steepness) = rng.float32_pair()
  angle = mix(from, to, along)
  at = river.midstream(angle) + direction(angle) * mix(-28, 28, across)
  Stone { id, at, radius: mix(4, 8, size), height: mix(3, 8, (size + steepness) / 2) }
}

// It's true if there was room. If there are then too many, the oldest sinks.
pub fn Stones.drop(edit self, at: Vec2, ants: Ants) -> Bool {
  stone = Stone { id: @next_id, at, radius: 5, height: 5, drop: Drop {} }
  (@refusal, @seconds_refused) = (@obstacle_to(stone, ants), 0)
  if @refusal is not none { return false }

  if @all.count(other => other.is_dropped_and_standing()) >= most_dropped {
    oldest = @all.find_where(other => other.is_dropped_and_standing()) else panic("there are some")
    if edit @all[oldest].drop is some(drop) { drop.seconds_left = 0 }
  }

  @all.push(stone)
  @next_id += 1
  true
}

// The flood will go down again, so a drowned bank or a covered stone is still in the way.
fn Stones.obstacle_to(self, stone: Stone, ants: Ants) -> Obstacle? {
  to_ants = stone.gap_to_ants(ants)
  to_stones = @all.map(other => (other.at - stone.at).length() - other.radius - stone.radius).min()
  if to_stones is some(gap) and gap < min(to_ants, dropping_gap) { return :stone }
  if to_ants < dropping_gap { return :ant }
  if river.is_open(stone.at, stone.radius + dropping_gap) { none } else { :bank }
}

pub fn Stones.step(edit self) {
  for edit stone in @all {
    if edit stone.drop is some(drop) {
      drop.age += step_seconds
      drop.seconds_left -= step_seconds
    }
  }

  @all.retain(stone => stone.waterline(0) < stone.height + hidden_depth)
  @seconds_refused += step_seconds
  if @seconds_refused > refusal_seconds { @refusal = none }
}

pub fn Stones.islets(self, level: F32) -> Islets {
  all = @all.map(stone => Islet { stone: stone.id, at: stone.at, radius: stone.dry_radius(level) })
  Islets { all: all.filter(islet => islet.radius > 0) }
}
