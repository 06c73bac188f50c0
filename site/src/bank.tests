// The raft at the water's edge. A Voyage fails if an ant stays aground, or the hull heaps up.
import math { tau }
import random { Rng }
import shading { direction, vec2 }
import ./hand { Pointer }
import ./handling { make_gesture }
import ./testing/survey { is_aground, strays, touches, uv_of }
import ./testing/voyage { Voyage }
import ./world { World }

fn count_aground(world: World) -> Int {
  List.filled_by(ant_count, ant => is_aground(world, ant)).count(is_so => is_so)
}

// Draws the newest stem along, and lets go.
pub fn tow(edit voyage: Voyage, start: Vec2, velocity: Vec2, seconds: Int) {
  for k in 0..seconds * 60 { voyage.hold_stem_at(start + velocity * (F32(k) / 60)) }
  voyage.step()
}

test "a raft that's towed gently on to the meadow stops at the bank, and the colony still lands" {
  set_time_limit(10m)
  var voyage = Voyage(each(4, 5), 2)
  voyage.hold(:grass, vec2(0.6, 0.5), steps: 120)
  expect voyage.world.raft.is_moored()
  tip = voyage.world.stems.all[0].tip()
  tow(edit voyage, tip, vec2(-0.866, 0.5) * 3, 20)
  expect river.height(voyage.world.stems.all[0].tip()) > 10 and count_aground(voyage.world) == 0
  voyage.expect_landing()
}

test "a quick drag on to the meadow leaves the raft in the water, and the colony still lands" {
  set_time_limit(10m)
  var voyage = Voyage(each(4, 5), 0)
  voyage.hold(:grass, vec2(0.56, 0.5), steps: 120)
  expect voyage.world.raft.is_moored()
  voyage.drag(:grass, vec2(0.56, 0.5), vec2(0.1, 0.5), 60)
  voyage.hold(:grass, vec2(0.1, 0.5), steps: each(60, 0))  // Time for the stem to catch up.
  voyage.wait(30)
  expect count_aground(voyage.world) == 0
  voyage.expect_landing()
}

test "a melting tower makes its raft on the water, with every ant and all the young" {
  set_time_limit(10m)
  var voyage = Voyage(each(2, 3, 5, 7), 0)
  voyage.expect_landing()
  voyage.wait_until(30, now => now.weather.is_raining())
  voyage.wait_until(60, now => not now.weather.is_raining())
  voyage.wait_until(30, now => now.weather.allows_landing())

  world = voyage.world
  expect world.ants.census.hull + world.ants.census.riding == ant_count
  expect not world.ants.colony.young.any(cradle => cradle is :on_land(_))

  // It's in one piece, unless a stone has just come up under it. Then it soon joins up.
  is_on_stone = world.stones.all.any(stone => touches(world, stone))
  voyage.wait_until(if is_on_stone { 40 } else { 0 }, now => strays(now) < 10)
}

// The ants that are on a stem, at least this far above the water.
fn crossing_above(world: World, height: F32) -> List<Int> {
  List.filled_by(ant_count, ant => ant).filter(ant => {
    world.ants.colony.roles[ant] is :ashore
      and world.shore.chores[ant] is :crossing(..)
      and river.height(world.ants.bodies[ant].at) > world.weather.level + height
  })
}

test "ants that the rain knocks off a stem don't swim on the grass, or lose their young" {
  set_time_limit(10m)
  var voyage = Voyage(each(3, 5), 0)
  voyage.hold(:grass, vec2(0.55, 0.45))
  voyage.wait_until(30, now => {
    crossing_above(now, 2).any(ant => now.ants.colony.carried_by(ant) is not none)
  })

  voyage.world.start_rain()
  for _ in 0..115 { voyage.step() }  // It beats the stem down in two seconds.
  over_land = crossing_above(voyage.world, 3)
  expect over_land.size > 5
  voyage.wait(1)
  expect voyage.world.stems.sound().is_empty()
  expect over_land.all(ant => voyage.world.ants.colony.roles[ant] is :ashore)

  voyage.wait_until(70, now => not now.weather.is_raining())
  voyage.expect_landing()
}

// Stirs toward the bank again and again. Each stroke takes `period` steps, and starts `behind` the
// middle of the raft.
data Ram { period: Int, behind: F32, length: F32, slant: F32 = 0 }

fn Ram.step(self, edit voyage: Voyage) {
  middle = voyage.world.ants.hull_center() else voyage.world.camera.center
  k = voyage.world.ants.steps % @period
  along = @length * F32(k) / F32(@period) - @behind
  uv = uv_of(voyage.world, middle + river.landward(middle).rotate(direction(@slant)) * along)
  voyage.step(Pointer { uv, is_pressed: k != @period - 1, tool: :stir })
}

fn touches_bank(world: World) -> Bool {
  List.filled_by(ant_count, ant => ant).any(ant => {
    world.ants.is_hull(ant) and river.height(world.ants.bodies[ant].at) > world.weather.level - 1
  })
}

test "a raft that's stirred hard against a bank, or into a cove, stays a sheet on the water" {
  set_time_limit(10m)
  (seed, ram) = each(
    (1, Ram { period: 16, behind: 14, length: 24 }),
    (4, Ram { period: 30, behind: 14, length: 24 }),
    (28, Ram { period: 4, behind: 3, length: 36, slant: -0.25 }),
  )

  var voyage = Voyage(seed, 2), has_touched = false
  is_raining = each(false, true)
  for _ in 0..35 * 60 {  // In the rain, the glancing strokes take 29 seconds to get there.
    if is_raining { voyage.world.start_rain() }
    ram.step(edit voyage)
    has_touched = has_touched or touches_bank(voyage.world)
  }

  expect has_touched
}

type Trouble = towed | rammed | cut | flooded

fn Trouble.make(self, edit voyage: Voyage, edit rng: Rng) {
  (size, turn) = rng.float32_pair()
  match self {
    :towed => {
      middle = voyage.world.ants.hull_center() else voyage.world.camera.center
      for _ in 0..90 { voyage.hold_stem_at(middle) }
      tow(edit voyage, middle, direction(turn * tau) * (3 + size * 12), 8)
    }
    :rammed => {
      period = 3 + rng.below(28)
      ram = Ram { period, behind: F32(rng.below(25)), length: 10 + size * 50, slant: turn * 2 - 1 }
      for _ in 0..8 * 60 { ram.step(edit voyage) }
    }
    :cut => make_gesture(edit voyage, edit rng, :leaf)
    :flooded => {
      voyage.world.start_rain()
      voyage.wait(rng.below(25))
    }
  }
}

fn make_trouble(seed: u16, times: Int) -> Voyage {
  var rng = random.new(seed)
  var voyage = Voyage(seed, 0)
  for _ in 0..times {
    Trouble.all[rng.below(Trouble.all.size)].make(edit voyage, edit rng)
  }

  voyage
}

test "the limits hold at the bank, through any towing, stirring, cutting and rain" (seed: u16) {
  set_time_limit(20m)
  _ = make_trouble(seed, 4)
}

test "a raft that's rammed at speed into shallow water isn't crushed into a heap" {
  set_time_limit(10m)
  _ = make_trouble(each(163, 233), 7)
}
