// Voyages in which some of the colony is at a tower, and the rest is afloat far from it.
import math { tau }
import random
import shading { direction }
import ../hand { Pointer }
import ../launch
import ../river
import ../world { World, with_colony }
import ./survey { middle_ant, uv_in_window }
import ./voyage { Voyage }

pub fn begin_landing(seed: Int) -> Voyage {
  var voyage = Voyage(seed, 0)
  voyage.wait_until(150, now => now.shore.tower is not none and now.ants.census.ashore >= 100)
  voyage
}

// Makes one stroke a second, downstream if `sign` is 1 and upstream if it's -1.
pub fn stir_away(edit voyage: Voyage, strokes: Int, sign: F32 = 1) {
  for _ in 0..strokes {
    ant = middle_ant(voyage.world)
    at = voyage.world.ants.bodies[ant].at
    inward = river.landward(at) * (if river.height(at) > -25 { 1 } else { 0.2 })
    way = (river.downstream(at).normalize_or_zero() * sign - inward).normalize_or_zero()
    for k in 0..60 {
      uv = uv_in_window(voyage.world, at + way * (F32(k) * 1.5 - 15))
      voyage.step(Pointer { uv, is_pressed: k < 30 })
    }
  }
}

// A raft lies anywhere on the river, among that seed's stones. Some of its riders have landed
// anywhere on either bank, and perhaps well inland.
pub fn any_split(seed: Int) -> Voyage {
  var rng = random.new(seed)
  (along, across) = rng.float32_pair()
  (around, inland) = rng.float32_pair()
  (angle, side) = (along * tau, F32(rng.below(2) * 2 - 1))
  var landing = river.midstream(around * tau)
  while river.height(landing) < inland.powi(3) * 55 { landing += direction(around * tau) * side }

  var ants = launch.raft(seed, river.midstream(angle) + direction(angle) * (across * 30 - 15))
  for ant in 100..[101, 200, 380][rng.below(3)] {
    expect ants.become(ant, :ashore)
    ants.bodies[ant].at = landing
  }

  // It may have been put down on a stone, and is given a moment to slide off.
  var world = with_colony(ants, landing, World.new(seed).stones)
  for _ in 0..3 * 60 { world.step() }
  Voyage.of(world)
}
