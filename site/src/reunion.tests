// A colony that has been split, and has to find its way back into one tower.
import math { tau }
import random
import shading { Vec2, direction, vec2 }
import ./grips { ant_count }
import ./hand { Pointer }
import ./launch
import ./river
import ./testing/survey { center_of, is_in_one_tower, middle_ant, uv_in_window }
import ./testing/voyage { Voyage }
import ./world { World, with_colony }

pub fn begin_landing(seed: Int) -> Voyage {
  var voyage = Voyage(seed, 0)
  voyage.wait_until(150, now => now.shore.tower is not none and now.ants.census.ashore >= 100)
  voyage
}

// Makes one stroke a second, downstream if `sign` is 1 and upstream if it's -1.
fn stir_away(edit voyage: Voyage, strokes: Int, sign: F32) {
  for _ in 0..strokes {
    ant = middle_ant(voyage.world)
    at = voyage.world.ants.bodies[ant].at
    inward = river.landward(at) * (if river.height(at) > -25 { 1 } else { 0.2 })
    way = (river.downstream(at).normalize_or_zero() * sign - inward).normalize_or_zero()
    for k in 0..60 {
      uv = uv_in_window(voyage.world, at + way * (F32(k) * 1.5 - 15))
      voyage.step(Pointer { uv, is_pressed: k < 30 })
    }
  }
}

// How far the ants that are still in the hull have moved, on average.
fn hull_travel(before: [Vec2?], world: World) -> F32 {
  var sum: F32 = 0, count: F32 = 0
  for ant, was in before {
    if was is some(at) and world.ants.is_hull(ant) {
      (sum, count) = (sum + (world.ants.bodies[ant].at - at).length(), count + 1)
    }
  }

  sum / max(count, 1)
}

// Once the stirring has died away, the hull is hardly faster than a drifting raft, except in a
// flood.
fn expect_reunion(edit voyage: Voyage) {
  for second in 0..400 {
    if is_in_one_tower(voyage.world) { return }
    ants = voyage.world.ants
    before =
      List.filled_by(ant_count, ant => if ants.is_hull(ant) { ants.bodies[ant].at } else { none })
    voyage.wait(1)
    if second > 15 and voyage.world.weather.level == 0 {
      expect hull_travel(before, voyage.world) < 4.5
    }
  }

  expect is_in_one_tower(voyage.world)
}

test "a raft that's stirred far from its tower comes back to it" {
  set_time_limit(20m)
  var voyage = begin_landing(each(16, 7, 3))
  (strokes, sign, ends_in_rain) =
    each((60, 1, false), (45, 1, false), (25, 1, false), (60, -1, false), (60, 1, true))
  stir_away(edit voyage, strokes, F32(sign))
  if ends_in_rain { voyage.world.start_rain() }
  expect_reunion(edit voyage)
}

// A raft lies anywhere on the river, among that seed's stones. Some of its riders have landed
// anywhere on either bank, and perhaps well inland.
pub fn any_split(seed: Int) -> Voyage {
  var rng = random.new(seed)
  (along, across) = rng.float32_pair()
  (around, inland) = rng.float32_pair()
  (angle, side) = (along * tau, F32(rng.below(2) * 2 - 1))
  var landing = river.midstream(around * tau)
  while river.height(landing) < inland.powi(3) * 55 { landing += direction(around * tau) * side }

  var ants = launch.raft(seed, river.midstream(angle) + direction(angle) * (across * 30 - 15))
  for ant in 100..[101, 200, 380][rng.below(3)] {
    expect ants.become(ant, :ashore)
    ants.bodies[ant].at = landing
  }

  // It may have been put down on a stone, and is given a moment to slide off.
  var world = with_colony(ants, landing, stones: World.new(seed).stones)
  for _ in 0..3 * 60 { world.step() }
  Voyage.of(world)
}

test "wherever the raft and the tower are, and whenever it rains, the colony is reunited" {
  set_time_limit(20m)
  seed = each(0..24)
  var voyage = any_split(seed)
  if seed % 3 == 0 {
    voyage.wait(seed * 2)
    voyage.world.start_rain()
  }

  expect_reunion(edit voyage)
}

test "the colony is reunited after a landing by a stem that was offered far inland" {
  set_time_limit(20m)
  var voyage = Voyage(each(1, 2), 0)
  voyage.world.set_view(4.6, false)
  (inland, middle) = (vec2(0.98, 0.5), vec2(0.5, 0.5))
  voyage.hold(:grass, inland)
  while voyage.world.ants.census.ashore < 200 {
    voyage.hold_stem_at(center_of(voyage.world))
    expect voyage.world.time < 40
  }

  voyage.drag(:grass, middle, inland, 15)
  voyage.hold(:grass, inland, steps: 3 * 60)
  voyage.wait(30)
  if each(false, true) { voyage.world.start_rain() }
  expect_reunion(edit voyage)
}
