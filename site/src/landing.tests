// The raft as it empties on to the bank, down to its last ants. A Voyage fails if that stalls for
// 10 seconds.
import math { tau }
import random { Rng }
import shading { Vec2, direction, vec2 }
import ./ants { Ants }
import ./colony { YoungId, young_count }
import ./grips { AntId, ant_count }
import ./river
import ./stones { no_stones }
import ./testing/voyage { Voyage }
import ./world { with_colony }

test "nobody falls in while the colony climbs a steep bank" {
  set_time_limit(5m)
  var voyage = Voyage(1, 0)
  voyage.wait_until(180, now => now.ants.census.swimming > 0 or now.ants.census.ashore > 600)
  expect voyage.world.ants.census.swimming == 0
}

// The last ants of the colony make a hull at these places, and all the rest are ashore.
fn remnant(places: [Vec2]) -> Ants {
  var ants = Ants.new(1, places[0] + vec2(-8, -10))
  for k, place in places {
    ants.bodies[hull_ant(k)].at = place
    expect ants.become(hull_ant(k), :hull)
  }

  ants
}

fn hull_ant(k: Int) -> AntId { ant_count - 1 - k }

// Each of the young begins in the jaws of the ant that has its number.
fn lay(edit ants: Ants, young: YoungId, host: AntId) {
  ants.bodies[young].at = ants.bodies[host].at
  expect ants.become(young, :riding(host)) and ants.colony.put_down(young, :on_deck(host))
  expect ants.become(young, :ashore)
  ants.bodies[young].at = ants.bodies[100].at
}

// This is how seed 1026 was left at 3,178 seconds: a string of ants with one hold on the bank.
const last_twenty = [
  vec2(123.49, 78.00), vec2(124.00, 78.87), vec2(124.54, 79.71), vec2(125.18, 80.49),
  vec2(125.86, 81.23), vec2(126.52, 81.99), vec2(127.14, 82.77), vec2(127.77, 83.55),
  vec2(128.41, 84.32), vec2(129.06, 85.08), vec2(129.71, 85.85), vec2(130.34, 86.63),
  vec2(130.99, 87.39), vec2(131.68, 88.12), vec2(132.45, 88.75), vec2(133.29, 88.20),
  vec2(133.35, 89.20), vec2(134.18, 88.65), vec2(135.00, 89.22), vec2(135.57, 90.05),
]

test "the last 20 ants climb ashore, though the two at the far end have young on their backs" {
  var ants = remnant(last_twenty)
  for k in 1..20 { ants.colony.link(hull_ant(k - 1), hull_ant(k)) }
  for k in [14, 15] { ants.colony.link(hull_ant(k), hull_ant(k + 2)) }
  lay(edit ants, 52, hull_ant(19))
  lay(edit ants, 62, hull_ant(18))

  var voyage = Voyage.of(with_colony(ants, last_twenty[0], no_stones()))
  voyage.wait_until(1, now => now.raft.is_moored())
  expect voyage.world.raft.moorings.holds.size == 1
  while voyage.world.ants.census.ashore < ant_count {
    before = voyage.world.ants.census.ashore
    voyage.wait_until(10, now => now.ants.census.ashore > before)
  }

  voyage.expect_landing()
}

// Places for a hull that grows out into the stream from `start`. It's a string if `branching` is 0,
// and a clump if it's 1.
fn any_shape(edit rng: Rng, start: Vec2, size: Int, branching: F64) -> List<Vec2> {
  var places: List<Vec2> = [start]
  while places.size < size {
    from = places[if rng.chance(branching) { rng.below(places.size) } else { places.size - 1 }]
    place = from + direction(F32(rng.below(6)) * tau / 6)
    is_free = places.all(other => (other - place).length() > 0.9)
    if is_free and river.height(place) < river.height(from) + 0.3 {
      places.push(place)
    } else if rng.chance(0.02) {
      places.swap(rng.below(places.size), places.size - 1)  // It may have walled itself in.
    }
  }

  places
}

// Any small hull holds the bank, with young and riders on any of its backs. A piece that has been
// torn from it may be on its way, with a full deck.
fn any_remnant(seed: Int) -> Voyage {
  var rng = random.new(seed)
  (start, size) = (last_twenty[0], 1 + rng.below(30))
  var places = any_shape(edit rng, start, size, [0.0, 0.2, 1.0][rng.below(3)])
  if rng.chance(0.3) {
    places.append(any_shape(edit rng, start + vec2(30, 25), 150, 1.0))
  }

  var ants = remnant(places)
  for a, here in places {
    for b, there in places {
      if (here - there).length() < 1.1 { ants.colony.link(hull_ant(a), hull_ant(b)) }
    }
  }

  (laden, crowded) = (rng.float(), rng.float() * F64(rng.below(2)))
  for k, place in places {
    if k < min(size, young_count) and rng.chance(laden) { lay(edit ants, k, hull_ant(k)) }
    for rider in [200 + k, 400 + k] {
      if ants.colony.room(hull_ant(k)) == 0 or (k < size and not rng.chance(crowded)) { continue }
      ants.bodies[rider].at = place
      expect ants.become(rider, :riding(hull_ant(k)))
    }
  }

  Voyage.of(with_colony(ants, start, no_stones()))
}

test "whatever shape the last of a raft has, and whatever it bears, it all gets ashore" (
  seed: u16,
) {
  set_time_limit(10m)
  var voyage = any_remnant(seed)
  voyage.wait_until(1, now => now.raft.is_moored())
  voyage.wait_until(90, now => now.ants.census.ashore == ant_count)
}

test "a long raft with nobody on deck starts landing before its far end could have walked there" {
  set_time_limit(5m)
  (width, length) = each((4, 140), (5, 130), (2, 120), (1, 100))
  way = river.fairway(last_twenty[0], false).mix(vec2(0.6, 0.8), 0.3).normalize_or_zero()
  places = List.filled_by(width * length, k => {
    (along, across) = (F32(k / width) + F32(k % width % 2) / 2, F32(k % width) * 0.866)
    last_twenty[0] + way * along - way.perpendicular() * across
  })

  var voyage = Voyage.of(with_colony(remnant(places), last_twenty[0], no_stones()))
  voyage.wait_until(2, now => now.raft.is_moored())
  voyage.wait_until(90, now => now.ants.census.ashore == ant_count)
}
