// A colony that has been split, and has to find its way back into one tower.
import shading { Vec2, vec2 }
import ./grips { ant_count }
import ./testing/splits { any_split, begin_landing, stir_away }
import ./testing/survey { center_of, is_in_one_tower }
import ./testing/voyage { Voyage }
import ./world { World }

// How far the ants that are still in the hull have moved, on average.
fn hull_travel(before: [Vec2?], world: World) -> F32 {
  var sum: F32 = 0, count: F32 = 0
  for ant, was in before {
    if was is some(at) and world.ants.is_hull(ant) {
      (sum, count) = (sum + (world.ants.bodies[ant].at - at).length(), count + 1)
    }
  }

  sum / max(count, 1)
}

// Once the stirring has died away, the hull is hardly faster than a drifting raft, except in a
// flood.
fn expect_reunion(edit voyage: Voyage) {
  for second in 0..400 {
    if is_in_one_tower(voyage.world) { return }
    ants = voyage.world.ants
    before =
      List.filled_by(ant_count, ant => if ants.is_hull(ant) { ants.bodies[ant].at } else { none })
    voyage.wait(1)
    if second > 15 and voyage.world.weather.level == 0 {
      expect hull_travel(before, voyage.world) < 4.5
    }
  }

  expect is_in_one_tower(voyage.world)
}

test "a raft that's stirred far from its tower comes back to it" {
  set_time_limit(20m)
  var voyage = begin_landing(each(16, 7, 3))
  (strokes, sign, ends_in_rain) =
    each((60, 1, false), (45, 1, false), (25, 1, false), (60, -1, false), (60, 1, true))
  stir_away(edit voyage, strokes, sign: F32(sign))
  if ends_in_rain { voyage.world.start_rain() }
  expect_reunion(edit voyage)
}

test "wherever the raft and the tower are, and whenever it rains, the colony is reunited" {
  set_time_limit(20m)
  seed = each(0..24)
  var voyage = any_split(seed)
  if seed % 3 == 0 {
    voyage.wait(seed * 2)
    voyage.world.start_rain()
  }

  expect_reunion(edit voyage)
}

test "the colony is reunited after a landing by a stem that was offered far inland" {
  set_time_limit(20m)
  var voyage = Voyage(each(1, 2), 0)
  voyage.world.set_view(4.6, false)
  (inland, middle) = (vec2(0.98, 0.5), vec2(0.5, 0.5))
  voyage.hold(:grass, inland)
  while voyage.world.ants.census.ashore < 200 {
    voyage.hold_stem_at(center_of(voyage.world))
    expect voyage.world.time < 40
  }

  voyage.drag(:grass, middle, inland, 15)
  voyage.hold(:grass, inland, steps: 3 * 60)
  voyage.wait(30)
  if each(false, true) { voyage.world.start_rain() }
  expect_reunion(edit voyage)
}
