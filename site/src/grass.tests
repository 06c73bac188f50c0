// A stem that's offered while there's a tower, however far off that is.
import random
import shading { Vec2 }
import ./grips { ant_count }
import ./river
import ./testing/splits { any_split, begin_landing, stir_away }
import ./testing/survey { center_of, hull_ant_near, is_caught, is_in_one_tower, middle_ant, uv_of }
import ./testing/voyage { Voyage }

fn expect_tap_is_caught(edit voyage: Voyage, place: Vec2) {
  voyage.hold(:grass, uv_of(voyage.world, place))
  expect river.height(voyage.world.stems.all[0].root) > voyage.world.weather.level + 2
  voyage.wait_until(2, now => is_caught(now))
}

// A piece that has been torn far from the rest makes its own way, so not every ant has to cross.
fn expect_crossing(edit voyage: Voyage) {
  (afloat, deadline) = (ant_count - voyage.world.ants.census.ashore, voyage.world.time + 400)
  var crossed = Set<Int>()
  while not is_in_one_tower(voyage.world) {
    voyage.wait(1)
    for ant, chore in voyage.world.shore.chores {
      if chore is :crossing(..) { crossed.add(ant) }
    }

    expect voyage.world.time < deadline and not voyage.world.weather.is_raining()
  }

  expect crossed.size > afloat * 2 / 3
}

test "a stem that's tapped on a raft far from its tower grows from a bank, and leads there" {
  set_time_limit(20m)
  var voyage = begin_landing(each(0..=9))
  stir_away(edit voyage, each(25, 6))
  voyage.wait(2)
  ant = middle_ant(voyage.world)
  place = voyage.world.ants.bodies[ant].at
  expect_tap_is_caught(edit voyage, place)
  expect_crossing(edit voyage)
}

test "wherever the raft and the tower are, a stem that's tapped on any ant of the hull is caught" {
  set_time_limit(20m)
  seed = each(0..24)
  var rng = random.new(seed), start = any_split(seed)
  start.wait(rng.below(20))

  // Most are at the edge, which is soonest out from under the tip.
  ants = start.world.ants
  hull = List.filled_by(ant_count, ant => ant).filter(ant => ants.is_hull(ant))
  edge = hull.filter(ant => ants.colony.grips.of(ant).size < 4)
  for choices in [hull, edge, edge, edge] {
    var voyage = copy start
    expect_tap_is_caught(edit voyage, ants.bodies[choices[rng.below(choices.size)]].at)
  }
}

test "a stem that's tapped just before the first ant lands elsewhere is caught, and leads there" {
  set_time_limit(20m)
  seed = each(0..6)
  var ahead = Voyage(seed, 0).world
  while ahead.shore.tower is none { ahead.step() }

  var voyage = Voyage(seed, 0)
  while voyage.world.ants.steps < ahead.ants.steps - 30 { voyage.world.step() }
  foot = ahead.shore.tower?.foot else panic("there's a tower")
  middle = center_of(voyage.world)
  ant = hull_ant_near(voyage.world, middle + (middle - foot))
  place = voyage.world.ants.bodies[ant].at
  expect_tap_is_caught(edit voyage, place)
  voyage.wait(2)
  expect voyage.world.shore.chores.count(chore => chore is :crossing(..)) > 0
}
