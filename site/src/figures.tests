import ./colony { young_count }
import ./launch

// A raft with one swimmer, one ant up a tower, and one that has carried its young ashore.
fn mixed_colony() -> Ants {
  var ants = launch.raft(1, Vec2.zero())
  expect ants.colony.become(100, :swimming) and ants.colony.become(101, :ashore)
  (ants.bodies[100].at, ants.bodies[101].at) = (vec2(40, 0), vec2(50, 0))
  ants.bodies[101].height = 9

  expect ants.colony.pick_up(0, 0) and ants.colony.become(0, :ashore)
  (ants.bodies[0].at, ants.bodies[0].facing) = (vec2(60, 0), vec2(0, 1))
  ants
}

test "every ant and every one of the young is drawn once, whatever it's doing" {
  ants = mixed_colony()
  (wet, dry) = (on_water(ants), ashore(ants, Shore()))
  expect wet.count(figure => not figure.is_young) == ant_count - 2
  expect wet.count(figure => figure.is_young) == young_count - 1
  expect wet.any(figure => figure.at == vec2(40, 0))
  expect dry.map(figure => figure.at) == [vec2(60, 0), vec2(50, -9), vec2(60, 0.95)]
}

test "riders are drawn over the hull, and more brightly" {
  ants = launch.raft(1, Vec2.zero())
  (figures, hull) = (on_water(ants), ants.colony.census().hull)
  expect figures[..hull].all(figure => figure.light < 0.3)
  expect figures[hull..].all(figure => figure.light > 0.9)
}

test "the painted ant alone has a spot, and it's still drawn once, whatever it's doing" {
  (ants, ant) = (mixed_colony(), each(100, 101, 102, 1100))
  all = on_water(ants, painted: ant) + ashore(ants, Shore(), painted: ant)
  expect all.size == ant_count + young_count
  expect all.filter(figure => figure.is_painted).map(figure => figure.at)
    == [ants.bodies[ant].shown_at()]
  expect not (on_water(ants) + ashore(ants, Shore())).any(figure => figure.is_painted)
}
