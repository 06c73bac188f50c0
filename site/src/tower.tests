import ./testing/voyage { Voyage }

// How far a point has moved from side to side, and how many times it has turned back.
data Tremor { width: F32, turns: Int }

fn Tremor.of(places: [F32]) -> Tremor {
  moves = List.filled_by(places.size - 1, k => places[k + 1] - places[k])
  var turns = 0
  for k in 1..moves.size {
    if moves[k - 1] * moves[k] < 0 { turns += 1 }
  }

  Tremor { width: (places.max() else 0) - (places.min() else 0), turns }
}

fn tower_at(step: Int, alarm: F32 = 0) -> Tower {
  Tower { foot: Vec2.zero(), size: 1, alarm, age: F32(step) / 60 }
}

// This watches for ten seconds.
fn tremor_at(storey: F32, alarm: F32 = 0) -> Tremor {
  Tremor.of(List.filled_by(600, step => tower_at(step, alarm: alarm).surface(storey, 0).0.x))
}

test "the tower stands still at its foot, and sways and shivers at its top" {
  (foot, middle, top) = (tremor_at(0), tremor_at(0.5), tremor_at(1))
  expect foot.width == 0 and 0.5 < middle.width < top.width / 2 and 2.5 < top.width < 5
  expect top.turns > 30
}

test "an alarmed tower sways much farther" {
  expect tremor_at(1, alarm: 1).width > tremor_at(1).width * 2
}

test "the stalk sways with the ants that are round it" {
  for step in 0..600 {
    tower = tower_at(step)
    axis = (tower.surface(1, 0).0.x + tower.surface(1, 3.14).0.x) / 2
    expect (tower.stalk().tip.x - axis).abs() < 1.2
  }
}

test "an ant that's bearing weight high in the tower trembles with it" {
  set_time_limit(5m)
  var voyage = Voyage(3, 0)
  voyage.tap(:grass, vec2(0.55, 0.45))
  voyage.wait_until(80, now => now.ants.census.ashore == ant_count)
  voyage.wait(8)
  chores = voyage.world.shore.chores
  ant = chores.find_where(chore => chore is :bearing(storey, _) and storey > 0.93)
    else panic("some go to the top")

  var places = List<F32>()
  for _ in 0..10 * 60 {
    voyage.step()
    places.push(voyage.world.ants.bodies[ant].shown_at().x)
  }

  tremor = Tremor.of(places)
  expect tremor.width > 2 and tremor.turns > 30
}

test "a touch shakes the tower, and the leaf knocks down ants that then climb back" {
  set_time_limit(5m)
  var voyage = Voyage(3, 0)
  voyage.tap(:grass, vec2(0.55, 0.45))
  voyage.wait_until(80, now => now.ants.census.ashore == ant_count)
  voyage.wait(6)
  expect voyage.world.shore.tower is some(calm) and calm.alarm < 0.1

  voyage.sweep(:leaf, vec2(0.3, 0.55), vec2(0.7, 0.55))
  expect voyage.world.shore.tower is some(shaken) and shaken.alarm > 0.2
  expect voyage.world.shore.chores.count(chore => chore is :marching) > 100
  voyage.wait(10)
  expect voyage.world.shore.chores.count(chore => chore is :marching) < 40
}
