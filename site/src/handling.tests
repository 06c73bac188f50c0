// The limits that hold however the viewer handles the raft, and however long it floats.
import shading { Vec2, vec2 }
import ./ants { Ants }
import ./crowd { Crowd }
import ./grips { ant_count }
import ./hand { Pointer }
import ./world { World, watched_step }

// A world that's watched for heaps, as well as for all that `watched_step` checks. `heaps_seen` is
// how many looks in a row have found one.
type Voyage { world: World, heaps_seen: Int = 0 }

fn Voyage.new(seed: Int, seconds: Int) -> Voyage {
  var world = World.new(seed)
  for _ in 0..seconds * 60 { world.step() }
  Voyage { world }
}

// It looks six times a second, so no heap can last for a second without failing.
fn Voyage.step(edit self, pointer: Pointer = Pointer {}) {
  watched_step(edit @world, pointer)
  if @world.ants.steps % 10 != 0 { return }
  @heaps_seen = if thickest_heap(@world.ants) > 15 { @heaps_seen + 1 } else { 0 }
  expect @heaps_seen < 6
}

// The most ants of the hull that are within one spacing of any one ant.
fn thickest_heap(ants: Ants) -> Int {
  var hull = Crowd()
  for ant in 0..ant_count {
    if ants.is_hull(ant) { hull.add(ant, ants.bodies[ant].at) }
  }

  ants.bodies.map(body => hull.near(body.at, 1).size).max() else 0
}

// How much water the hull covers for each of its ants, counted in squares of one spacing.
fn cover(ants: Ants) -> F32 {
  var squares = Set<(Int, Int)>()
  for ant, body in ants.bodies {
    if not ants.is_hull(ant) { continue }
    squares.add((body.at.x.floor().to_int_clamped(), body.at.y.floor().to_int_clamped()))
  }

  F32(squares.size) / F32(ants.colony.census().hull)
}

fn Voyage.wait(edit self, seconds: Int) {
  for _ in 0..seconds * 60 { @step() }
}

fn Voyage.drag_stem(edit self, from: Vec2, to: Vec2, steps: Int) {
  for k in 1..=steps {
    @step(Pointer { uv: from.mix(to, F32(k) / F32(steps)), is_pressed: true, tool: :grass })
  }
}

// Left alone, every ant reaches a tower, and the young are laid at its foot.
fn Voyage.expect_landing(edit self) {
  deadline = @world.time + 400.0
  while not has_landed(@world) and @world.time < deadline { @step() }
  expect has_landed(@world)
}

fn has_landed(world: World) -> Bool {
  world.ants.census.ashore == ant_count
    and world.shore.tower is not none
    and world.ants.colony.young.all(cradle => cradle is :on_land(_))
}

test "a stem that's dragged through the raft leaves it broad, and the colony still lands" {
  set_time_limit(20m)
  var voyage = Voyage(each(1, 2, 3), each(2, 30))
  before = cover(voyage.world.ants)
  edge = vec2(0.62, 0.47)
  voyage.drag_stem(edge, edge, 60)
  voyage.drag_stem(edge, vec2(each(0.35, 0.15), 0.47), each(60, 30, 120, 240))
  voyage.wait(2)
  expect cover(voyage.world.ants) >= before * 2 / 3
  voyage.expect_landing()
}

test "the raft is still a sheet after ten minutes of rain" {
  set_time_limit(20m)
  (seed, start) = each((1, 2), (2, 30), (3, 2), (4, 30))
  var voyage = Voyage(seed, start)
  before = cover(voyage.world.ants)
  for _ in 0..10 * 60 * 60 {
    voyage.world.start_rain()
    voyage.step()
  }

  expect cover(voyage.world.ants) >= before * 2 / 3
}
