// The limits that hold however the viewer handles the raft, and however long it floats.
import random
import shading { vec2 }
import ./hand { Pointer, Tool }
import ./river
import ./testing/survey { center_of, cover, is_caught, uv_of }
import ./testing/trouble { make_gesture }
import ./testing/voyage { Voyage }

test "a stem that's dragged through the raft leaves it broad, and the colony still lands" {
  set_time_limit(20m)
  var voyage = Voyage(each(1, 2, 3), each(2, 30))
  before = cover(voyage.world.ants)
  edge = vec2(0.62, 0.47)
  voyage.hold(:grass, edge, steps: 60)
  voyage.drag(:grass, edge, vec2(each(0.35, 0.15), 0.47), each(60, 30, 120, 240))
  voyage.wait(2)
  expect cover(voyage.world.ants) >= before * 2 / 3
  voyage.expect_landing()
}

test "a stem that's flicked away stretches no grip and flings no young, and the colony still lands" {
  set_time_limit(20m)
  var voyage = Voyage(each(1, 2, 3), each(2, 30))
  (start, corner) = (vec2(0.56, 0.5), vec2(each(0.1, 0.9), 0.1))
  voyage.hold(:grass, start, steps: 120)
  expect voyage.world.raft.is_moored()
  voyage.drag(:grass, start, corner, 15)
  voyage.hold(:grass, corner, steps: each(0, 60))
  voyage.expect_landing()
}

test "when one of two stems is flicked away, nobody leaps across the raft for the other" {
  set_time_limit(10m)
  var voyage = Voyage(each(1, 2, 3), 2)
  (left, middle) = (vec2(0.38, 0.5), vec2(0.56, 0.5))
  voyage.hold(:grass, left)
  voyage.wait(1)
  voyage.hold(:grass, middle, steps: each(90, 92, 94, 120, 122, 124))
  for id in 1..=2 { expect is_caught(voyage.world, stem: id) }

  voyage.drag(:grass, middle, vec2(0.9, 0.1), 15)

  // An ant that has stepped on to a stem is drawn catching up from where it was, which is up to 4
  // spacings off in any crossing. The two stems are about 20 apart.
  expect voyage.world.ants.bodies.all(body => body.lag.length() < 4)
}

test "the raft is still a sheet after ten minutes of rain" {
  set_time_limit(20m)
  (seed, start) = each((1, 2), (2, 30), (3, 2), (4, 30))
  var voyage = Voyage(seed, start)
  before = cover(voyage.world.ants)
  for _ in 0..10 * 60 * 60 {
    voyage.world.start_rain()
    voyage.step()
  }

  expect cover(voyage.world.ants) >= before * 2 / 3
}

test "stirring that keeps ramming the raft against a bank doesn't heap it up" {
  set_time_limit(10m)
  var voyage = Voyage(1, 2)
  is_raining = each(false, true)  // In the rain, nobody escapes ashore.
  for k in 0..20 * 60 {
    if is_raining { voyage.world.start_rain() }
    middle = center_of(voyage.world)
    place = middle + river.landward(middle) * (F32(k % 4) * 6 - 10)
    voyage.step(Pointer { uv: uv_of(voyage.world, place), is_pressed: k % 4 != 3, tool: :stir })
  }
}

// The viewer mostly keeps to one tool, since it's repeated gestures that press the raft hardest.
fn make_gestures(seed: u16, tools: [Tool]) {
  var rng = random.new(seed)
  var voyage = Voyage(seed, [0, 2, 30][rng.below(3)]), tool = tools[rng.below(tools.size)]
  for _ in 0..8 {
    make_gesture(edit voyage, edit rng, tool)
    if rng.chance(0.2) { tool = tools[rng.below(tools.size)] }
    if rng.chance(0.05) { voyage.world.start_rain() }
    voyage.wait(rng.below(2))
  }
}

test "the limits hold through any gestures, with any tool" (seed: u16) {
  set_time_limit(20m)
  make_gestures(seed, Tool.all)
}

test "an ant whose grips are being torn doesn't leave its rider to a back that's out of reach" {
  set_time_limit(5m)
  make_gestures(69, [:stir, :grass, :leaf, :stone])
}

test "a gentle drag tows the raft any way, whether it holds the stem by its bulk or by an arm" {
  set_time_limit(10m)
  var voyage = Voyage(each(1, 2, 3), each(2, 30))
  view = voyage.world.camera.view()
  start = view.top_left + vec2(each(0.56, 0.72), 0.5) * view.size
  for _ in 0..25 * 60 {
    if not voyage.world.raft.is_moored() { voyage.hold_stem_at(start) }
  }

  var left_alone = copy voyage.world
  way = each(vec2(1, 0), vec2(0, -1), vec2(0, 1))
  for k in 0..3 * 60 {
    voyage.hold_stem_at(start + way * (F32(k) * 3 / 60))
    left_alone.step()
    expect is_caught(voyage.world)
  }

  expect (center_of(voyage.world) - center_of(left_alone)).dot(way) > 3
}
