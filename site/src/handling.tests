// The limits that hold however the viewer handles the raft, and however long it floats.
import random
import ./hand { Pointer, Tool }
import ./river
import ./testing/survey { center_of, cover, uv_of }
import ./testing/trouble { make_gesture }
import ./testing/voyage { Voyage }

test "the raft is still a sheet after ten minutes of rain" {
  set_time_limit(20m)
  (seed, start) = each((1, 2), (2, 30), (3, 2), (4, 30))
  var voyage = Voyage(seed, start)
  before = cover(voyage.world.ants)
  for _ in 0..10 * 60 * 60 {
    voyage.world.start_rain()
    voyage.step()
  }

  expect cover(voyage.world.ants) >= before * 2 / 3
}

test "stirring that keeps ramming the raft against a bank doesn't heap it up" {
  set_time_limit(10m)
  var voyage = Voyage(1, 2)
  is_raining = each(false, true)  // In the rain, nobody escapes ashore.
  for k in 0..20 * 60 {
    if is_raining { voyage.world.start_rain() }
    middle = center_of(voyage.world)
    place = middle + river.landward(middle) * (F32(k % 4) * 6 - 10)
    voyage.step(Pointer { uv: uv_of(voyage.world, place), is_pressed: k % 4 != 3, tool: :stir })
  }
}

// The viewer mostly keeps to one tool, since it's repeated gestures that press the raft hardest.
fn make_gestures(seed: u16, tools: [Tool]) {
  var rng = random.new(seed)
  var voyage = Voyage(seed, [0, 2, 30][rng.below(3)]), tool = tools[rng.below(tools.size)]
  for _ in 0..8 {
    make_gesture(edit voyage, edit rng, tool)
    if rng.chance(0.2) { tool = tools[rng.below(tools.size)] }
    if rng.chance(0.05) { voyage.world.start_rain() }
    voyage.wait(rng.below(2))
  }
}

test "the limits hold through any gestures, with any tool" (seed: u16) {
  set_time_limit(20m)
  make_gestures(seed, Tool.all)
}

test "an ant whose grips are being torn doesn't leave its rider to a back that's out of reach" {
  set_time_limit(5m)
  make_gestures(69, [:stir, :grass, :leaf, :stone])
}
