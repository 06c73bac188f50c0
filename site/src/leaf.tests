import random { Rng }
import ./hand { Pointer, Tool }
import ./testing/survey { strays }
import ./testing/voyage { Voyage }
import ./world { World, handle }

// A straight line across the window.
data Line { from: Vec2, to: Vec2 }

fn any_place(edit rng: Rng) -> Vec2 {
  (x, y) = rng.float32_pair()
  vec2(x, y)
}

fn Line.draw(self, edit world: World, steps: Int, pointer: Pointer) {
  for k in 1..=steps {
    handle(edit world, Pointer { ..pointer, uv: @from.mix(@to, F32(k) / F32(steps)) })
  }
}

// The distance is in spacings.
fn Line.distance_to(self, world: World, ant: AntId) -> F32 {
  view = world.camera.view()
  away = world.ants.bodies[ant].at - view.top_left - @from * view.size
  way = (@to - @from) * view.size
  (away - way * saturate(away.dot(way) / max(way.length_squared(), 0.0001))).length()
}

// The leaf's tip is 3 spacings ahead of the pointer, and it strikes 2 to each side.
test "no ant is struck unless the pointer was dragged past it" (seed: u16) {
  set_time_limit(5m)
  var rng = random.new(seed)
  var world = World.new(1), at = any_place(edit rng), drags = List<Line>()
  for _ in 0..4 {
    line = Line { from: at, to: any_place(edit rng) }
    tool = Tool.all[rng.below(Tool.all.size)]
    pointer = Pointer { uv: line.to, is_pressed: rng.chance(0.7), tool }
    line.draw(edit world, 10, pointer)
    for _ in 0..20 { handle(edit world, pointer) }  // Without a pause, the hand rounds the corner.
    if pointer.is_pressed { drags.push(line) }
    at = line.to
  }

  for ant, body in world.ants.bodies {
    if body.daze > 0 { expect drags.any(drag => drag.distance_to(world, ant) < 3.7) }
  }
}

test "the leaf strikes every ant on its way, at any speed, even if it's lifted at once" (
  seed: u16,
) {
  set_time_limit(5m)
  var rng = random.new(seed)
  var world = World.new(1)
  line = Line { from: any_place(edit rng), to: any_place(edit rng) }
  spacings_a_second = F32(1 << rng.below(13))
  seconds = ((line.to - line.from) * world.camera.view().size).length() / spacings_a_second
  pointer = Pointer { uv: line.from, is_pressed: true, tool: :leaf }
  handle(edit world, pointer)
  line.draw(edit world, (seconds * 60).ceil().to_int_clamped(), pointer)
  handle(edit world, Pointer {})

  for ant, body in world.ants.bodies {
    if line.distance_to(world, ant) < 0.9 { expect body.daze > 0 }
  }
}

test "the leaf cuts the raft in two and spills riders, and they all find each other again" {
  var voyage = Voyage(1, 0)
  voyage.sweep(:leaf, vec2(0.53, 0.1), vec2(0.53, 0.9))
  voyage.wait(1)
  expect strays(voyage.world) > 150 and voyage.world.ants.census.swimming > 10

  voyage.wait(25)
  expect strays(voyage.world) < 10 and voyage.world.ants.census.swimming == 0
}

test "a quick swipe of the leaf cuts right across the raft" {
  var voyage = Voyage(1, 0)
  for k in 0..=6 {
    uv = vec2(0.53, 0.15).mix(vec2(0.53, 0.8), F32(k) / 6)
    voyage.hold(:leaf, uv)
  }

  voyage.wait(1)
  expect strays(voyage.world) > 150
}

test "a leaf that's drawn slowly through a close-up spills riders" {
  var voyage = Voyage(1, 0)
  voyage.world.set_view(1.6, true)
  voyage.wait(1)
  for k in 0..360 {
    uv = vec2(0.53, F32(k) / 720)
    voyage.hold(:leaf, uv)
  }

  expect voyage.world.ants.census.swimming > 10
}

test "choosing the leaf in the middle of a drag doesn't cut from where the leaf was last used" {
  var voyage = Voyage(1, 0)
  voyage.tap(:leaf, vec2(0.2, 0.5))
  voyage.sweep(:stir, vec2(0.8, 0.5), vec2(0.8, 0.5))
  voyage.sweep(:leaf, vec2(0.81, 0.5), vec2(0.85, 0.5))
  expect voyage.world.ants.census.swimming == 0
}
