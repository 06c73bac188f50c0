// A stem that the ants have caught, under a pointer that moves across the window as a viewer's
// does.
import math { tau }
import random
import shading { Vec2, direction, vec2 }
import ./camera { Panels }
import ./river
import ./testing/survey { center_of, cover, is_caught, rider_near, uv_in_window }
import ./testing/voyage { Voyage }
import ./world { World }

fn hold_until_caught(edit voyage: Voyage, uv: Vec2) {
  deadline = voyage.world.time + 25
  while not is_caught(voyage.world) {
    voyage.hold(:grass, uv)
    expect voyage.world.time < deadline
  }
}

test "a stem that's held still keeps its hold" {
  var voyage = Voyage(each(0..4), 5)
  hold_until_caught(edit voyage, vec2(0.6, 0.35))
  for _ in 0..15 * 60 {
    voyage.hold(:grass, vec2(0.6, 0.35))
    expect is_caught(voyage.world)
  }
}

// The pointer is this far from the middle of the raft, or else at the window's edge.
fn beside_raft(world: World, offset: Vec2) -> Vec2 {
  uv_in_window(world, center_of(world) + offset)
}

fn tip_of(world: World) -> Vec2 { world.stems.all[0].tip() }

test "whatever the view does, a caught stem stays where it is under a still pointer" {
  set_time_limit(10m)
  seed = each(0..40)
  var rng = random.new(seed), voyage = Voyage(seed, 2)
  if rng.chance(0.5) { voyage.paint(rider_near(voyage.world, vec2(12, 6))) }

  uv = beside_raft(voyage.world, direction(F32(rng.float()) * tau) * F32(rng.below(15)))
  hold_until_caught(edit voyage, uv)
  voyage.hold(:grass, uv, steps: 60)  // It's still bending down as it's caught.

  tip = tip_of(voyage.world)
  for _ in 0..10 * 60 {
    if rng.chance(0.02) {
      (shape, cover) = rng.float32_pair()
      panels = Panels { top: cover * 0.4, bottom: cover * 0.3 }
      voyage.world.set_view(0.5 + shape * 3, rng.chance(0.5), panels: panels)
    }

    voyage.hold(:grass, uv)
    expect is_caught(voyage.world) and (tip_of(voyage.world) - tip).length() < 0.5  // It sways.
  }
}

fn is_in_open_water(world: World) -> Bool {
  tip = tip_of(world)
  river.height(tip) < -2 and world.stones.islets(0).within(2, tip) is none
}

// Catches a stem that's `gap` from the middle of the raft, and draws it away for five seconds. The
// pointer moves in jumps of at least `stride` of the window.
fn expect_to_tow(edit voyage: Voyage, way: Vec2, gap: F32, speed: F32, stride: F32 = 0) {
  var aim = beside_raft(voyage.world, way * gap), uv = aim
  hold_until_caught(edit voyage, uv)

  var left_alone = copy voyage.world, drawn: F32 = 0
  for _ in 0..5 * 60 {
    size = voyage.world.camera.view().size
    aim += way * (speed / 60) / size
    if (aim - uv).length() >= stride { (uv, drawn) = (aim, drawn + ((aim - uv) * size).length()) }
    voyage.hold(:grass, uv)
    left_alone.step()
    if not is_in_open_water(voyage.world) { return }
    expect is_caught(voyage.world)
  }

  expect (center_of(voyage.world) - center_of(left_alone)).dot(way) > drawn / 2
}

test "a pointer that crosses the window at up to 3 spacings a second tows the raft" {
  set_time_limit(10m)
  var voyage = Voyage(each(0..4), 4)
  voyage.world.set_view(1.6, each(false, true))
  voyage.wait(1)

  // An arrow key moves the aim by 3% of the window.
  (speed, stride) = each((1, 0.0), (3, 0.0), (3, 0.03))
  way = direction(F32(each(0..4)) * tau / 4)
  expect_to_tow(edit voyage, way, 14, F32(speed), stride: F32(stride))
}

test "a raft is towed upstream by a single ant, and away from a bank that an arm brushes" {
  set_time_limit(5m)
  (seed, eighths, gap) = each((4, 6, 14), (5, 6, 14), (13, 5, 22), (0, 3, 16), (3, 0, 20))
  var voyage = Voyage(seed, 5)
  expect_to_tow(edit voyage, direction(F32(eighths) * tau / 8), F32(gap), 3)
}

test "a flick to a corner of the window slips from their hold" {
  set_time_limit(5m)
  var voyage = Voyage(each(0..4), 4)
  voyage.world.set_view(1.6, each(false, true))
  voyage.wait(1)
  uv = beside_raft(voyage.world, vec2(6, 0))
  hold_until_caught(edit voyage, uv)
  voyage.hold(:grass, uv, steps: each(0, 4 * 60))
  voyage.drag(:grass, uv, vec2(each(0.02, 0.98), 0.02), 15)
  expect not is_caught(voyage.world)
}
