import shading { vec2 }
import ./hand { Pointer }
import ./testing/survey { center_of }
import ./testing/voyage { Voyage }

test "a swirl runs forward in its middle and backward at its sides, and dies away" {
  var flow = Flow()
  flow.stir(vec2(170, 0), vec2(5, 0))
  expect flow.stirred(vec2(170, 0)) == vec2(5, 0)
  expect flow.stirred(vec2(170, 9)).x < -1 and flow.stirred(vec2(170, -9)).x < -1
  expect flow.stirred(vec2(170, 30)) == Vec2.zero()

  for _ in 0..600 { flow.step() }
  expect flow.swirls.is_empty()
}

test "however hard it's stirred, the water goes no faster than 40 spacings a second" {
  var flow = Flow()
  for _ in 0..each(5, 100) { flow.stir(vec2(170, 0), vec2(9, 0)) }
  expect 39.99 < flow.stirred(vec2(170, 0)).length() < 40.01
  for k in 0..20 { expect flow.stirred(vec2(170, F32(k))).length() < 40.01 }
}

test "stirring carries the raft along, and moving without pressing doesn't" {
  var stirred = Voyage(1, 0), hovered = Voyage(1, 0), left_alone = Voyage(1, 0)
  (from, to) = (vec2(0.5, 0.2), vec2(0.5, 0.7))
  stirred.sweep(:stir, from, to)
  for k in 0..40 {
    hovered.step(Pointer { uv: from.mix(to, min(F32(k) / 30, 1)) })
    left_alone.step()
  }

  stirred.wait(3)
  hovered.wait(3)
  left_alone.wait(3)
  expect center_of(hovered.world) == center_of(left_alone.world)
  expect center_of(stirred.world).y > center_of(left_alone.world).y + 3
}
