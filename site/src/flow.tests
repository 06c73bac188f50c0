import shading { vec2 }

test "a swirl runs forward in its middle and backward at its sides, and dies away" {
  var flow = Flow()
  flow.stir(vec2(170, 0), vec2(5, 0))
  expect flow.stirred(vec2(170, 0)) == vec2(5, 0)
  expect flow.stirred(vec2(170, 9)).x < -1 and flow.stirred(vec2(170, -9)).x < -1
  expect flow.stirred(vec2(170, 30)) == Vec2.zero()

  for _ in 0..600 { flow.step() }
  expect flow.swirls.is_empty()
}

test "however hard it's stirred, the water goes no faster than 40 spacings a second" {
  var flow = Flow()
  for _ in 0..each(5, 100) { flow.stir(vec2(170, 0), vec2(9, 0)) }
  expect 39.99 < flow.stirred(vec2(170, 0)).length() < 40.01
  for k in 0..20 { expect flow.stirred(vec2(170, F32(k))).length() < 40.01 }
}
