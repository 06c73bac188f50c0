import shading { vec2 }

test "a swirl runs forward in its middle and backward at its sides, and dies away" {
  var flow = Flow()
  flow.stir(vec2(170, 0), vec2(5, 0))
  expect flow.stirred(vec2(170, 0)) == vec2(5, 0)
  expect flow.stirred(vec2(170, 9)).x < -1 and flow.stirred(vec2(170, -9)).x < -1
  expect flow.stirred(vec2(170, 30)) == Vec2.zero()

  for _ in 0..600 { flow.step() }
  expect flow.swirls.is_empty()
}
