test "the stream is wide and deep all the way round, and has a bank on each side" {
  for k in 0..200 {
    middle = midstream(F32(k) / 31)
    expect height(middle) < -25
    expect height(middle + outward(middle) * 75) > 0 and height(middle - outward(middle) * 75) > 0
  }
}

test "a twig drifts right round the ring without running aground" {
  var twig = midstream(0) + vec2(20, 0), turned: F32 = 0
  for _ in 0..500 {
    moved = twig + current(twig)
    turned += twig.cross(moved) / twig.length_squared()
    twig = moved
    expect height(twig) < 0
  }

  expect turned > 6.3
}
