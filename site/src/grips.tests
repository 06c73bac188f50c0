test "a grip is mutual, and is made only once" {
  var grips = Grips()
  grips.link(1, 2)
  grips.link(2, 1)
  grips.link(1, 1)
  expect grips.of(1) == [2] and grips.of(2) == [1]
}

test "letting go leaves the other grips as they were" {
  var grips = Grips()
  for other in 1..=3 { grips.link(0, other) }
  grips.link(1, 2)

  grips.unlink(2, 0)
  expect grips.of(0) == [1, 3] and grips.of(2) == [1]
  grips.unlink_all(0)
  expect grips.of(0).is_empty() and grips.of(3).is_empty() and grips.of(1) == [2]
}

test "an ant that has no grip to spare takes no more, and isn't taken hold of" {
  var grips = Grips()
  for other in 1..=8 { grips.link(0, other) }
  grips.link(9, 0)
  expect grips.of(0) == [1, 2, 3, 4, 5, 6, 7] and grips.of(8).is_empty() and grips.of(9).is_empty()
}
