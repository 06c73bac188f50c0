test "a trail counts the grips on the shortest way, and doesn't cross open water" {
  var grips = Grips()
  for (a, b) in [(0, 1), (1, 2), (2, 3), (3, 0), (2, 4), (5, 6)] { grips.link(a, b) }

  trail = Trail.to([0], grips)
  expect trail.steps[..5] == [0, 1, 2, 1, 3] and not trail.reaches(5)
  expect trail.ends_at(4, grips) and not trail.ends_at(2, grips) and not trail.ends_at(5, grips)
  expect Trail.to([0, 4], grips).steps[..5] == [0, 1, 1, 1, 0]
}
