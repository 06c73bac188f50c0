import shading { vec2 }

test "a stem follows the pointer, but never faster than 40 spacings a second" (
  pulls: List<(i8, i8)>,
) {
  start = river.midstream(0)
  var stems = Stems()
  stems.offer(start, none, 0)
  for (x, y) in pulls {
    (from, place) = (stems.all[0].goal, start + vec2(F32(x), F32(y)))
    stems.lead(place)
    to = stems.all[0].goal
    expect (to - from).length() * 60 < 40.01
    if (place - from).length() > 0.1 { expect (place - to).length() < (place - from).length() }
  }
}

test "there are never more than three stems, and one lasts for just as long as it's needed" {
  var stems = Stems()
  for _ in 0..4 {
    stems.offer(river.midstream(0), none, 0)
    for _ in 0..60 { stems.step(false, _ => true) }
  }

  expect stems.all.map(stem => stem.id) == [1, 2, 3]
  for _ in 0..60 * 60 { stems.step(false, id => id == 2) }
  expect stems.all.map(stem => stem.id) == [2]
}
