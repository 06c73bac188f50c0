fn place(pair: (i8, i8)) -> Vec2 { Vec2 { x: F32(pair.0) / 20, y: F32(pair.1) / 20 } }

test "it finds just the ants that a search of them all would" (
  pairs: List<(i8, i8)>,
  at: (i8, i8),
) {
  var crowd = Crowd(), expected = List<AntId>()
  for k, pair in pairs {
    ant = AntId.of(k) else break
    crowd.add(ant, place(pair))
    if (place(pair) - place(at)).length() < 1.93 { expected.push(ant) }
  }

  expect crowd.near(place(at), 1.93).sorted() == expected
}

test "an ant that shares a cell from far away isn't near" {
  var crowd = Crowd()
  crowd.add(1, Vec2 { x: 128, y: 0 })
  expect crowd.near(Vec2.zero(), 2).is_empty()
}
