import math { tau }
import shading { vec2 }
import ./tower { Tower }

test "a stem follows the pointer, but never faster than 40 spacings a second" (
  pulls: List<(i8, i8)>,
) {
  start = river.midstream(0)
  var stems = Stems()
  stems.offer(start, none, 0)
  for (x, y) in pulls {
    (from, place) = (stems.all[0].goal, start + vec2(F32(x), F32(y)))
    stems.lead(place)
    to = stems.all[0].goal
    expect (to - from).length() * 60 < 40.01
    if (place - from).length() > 0.1 { expect (place - to).length() < (place - from).length() }
  }
}

test "there are never more than three stems, and one lasts for just as long as it's needed" {
  var stems = Stems()
  for _ in 0..4 {
    stems.offer(river.midstream(0), none, 0)
    for _ in 0..60 { stems.step(false, _ => true) }
  }

  expect stems.all.map(stem => stem.id) == [1, 2, 3]
  for _ in 0..60 * 60 { stems.step(false, id => id == 2) }
  expect stems.all.map(stem => stem.id) == [2]
}

test "wherever it's offered, and however high the flood, a stem grows from dry ground" (
  x: i8,
  y: i8,
  tower_angle: u8?,
  is_inner: Bool,
  flood: u8,
) {
  foot = tower_angle.map(turn => {
    angle = F32(turn) / 256 * tau
    Tower.near(
      river.midstream(angle) + direction(angle) * (if is_inner { -20 } else { 20 }),
      0,
    ).foot
  })

  var stems = Stems()
  stems.offer(vec2(F32(x), F32(y)) * 2.5, foot, F32(flood) / 4)
  root = stems.all[0].root
  expect river.height(root) > F32(flood) / 4 + 2
  if flood >= 20 { return }

  // It leads to the tower, or else starts one that isn't far inland.
  expect if foot is some(at) { (root - at).length() < 34 } else { river.height(root) < 60 }
}
