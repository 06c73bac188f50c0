import ./stones { without_stones }
import ./testing/survey { center_of, middle_ant, stones_nearby, touches, uv_of }
import ./testing/voyage { Voyage }

// Stirs away from the bank, and says whether that has torn the raft from its hold.
fn tears_free(edit voyage: Voyage, away: Vec2) -> Bool {
  middle = center_of(voyage.world)
  (from, to) = (uv_of(voyage.world, middle - away * 12), uv_of(voyage.world, middle + away * 22))
  voyage.sweep(:stir, from, to)
  voyage.step()
  not voyage.world.raft.moorings.way_ashore.reaches(middle_ant(voyage.world))
}

test "hard stirring tears the raft from the bank" {
  set_time_limit(5m)
  var voyage = Voyage.of(without_stones(2))
  voyage.wait_until(180, now => now.raft.is_moored())
  away = -river.landward(voyage.world.raft.moorings.holds[0].at)
  for _ in 0..3 { _ = tears_free(edit voyage, away) }
  expect tears_free(edit voyage, away)
}

test "among the stones too, a few hard strokes tear the raft from the bank" {
  set_time_limit(5m)
  var voyage = Voyage(each(0..4), 0), strokes = 1
  voyage.wait_until(120, now => now.raft.is_moored())
  away = -river.landward(voyage.world.raft.moorings.holds[0].at)
  deadline = voyage.world.time + 20
  while not tears_free(edit voyage, away) {
    // A stone that the raft is stirred on to takes the strain, until the raft has slid off it.
    if not stones_nearby(voyage.world).any(stone => touches(voyage.world, stone)) { strokes += 1 }
    expect strokes <= 10 and voyage.world.time < deadline
  }
}
