test "a hold moves with its stem at up to 15 spacings a second, and slips above that" {
  place = river.midstream(0)
  var ants = Ants.new(1, place), stems = Stems(), moorings = Moorings()
  expect ants.colony.become(0, :hull)
  ants.begin_step()
  stems.offer(place, none, 0)
  for _ in 0..60 { stems.step(false, _ => true) }
  moorings.look_for_land(ants, stems, 0, _ => true)
  expect moorings.way_ashore.reaches(0)

  // A stem's speed is in proportion to how far the pointer is from it.
  (pull, keeps_hold) = each((3.1, true), (3.15, false))
  stems.lead(place + Vec2 { x: F32(pull), y: 0 })
  expect (stems.all[0].velocity.length() - 15).abs() < 0.2
  moorings.pin(edit ants, stems, Islets {})
  expect moorings.holds.size == Int(keeps_hold) and moorings.way_ashore.reaches(0) == keeps_hold
  expect (ants.bodies[0].at.x > place.x + 0.2) == keeps_hold
}
