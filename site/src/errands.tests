import shading { vec2 }
import ./hand { Pointer }
import ./testing/survey { center_of, on_stones, uv_of }
import ./testing/voyage { Voyage }
import ./world { World }

// An ant that has just stepped on to a stem with one of the young.
fn newest_nurse(world: World) -> AntId? {
  for cradle in world.ants.colony.young {
    if cradle is :carried(ant)
        and world.ants.colony.roles[ant] is :ashore
        and world.shore.chores[ant] is :crossing(_, along)
        and along > 0.95 {
      return ant
    }
  }

  none
}

test "ants that fall from a stem on to a stone take to the water, and bring their young" {
  set_time_limit(10m)
  var voyage = Voyage(each(1, 6), 2)
  (stone, start) = (voyage.world.stones.all[0], center_of(voyage.world))
  for _ in 0..4 * 60 { voyage.hold_stem_at(start) }
  while newest_nurse(voyage.world) is none { voyage.hold_stem_at(start) }
  nurse = newest_nurse(voyage.world) else panic("it was just found")

  // The stem is swung so as to keep her over the stone, until the rain or the leaf knocks her off.
  is_raining = each(true, false)
  if is_raining { voyage.world.start_rain() }
  for _ in 0..2 * 60 {
    miss = stone.at - voyage.world.ants.bodies[nurse].at
    voyage.hold_stem_at(voyage.world.stems.all[0].tip() + miss * 3)
  }

  voyage.step()
  if not is_raining {
    place = voyage.world.ants.bodies[nurse].at
    for k in 0..=4 {
      uv = uv_of(voyage.world, place + vec2(F32(k * 2 - 4), 0))
      voyage.step(Pointer { uv, is_pressed: k < 4, tool: :leaf })
    }
  }

  voyage.step()
  var fallen = on_stones(voyage.world)
  expect fallen.has(nurse)
  for _ in 0..5 * 60 {
    voyage.step()
    fallen.retain(ant => voyage.world.ants.colony.roles[ant] is :ashore)
  }

  expect fallen.is_empty() and on_stones(voyage.world).is_empty()
  voyage.expect_landing()
}
