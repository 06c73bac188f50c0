// The raft at the water's edge.
import shading { Vec2, vec2 }
import ./grips { ant_count }
import ./handling { Voyage, is_aground }
import ./river
import ./world { World }

fn count_aground(world: World) -> Int {
  List.filled_by(ant_count, ant => is_aground(world, ant)).count(is_so => is_so)
}

// Draws the newest stem along, and lets go.
fn tow(edit voyage: Voyage, start: Vec2, velocity: Vec2, seconds: Int) {
  for k in 0..seconds * 60 { voyage.hold_stem_at(start + velocity * (F32(k) / 60)) }
  voyage.step()
}

test "a raft that's towed gently on to the meadow stops at the bank, and the colony still lands" {
  set_time_limit(10m)
  var voyage = Voyage(each(4, 5), 2)
  voyage.drag_stem(vec2(0.6, 0.5), vec2(0.6, 0.5), 120)
  expect voyage.world.raft.is_moored()
  tip = voyage.world.stems.all[0].tip()
  tow(edit voyage, tip, vec2(-0.866, 0.5) * 3, 20)
  expect river.height(voyage.world.stems.all[0].tip()) > 10 and count_aground(voyage.world) == 0
  voyage.expect_landing()
}

test "a quick drag on to the meadow leaves the raft in the water, and the colony still lands" {
  set_time_limit(10m)
  var voyage = Voyage(each(4, 5), 0)
  voyage.drag_stem(vec2(0.56, 0.5), vec2(0.56, 0.5), 120)
  expect voyage.world.raft.is_moored()
  voyage.drag_stem(vec2(0.56, 0.5), vec2(0.1, 0.5), 60)
  voyage.drag_stem(vec2(0.1, 0.5), vec2(0.1, 0.5), each(60, 0))  // Time for the stem to catch up.
  voyage.wait(30)
  expect count_aground(voyage.world) == 0
  voyage.expect_landing()
}

// The ants that are on a stem, at least this far above the water.
fn crossing_above(world: World, height: F32) -> List<Int> {
  List.filled_by(ant_count, ant => ant).filter(ant => {
    world.ants.colony.roles[ant] is :ashore
      and world.shore.chores[ant] is :crossing(..)
      and river.height(world.ants.bodies[ant].at) > world.weather.level + height
  })
}

test "ants that the rain knocks off a stem don't swim on the grass, or lose their young" {
  set_time_limit(10m)
  var voyage = Voyage(each(3, 5), 0)
  voyage.drag_stem(vec2(0.55, 0.45), vec2(0.55, 0.45), 1)
  voyage.wait_until(30, now => {
    crossing_above(now, 2).any(ant => now.ants.colony.carried_by(ant) is not none)
  })

  voyage.world.start_rain()
  for _ in 0..115 { voyage.step() }  // It beats the stem down in two seconds.
  over_land = crossing_above(voyage.world, 3)
  expect over_land.size > 5
  voyage.wait(1)
  expect voyage.world.stems.sound().is_empty()
  expect over_land.all(ant => voyage.world.ants.colony.roles[ant] is :ashore)

  voyage.wait_until(70, now => not now.weather.is_raining())
  voyage.expect_landing()
}
